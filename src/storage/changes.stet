// Making folders and removing things, and the checks that come before any change.
part of storage

// The folder starts as a draft, because `make_folders` succeeds even if someone else has just taken
// the name, and `rename_new` doesn't.
pub fn Storage.make_folder(self, permit: Permit) fails Refusal {
  proved require permit.action is :change
  claim never uses files except [
    Storage.check_parent,
    Storage.make_parent,
    io.Folder.make_folders,
    io.Folder.rename_new,
    Storage.discard,
  ]
  claim before io.Folder.make_folders(folder, path) {
    identical(folder, @drafts) or @is_at(folder, path, parent_of(permit))
  }

  claim before io.Folder.rename_new(folder, name, path, _, into) {
    identical(folder, @drafts)
      and last io.Folder.make_folders(_, made) returned _
      and made == name
      and into is some(target)
      and @is_at(target, path, permit.location)
  }

  @check_unpinned(permit)
  location = location_of(permit)
  name = draft_name()
  {
    if @check_parent(permit) is :missing { @make_parent(permit) }
    with_hold_on(folder_around(permit.location), () => {
      with_replace_lock(:shared, () => {
        @drafts.make_folders(name, durable: false)
        @drafts.rename_new(name, location, into: @root)
      })
    })
  } catch io.Error(e) {
    @discard(name)
    fail refusal_for(e)
  }
}

// Removes a file or an empty folder.
pub fn Storage.remove(self, permit: Permit, kind: Kind) fails Refusal {
  proved require permit.action is :change
  claim never uses files except [io.Folder.stat, io.Folder.remove]
  claim before io.Folder.stat(folder, path) { @is_at(folder, path, permit.location) }
  claim before io.Folder.remove(folder, path) { @is_at(folder, path, permit.location) }
  claim before io.Folder.remove(_, path) { not @pinned.has(path) }

  @check_unpinned(permit)
  location = location_of(permit)

  // The look shares the hold, since removing what has moved away would pass for a success.
  with_hold_on(folder_around(permit.location), () => {
    if kind_of(@root.stat(location)) != kind {
      fail if kind is :file { Refusal.not_a_file } else { Refusal.not_a_folder }
    }

    @root.remove(location)
  }) catch io.Error(e) {
    fail refusal_for(e)
  }
}

// A partner who can write to a folder still can't take away one inside it that others have
// attached.
fn Storage.check_unpinned(self, permit: Permit) fails Refusal {
  if @pinned.has(location_of(permit)) { fail :fixed_folder }
}

// The folder around a location that's about to be written.
type Parent = present | missing

// Fails unless the permit's location is in a folder that's on the disk, or one that may be made.
fn Storage.check_parent(self, permit: Permit, must_be_readable: Bool = false) -> Parent {
  proved require permit.action is not :look
  claim never uses files except [io.Folder.subfolder]
  claim before io.Folder.subfolder(folder, path) { @is_at(folder, path, parent_of(permit)) }

  // Unlike `stat`, this tells a folder that's missing from one that has a file in its way.
  parent = folder_around(permit.location)
  _ = with_hold_on(parent, () => @root.subfolder(names.relative(parent))) catch e {
    if e.reason is :missing and permit.may_make_parent { return :missing }

    // The server may be allowed to write where it can't read. If it isn't, the write fails.
    if e.reason is :denied and not must_be_readable { return :present }
    fail e
  }

  :present
}

// Makes the folder that `check_parent` found missing, and any above it.
fn Storage.make_parent(self, permit: Permit) {
  proved require permit.action is :change
  claim never uses files except [io.Folder.make_folders]
  claim before io.Folder.make_folders(folder, path) { @is_at(folder, path, parent_of(permit)) }

  parent = folder_around(permit.location)
  with_hold_on(parent, () => {
    with_replace_lock(:shared, () => @root.make_folders(names.relative(parent)))
  })
}
