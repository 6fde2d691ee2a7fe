// Renaming a file or a folder.
part of storage

// Fails unless there's something at the permit's location that could be renamed.
pub fn Storage.check_movable(self, permit: Permit) fails Refusal {
  proved require permit.action is :change

  @check_unpinned(permit)
  _ = kind_of(@stat(permit)) catch io.Error(e) { fail refusal_for(e) }
}

// A file may replace another file. Any other name that's taken is refused.
pub fn Storage.rename(self, from: Permit, to: Permit) fails Refusal {
  proved require from.action is :change and to.action is :change
  claim never uses files except [
    Storage.stat,
    Storage.check_parent,
    Storage.make_parent,
    io.Folder.rename_new,
    Storage.replace_file,
  ]
  claim never uses io.Folder.rename except [Storage.replace_file]
  claim before io.Folder.rename_new(_, source) { not @pinned.has(source) }
  claim before io.Folder.rename_new(folder, source, destination, _, into) {
    @is_at(folder, source, from.location)
      and @is_at(folder, destination, to.location)
      and into is none
  }

  claim before io.Folder.rename(_, source, destination) {
    not @pinned.has(source) and not @pinned.has(destination)
  }

  claim before io.Folder.rename(folder, source, destination, _, into) {
    @is_at(folder, source, from.location)
      and @is_at(folder, destination, to.location)
      and into is none
  }

  // It's only confirmed once it would survive a power cut.
  claim before io.Folder.rename_new(_, _, _, durable) { durable }
  claim before io.Folder.rename(_, _, _, durable) { durable }
  claim if succeeds {
    io.Folder.rename_new returned _ or io.Folder.rename returned _
  }

  @check_movable(from)
  @check_unpinned(to)
  if to.location == from.location { fail :name_taken }
  if to.location.starts_with(from.location) { fail :into_itself }
  {
    if @check_parent(to) is :missing { @make_parent(to) }

    // Even a file counts as moved, since a folder could take its name while this waits.
    need = Need {
      folders: [folder_around(from.location), folder_around(to.location)],
      moved: from.location,
    }

    with_hold(need, () => @move(from, to))
  } catch io.Error(e) {
    fail refusal_for(e)
  }
}

fn Storage.move(self, from: Permit, to: Permit) {
  proved require from.action is :change and to.action is :change

  with_replace_lock(
    :shared,
    () => @root.rename_new(location_of(from), location_of(to)),
  ) catch io.Error { reason: :exists, .. } {
    with_replace_lock(:exclusive, () => @replace_file(from, to))
  }
}

fn Storage.replace_file(self, from: Permit, to: Permit) {
  proved require from.action is :change and to.action is :change

  claim never uses files except [io.Folder.stat, io.Folder.rename]
  claim before io.Folder.stat(folder, path) {
    @is_at(folder, path, from.location) or @is_at(folder, path, to.location)
  }

  // **Only a file is replaced.** It has just seen an ordinary file at the source, and another one,
  // or nothing, at the destination.
  claim before io.Folder.rename(_, source, destination) {
    any io.Folder.stat(_, path) returned some(moved) {
      path == source and moved.kind is :file and any io.Folder.stat(_, other) returned found {
        other == destination
          and (found is none
            or found is some(replaced)
              and replaced.kind is :file
              and not replaced.is_same_file(moved))
      }
    }
  }

  moved = @root.stat(location_of(from)) else fail Refusal.not_found
  if moved.kind is not :file { fail Refusal.name_taken }

  // The name may be free again by now. Given two hard links to one file, the system would report a
  // rename and do nothing.
  if @root.stat(location_of(to)) is some(replaced)
      and (replaced.kind is not :file or replaced.is_same_file(moved)) {
    fail Refusal.name_taken
  }

  @root.rename(location_of(from), location_of(to))
}
