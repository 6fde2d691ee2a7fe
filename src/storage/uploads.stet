// Accepting an upload, and giving it its name once it's whole.
part of storage

// An upload that may go ahead. Only `Storage.accept` makes one.
pub check Accepted {
  pub permit: Permit,
  sender: Text,
  place: Place,
  parent: Parent,
  pub unfinished: Upload?,  // what could be continued, unless a finished file comes first
}

// Decides whether `sender` may upload at the permit's location, and changes nothing. STOR, APPE and
// SIZE all ask here, so that they're refused alike. The one difference is that resuming needs a
// folder that the server can read, which is an open question in NOTES.md.
pub fn Storage.accept(self, permit: Permit, sender: Str, is_resumed: Bool) -> Accepted
    fails Refusal {
  proved require permit.action is not :look
  claim never uses files except [Storage.stat, Storage.check_parent]
  claim if succeeds { result.permit == permit }

  is_left = permit.action is :leave
  if is_left and not labels.has_room(sender, chosen_name(permit)) { fail :bad_name }
  if not is_left { @check_unpinned(permit) }
  {
    parent = @check_parent(permit, must_be_readable: is_resumed)

    // What's left in a drop box gets a new name. Any other upload may only replace a file.
    existing = if is_left { none } else { @stat(permit) }
    if existing is some(stat) and stat.kind is not :file { fail Refusal.name_taken }
    place = place_of(sender, permit)
    unfinished = if existing is none { current_at(place) } else { none }
    Accepted { permit, sender, place, parent, unfinished }
  } catch io.Error(e) {
    fail refusal_for(e)
  }
}

// Saves the bytes that `fill` adds, after any that `resume` takes up, in place of any file that's
// there.
pub fn Storage.save<E>(self, upload: Accepted, resume: Resume?, fill: fn(Draft) fails E)
    fails E | Refusal {
  proved require upload.permit.action is :change
  claim never uses files except [
    Storage.make_parent,
    Storage.with_draft,
    Draft.add,
    io.Folder.rename,
  ]
  claim before Storage.with_draft(_, destination) { destination.location == upload.permit.location }
  claim before io.Folder.rename(folder, _, path, _, into) {
    identical(folder, @drafts)
      and into is some(target)
      and @is_at(target, path, upload.permit.location)
  }

  destination = Destination { location: upload.permit.location, place: upload.place }
  {
    if upload.parent is :missing { @make_parent(upload.permit) }
    @with_draft(
      destination,
      resume,
      draft => fill(draft),
      name => @drafts.rename(name, destination.path(), into: @root),
    )
  } catch io.Error(e) {
    fail refusal_for(e)
  }
}

// Saves the bytes that `fill` adds in a drop box, and returns the file's name there. The name is
// always new, so the outcome says nothing about what others have left.
pub fn Storage.leave<E>(self, upload: Accepted, resume: Resume?, fill: fn(Draft) fails E) -> Name
    fails E | Refusal {
  proved require upload.permit.action is :leave
  claim never uses files except [Storage.with_draft, Draft.add, io.Folder.rename_new]

  // **No date tells.** It makes no folder, which would move the date of the one around it.
  claim io.Folder.make_folders never called
  claim before Storage.with_draft(_, destination) {
    any name: Name { destination.location == parent_of(upload.permit) + [name] }
  }

  claim before io.Folder.rename_new(folder, _, path, _, into) {
    identical(folder, @drafts)
      and if into is some(target) {
        any name: Name { @is_at(target, path, parent_of(upload.permit) + [name]) }
      }
  }

  unique_name = labels.new_name(upload.sender, chosen_name(upload.permit))
  location = folder_around(upload.permit.location) + [unique_name]
  destination = Destination { location, place: upload.place }
  @with_draft(
    destination,
    resume,
    draft => fill(draft),
    name => @drafts.rename_new(name, destination.path(), into: @root),
  ) catch io.Error(e) {
    fail refusal_for(e)
  }

  unique_name
}

fn chosen_name(permit: Permit) -> Name { permit.location[permit.location.size - 1] }
