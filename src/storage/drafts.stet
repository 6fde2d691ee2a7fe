// An upload is written as a draft, in a folder that no partner can have attached.
part of storage

// A file that's being uploaded, where no partner can see it.
pub unique type Draft { file: io.File, place: Place, name: Text }
  cleanup Uploads.release(place, name)

pub spec fn Draft.is_in(self, file: io.File) -> Bool { identical(@file, file) }

pub fn Draft.add(self, bytes: [u8]) fails Refusal {
  claim never uses files except [io.File.add]
  claim if succeeds {
    any io.File.add(file, added) returned _ { @is_in(file) and added == bytes }
  }

  @file.add(bytes) catch e { fail @refused_by_disk(e) }
  Uploads.count(@place, @name, bytes.size)
}

// Whether another session is waiting to continue this upload.
pub fn Draft.is_wanted(self) -> Bool {
  Uploads.get(@place) is some(upload) and upload.is_running_in(@name) and upload.is_wanted
}

// A shutdown doesn't interrupt the sync, since the draft may yet be kept.
fn Draft.sync(self) fails Refusal {
  tasks.uncanceled(forever, () => @file.sync()) catch e { fail @refused_by_disk(e) }
}

// An upload that the disk refused isn't kept.
fn Draft.refused_by_disk(self, error: io.Error) -> Refusal {
  if error.reason is not :canceled { Uploads.release(@place, @name) }
  refusal_for(error)
}

// Where a draft goes: to `location` once it's whole, or to `place` in the ledger if it breaks off.
data Destination { location: List<Name>, place: Place }

fn Destination.path(self) -> Text { names.relative(@location) }

// Calls `publish` with the name of a draft, once that's whole and durable. One that's broken off is
// kept as an unfinished upload. If anything else fails, it's removed.
fn Storage.with_draft<E>(
  self,
  destination: Destination,
  resume: Resume?,
  fill: fn(Draft) fails E,
  publish: fn(Str) fails io.Error,
) fails E | io.Error | Refusal {
  claim never uses files except [
    io.Folder.create_new,
    io.Folder.open_to_write,
    io.File.resize,
    io.File.sync,
    io.Folder.rename_new,
    io.Folder.remove,
    fill,
    publish,
  ]
  claim before io.Folder.create_new(folder, _, replacing) {
    identical(folder, @drafts)
      and replacing is some(path)
      and names.spells(path, destination.location)
  } except [fill, publish]

  claim before io.Folder.remove(folder, _) { identical(folder, @drafts) } except [fill, publish]
  claim before io.Folder.open_to_write(folder) { identical(folder, @drafts) } except [fill, publish]
  claim before io.Folder.rename_new(folder, _, _, _, into) {
    @stays_in_drafts(folder, into)
  } except [fill, publish]

  draft = if resume is some(point) {
    @take_up(destination.place, point)
  } else {
    @start_afresh(destination)
  }

  {
    fill(draft)
    draft.sync()
    if tasks.is_canceled() or draft.is_wanted() { fail Refusal.broken_transfer }
  } catch e {
    @set_aside(draft)
    fail e
  }

  with_hold_on(folder_around(destination.location), () => publish(draft.name)) catch e {
    @discard(draft.name)
    fail e
  }
}

fn draft_name() -> Text { codec.hex(Random.bytes(16)) }

fn Storage.discard(self, draft: Str) {
  claim never uses files except [io.Folder.remove]
  claim before io.Folder.remove(folder, _) { identical(folder, @drafts) }

  @drafts.remove(draft, durable: false) catch e { Log.line("disk: {e}") }
}
