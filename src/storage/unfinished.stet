// Unfinished uploads on the disk. They all lie among the drafts.
//
// A running one has a draft's random name, so a crash discards it. Once it has broken off and been
// synced, it's renamed for its place and that time, and it isn't written under such a name. Every
// file with such a name is in the ledger, so it can be removed for good before its place is reused.
part of storage

const sweep_interval = 1m

pub fn place_of(partner: Str, permit: Permit) -> Place {
  claim result.partner == partner

  Place { partner, digest: codec.hex(sha256.sha256(location_of(permit))) }
}

fn kept_name(place: Place, broken_at: Moment) -> Text {
  "{place.partner}+{place.digest}+{broken_at.micros()}"
}

fn parse_kept_name(name: Str) -> (Place, Moment)? {
  [partner, digest, micros] = name.split('+').list() else return none
  (Place { partner, digest }, try Moment.checked_from_micros(try micros.to_int()))
}

// Enters what an earlier run kept in the ledger, and removes its other drafts.
fn recover(drafts: io.Folder) {
  for entry in drafts.list() {
    if parse_kept_name(entry.name) is some((place, at)) {
      Uploads.put(place, Upload { id: entry.name, stage: :broken(at), start: entry.stat.size })
    } else {
      drafts.remove(entry.name, durable: false)
    }
  }

  drafts.sync()  // That run may have been killed before it had synced a removal.
}

// One that has expired is gone at once, though its file waits for the next sweep.
fn current_at(place: Place) -> Upload? {
  upload = try Uploads.get(place)
  if upload.has_expired(Clock.now()) { none } else { upload }
}

// Returns whether the partner had an unfinished upload at the permit's location.
pub fn Storage.discard_unfinished(self, permit: Permit, partner: Str) -> Bool fails Refusal {
  proved require permit.action is not :look
  claim never uses files except [Storage.forget]

  place = place_of(partner, permit)
  with_upload_lock(place, () => {
    upload = current_at(place)
    @forget(place) catch e { fail refusal_for(e) }
    upload is not none
  })
}

// Starts an empty draft, which takes the place of any unfinished upload at its destination.
fn Storage.start_afresh(self, destination: Destination) -> Draft {
  claim if succeeds { Storage.forget(place: destination.place) returned _ }

  (place, name) = (destination.place, draft_name())
  {
    file = with_hold_on(
      folder_around(destination.location),
      () => @drafts.create_new(name, replacing: destination.path(), replacing_in: @root),
    )
    draft = Draft { file, place, name }
    with_upload_lock(place, () => {
      @forget(place)
      Uploads.put(place, Upload { id: name, stage: :running(name) })
    })

    draft
  } catch e {
    @discard(name)
    fail e
  }
}

// Goes on with an unfinished upload. A transfer that's still running is first broken off and kept
// like any other, so a file only ever has one writer, who sees every error of the disk's.
fn Storage.take_up(self, place: Place, resume: Resume) -> Draft {
  loop {
    if with_upload_lock(place, () => @reopen(place, resume)) is some(draft) { return draft }
    if not ledger.wait_for_handover(place) { fail Refusal.broken_transfer }
  }
}

// Returns none if a transfer is still running.
fn Storage.reopen(self, place: Place, resume: Resume) -> Draft? {
  // The file only changes once it has durably lost its kept name, and then has just the first
  // bytes.
  claim before io.File.resize {
    any io.Folder.rename_new(_, _, _, durable) returned _ { durable }
  }

  claim if succeeds and result is some(draft) {
    any io.File.resize(file, size) returned _ { draft.is_in(file) and size == resume.offset }
  }

  upload = Uploads.ask_for(place, resume, Clock.now()) else fail Refusal.cannot_continue
  :broken(at) = upload.stage else return none
  name = draft_name()
  {
    @drafts.rename_new(kept_name(place, at), name)
    draft = Draft { file: @drafts.open_to_write(name, create: false), place, name }
    draft.file.resize(resume.offset)
    Uploads.put(place, Upload { id: upload.id, stage: :running(name), start: resume.offset })
    draft
  } catch e {
    @discard(name)
    @forget(place)
    fail if e.reason is :missing { Refusal.cannot_continue } else { refusal_for(e) }
  }
}

// Keeps a draft that has broken off, or removes it if it has lost its place or can't be saved.
fn Storage.set_aside(self, draft: Draft) {
  tasks.uncanceled(forever, () => {  // A shutdown waits for this.
    @keep(draft) catch e { Log.line("can't keep an unfinished upload: {e}") }
    @discard(draft.name)
    @discard_overdue(draft.place.partner)
  })
}

fn Storage.keep(self, draft: Draft) {
  // What has a kept name is on the disk, so a power cut can't leave other bytes in it.
  claim before io.Folder.rename_new {
    after io.File.resize returned _ {
      any io.File.sync(file) returned _ { draft.is_in(file) }
    }
  }

  claim before io.Folder.rename_new {
    any io.File.resize(file, _) returned _ { draft.is_in(file) }
  }

  (place, now) = (draft.place, Clock.now())
  upload = Uploads.get(place) else return
  if not upload.is_running_in(draft.name) { return }
  draft.file.resize(upload.kept())
  draft.file.sync()
  with_upload_lock(place, () => {
    if not Uploads.stop(place, draft.name, now) { return }
    @drafts.rename_new(draft.name, kept_name(place, now)) catch e {
      @forget(place)
      fail e
    }
  })
}

// Frees the space of expired uploads, until it's canceled.
pub fn Storage.sweep(self) {
  claim never uses files except [Storage.forget]

  loop {
    for partner in Uploads.owners() { @discard_overdue(partner) }
    if tasks.sleep(sweep_interval) is not :woke { return }
  }
}

fn Storage.discard_overdue(self, partner: Str) {
  for place in Uploads.overdue(partner, Clock.now()) {
    with_upload_lock(place, () => {
      // It may have been continued or replaced while this waited.
      if Uploads.overdue(partner, Clock.now()).has(place) { @forget(place) }
    }) catch e {
      if tasks.is_canceled() { return }
      Log.line("can't discard an unfinished upload: {e}")
    }
  }
}

// Discards any unfinished upload at the place, whose lock the caller has. A transfer that's running
// goes on, and sees to its own draft.
fn Storage.forget(self, place: Place) {
  claim never uses files except [io.Folder.remove]
  claim before io.Folder.remove(folder, _, durable) { identical(folder, @drafts) and durable }

  if Uploads.get(place)?.stage is some(:broken(at)) {
    // If a power cut brought it back, the rest of a newer file could be added to it.
    @drafts.remove(kept_name(place, at))
  }

  Uploads.remove(place)
}
