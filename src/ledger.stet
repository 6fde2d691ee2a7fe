// Each partner's unfinished uploads, in memory. storage/unfinished.stet keeps the disk in step.
import tasks

// A panic while the ledger is being edited would end the server.
must only panic explicitly

pub shared port Uploads = Ledger {
  get,
  put,
  remove,
  ask_for,
  count,
  stop,
  release,
  owners,
  overdue,
}

const lifetime = 12h
const max_broken_per_partner = 100

const changed = tasks.Notify.new()

// Whose upload it is, and a digest of its location, which fits in a file's name.
pub data Place { partner: Text, digest: Text }

pub type Stage = running(draft: Text) | broken(at: Moment)

pub data Upload {
  id: Text,  // It stays the same when the upload is continued.
  stage: Stage,
  start: Size = 0,          // the bytes from earlier transfers
  brought: Size = 0,        // the bytes from the one that's running
  is_wanted: Bool = false,  // Another session is waiting to continue it.
}

// The last byte that a transfer brought isn't kept, because a client that finds every byte there
// reports success, and never finishes the file.
pub fn Upload.kept(self) -> Int { @start + max(@brought - 1, 0) }

pub fn Upload.has_expired(self, now: Moment) -> Bool {
  @stage is :broken(at) and now - at >= lifetime
}

pub fn Upload.is_running_in(self, draft: Str) -> Bool { @stage is :running(name) and name == draft }

// A request to go on from the first `offset` bytes. With an `id`, it's only for that upload.
pub data Resume { offset: Int, id: Text? = none }

pub fn Upload.allows(self, resume: Resume) -> Bool {
  0 <= resume.offset <= @kept() and (resume.id is none or resume.id == @id)
}

// Waits until no transfer at the place has still to give way. Returns false if it's canceled.
pub fn wait_for_handover(place: Place) -> Bool {
  changed.wait_until(forever, () => {
    Uploads.get(place) is not some(Upload { stage: :running(_), is_wanted: true, .. })
  })
}

pub type Ledger { partners: Map<Text, Map<Text, Upload>> = Map() }

pub fn Ledger.new() -> Ledger { Ledger {} }

fn Ledger.get(self, place: Place) -> Upload? {
  copy try @partners.get(place.partner)?.get(place.digest)
}

// **Nobody else's.** A change at one place leaves every other alone, and so every other partner.
spec fn Ledger.differs_only_at(self, earlier: Ledger, place: Place) -> Bool {
  every other: Place { other == place or @get(other) == earlier.get(other) }
}

fn Ledger.put(edit self, place: Place, upload: Upload) {
  claim @differs_only_at(old self, place)

  @partners.get_or_insert(place.partner, Map()).put(place.digest, upload)
  changed.wake_all()
}

fn Ledger.remove(edit self, place: Place) {
  claim @differs_only_at(old self, place)

  if edit @partners.get(place.partner) is some(uploads) { _ = uploads.swap_remove(place.digest) }
  changed.wake_all()
}

// Returns the upload if it can be continued like that, and then asks any transfer to give way.
fn Ledger.ask_for(edit self, place: Place, resume: Resume, now: Moment) -> Upload? {
  // It never offers a byte that wasn't kept, and a refusal changes nothing.
  claim if result is some(found) {
    (old self).get(place) == found and 0 <= resume.offset <= found.kept()
  }

  claim if result is none { identical(self, old self) }
  claim @differs_only_at(old self, place)

  upload = try @get(place)
  if upload.has_expired(now) or not upload.allows(resume) { return none }
  if upload.stage is :running(_) { @put(place, Upload { ..upload, is_wanted: true }) }
  upload
}

// A transfer names its draft in the calls below. They do nothing once it has lost its place.
fn Ledger.running(self, place: Place, draft: Str) -> Upload? {
  upload = try @get(place)
  if upload.is_running_in(draft) { upload } else { none }
}

fn Ledger.count(edit self, place: Place, draft: Str, bytes: Size) {
  claim @differs_only_at(old self, place)

  edit uploads = @partners.get(place.partner) else return
  edit upload = uploads.get(place.digest) else return
  if upload.is_running_in(draft) {
    upload.brought = Size.of(upload.brought + bytes) else panic("no disk holds that much")
  }
}

// Returns whether the upload is to be kept.
fn Ledger.stop(edit self, place: Place, draft: Str, at: Moment) -> Bool {
  claim @differs_only_at(old self, place)

  upload = @running(place, draft) else return false
  @put(place, Upload { ..upload, stage: :broken(at) })
  true
}

// The transfer is over, and there's nothing to keep.
fn Ledger.release(edit self, place: Place, draft: Str) {
  claim @differs_only_at(old self, place)

  if @running(place, draft) is not none { @remove(place) }
}

fn Ledger.owners(self) -> List<Text> { @partners.keys() }

// The places of the partner's uploads that have expired, or that broke before a hundred others. One
// that was only broken off to be continued doesn't count toward those.
fn Ledger.overdue(self, partner: Str, now: Moment) -> List<Place> {
  claim every place in result { place.partner == partner }

  uploads = @partners.get(partner) else return []
  var due = List<Place>(), others = List<(Moment, Place)>()
  for digest, upload in uploads {
    :broken(at) = upload.stage else continue
    if upload.has_expired(now) {
      due.push(Place { partner, digest })
    } else if not upload.is_wanted {
      others.push((at, Place { partner, digest }))
    }
  }

  others.sort_by(((at, _)) => at)
  due + others.first_items(max(others.size - max_broken_per_partner, 0)).map(((_, place)) => place)
}
