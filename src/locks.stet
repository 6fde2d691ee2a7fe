// Work on the disk may have to wait for three kinds of lock:
//
// - A hold keeps a folder where it is. Every call on a partner's folder is made under one.
// - The replace lock keeps folders from being made or moved while a rename replaces a file.
// - An upload's lock lets one task at a time change that unfinished upload.
//
// The replace lock is taken inside a hold, and the claims below rule out any other nesting, so no
// two tasks can wait for each other. Others may be waiting, so work must never wait for a client.
import tasks
import server/slots
import ./ledger { Place }
import ./names { Name }
import ./replies { Refusal }

// A panic while the queue is being edited would end the server.
must only panic explicitly

// The locations of the folders that some work is in, and of the file or folder that it may move.
pub data Need { folders: List<List<Name>>, moved: List<Name>? = none }

// Runs `work` once no earlier work clashes with it. The disk opens a folder, and may then wait
// before it acts there. If another partner could move that folder meanwhile, the work would follow
// it out of the caller's tree.
pub fn with_hold<R, E>(need: Need, work: fn() -> R fails E) -> R fails E {
  claim never uses with_hold
  claim never uses with_upload_lock

  ticket = Holds.join(need)
  while not Holds.may_start(ticket.id) {
    // This only waits for the disk, so it's left to `work` to notice a cancel.
    _ = tasks.uncanceled(
      forever,
      () => changed.wait_until(forever, () => Holds.may_start(ticket.id)),
    )
  }

  work()
}

pub fn with_hold_on<R: Owned, E>(folder: [Name], work: fn() -> R fails E) -> R fails E {
  with_hold(Need { folders: [copy folder] }, work)
}

pub type Sharing = shared | exclusive

// A rename that replaces waits for the disk between its look and its move. If a folder could be
// made or moved meanwhile, it might destroy that. So it has this lock to itself, and whatever may
// make or move a folder shares it.
pub fn with_replace_lock<E>(sharing: Sharing, work: fn() fails E) fails E | Refusal {
  claim never uses with_hold
  claim never uses with_replace_lock
  claim never uses with_upload_lock

  everyone = 1 << 32  // more than there can be sessions
  share = if sharing is :exclusive { everyone } else { 1 }
  if slots.run_when_free_by_size("folders", share, everyone, forever, work) is none {
    fail Refusal.broken_transfer  // The session was canceled.
  }
}

// A change to an unfinished upload waits for the disk, and the ledger has to stay in step with it.
pub fn with_upload_lock<R, E>(place: Place, work: fn() -> R fails E) -> R fails E | Refusal {
  claim never uses with_hold
  claim never uses with_replace_lock
  claim never uses with_upload_lock

  slots.run_when_free("upload {place.partner} {place.digest}", () => 1, forever, work)
    else fail Refusal.broken_transfer  // The session was canceled.
}

pub shared port Holds = HoldQueue { join, may_start, leave }

const changed = tasks.Notify.new()

pub unique type Ticket { id: Int } cleanup Holds.leave(id)

data Hold { id: Int, need: Need }

// All the work that's running or waiting, in the order that it came.
pub type HoldQueue { holds: List<Hold> = [], last_id: Int = 0 }

pub fn HoldQueue.new() -> HoldQueue { HoldQueue {} }

fn HoldQueue.join(edit self, need: Need) -> Ticket {
  @last_id += 1
  @holds.push(Hold { id: @last_id, need })
  Ticket { id: @last_id }
}

fn HoldQueue.may_start(self, id: Int) -> Bool {
  mine = @holds.first_where(hold => hold.id == id) else return false
  not @holds.any(other => {
    other.id < id and (takes_away(other.need, mine.need) or takes_away(mine.need, other.need))
  })
}

fn takes_away(mover: Need, other: Need) -> Bool {
  mover.moved is some(moved) and other.folders.any(folder => folder.starts_with(moved))
}

fn HoldQueue.leave(edit self, id: Int) {
  @holds.retain(hold => hold.id != id)
  changed.wake_all()
}
