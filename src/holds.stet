// Keeps a folder where it is while the disk is at work in it.
//
// The disk opens a folder, and may then wait before it acts there. If another partner could move
// that folder meanwhile, the work would follow it out of the caller's tree.
import tasks
import ./names { Name }

// A panic while the line is being edited would end the server.
must only panic explicitly

pub shared port Holds = Line { join, may_start, leave }

const changed = tasks.Notify.new()

// The locations of the folders that some work is in, and of the file or folder that it may move.
pub data Need { folders: List<List<Name>>, moved: List<Name>? = none }

// Runs `work` once no earlier work clashes with it. Others may wait for it, so it must never wait
// for a client, or for another hold.
pub fn run<R, E>(need: Need, work: fn() -> R fails E) -> R fails E {
  ticket = Holds.join(need)
  while not Holds.may_start(ticket.id) {
    // This only waits for the disk, so it's left to `work` to notice a cancel.
    _ = tasks.uncanceled(
      forever,
      () => changed.wait_until(forever, () => Holds.may_start(ticket.id)),
    )
  }

  work()
}

pub fn in_folder<R: Owned, E>(folder: [Name], work: fn() -> R fails E) -> R fails E {
  run(Need { folders: [copy folder] }, work)
}

pub unique type Ticket { id: Int } cleanup Holds.leave(id)

data Hold { id: Int, need: Need }

// All the work that's running or waiting, in the order that it came.
pub type Line { holds: List<Hold> = [], last_id: Int = 0 }

pub fn Line.new() -> Line { Line {} }

fn Line.join(edit self, need: Need) -> Ticket {
  @last_id += 1
  @holds.push(Hold { id: @last_id, need })
  Ticket { id: @last_id }
}

fn Line.may_start(self, id: Int) -> Bool {
  mine = @holds.first_where(hold => hold.id == id) else return false
  not @holds.any(other => {
    other.id < id and (takes_away(other.need, mine.need) or takes_away(mine.need, other.need))
  })
}

fn takes_away(mover: Need, other: Need) -> Bool {
  mover.moved is some(moved) and other.folders.any(folder => folder.starts_with(moved))
}

fn Line.leave(edit self, id: Int) {
  @holds.retain(hold => hold.id != id)
  changed.wake_all()
}
