// Moves the bytes of one listing or file over a data connection.
import net
import tasks
import server/listener
import ./control { Direction }
import ./passive { Passive }
import ./replies { Refusal, Reply }

const stall_timeout = 60s
const watch_interval = 100ms
const hang_up_delay = 20ms
const chunk_bytes = 64 << 10

// Tells the client to go ahead, and calls `work` with its data connection. The transfer is broken
// off if the client aborts it meanwhile or `must_stop` says so, and the whole session if the
// client hangs up.
pub fn run(
  edit connection: listener.Connection,
  passive: Passive,
  direction: Direction,
  must_stop: fn() -> Bool = never_stop,
  work: concurrent fn(net.Conn) fails Refusal,
) {
  control.send(edit connection, Reply(150, "Opening the data connection."))
  (watched, problem) =
    tasks.race(() => watch(edit connection, direction, must_stop), () => attempt(passive, work))
  match watched {
    :ended(reason) => fail reason
    :aborted => fail Refusal.broken_transfer
    :stayed => if problem is some(refusal) { fail refusal }
  }
}

pub fn never_stop() -> Bool { false }

type Watched = stayed | aborted | ended(listener.EndReason)

// Returns once the transfer is to be broken off, or this is canceled. It polls, since canceling a
// wait on the connection would end the session.
fn watch(
  edit connection: listener.Connection,
  direction: Direction,
  must_stop: fn() -> Bool,
) -> Watched {
  while tasks.sleep(watch_interval) is :woke {
    // A poll that was canceled by the end of the transfer would look like a hang-up.
    has_aborted = tasks.uncanceled(
      stall_timeout,
      () => control.has_aborted(edit connection, direction, 0s),
    ) catch reason {
      return :ended(reason)
    }

    if has_aborted or must_stop() { return :aborted }
  }

  :stayed
}

// Only the close marks the end of the data, so unless `work` succeeds the connection is reset, and
// a part can't look like the whole.
fn attempt(passive: Passive, work: fn(net.Conn) fails Refusal) -> Refusal? {
  socket = passive.accept() catch refusal { return refusal }
  passive.close()
  Net.reset_on_close(socket)
  work(socket) catch refusal { return refusal }
  Net.shutdown(socket)
  none
}

// A client that's killed or interrupted closes its data connection just as one that has finished
// does. What tells them apart is that it hangs up, aborts or quits at about the same time.
pub fn check_client_stayed(edit connection: listener.Connection)
    fails Refusal | listener.EndReason {
  claim if succeeds {
    last control.has_aborted(direction: :upload) returned false
      and not control.is_backed_up(connection)
  }

  if control.has_aborted(edit connection, :upload, hang_up_delay)
      or control.is_backed_up(connection) {
    fail Refusal.broken_transfer
  }
}

pub fn send(socket: net.Conn, bytes: [u8]) fails Refusal {
  if tasks.idle_write_timeout(stall_timeout, () => Net.write(socket, bytes)) is not :sent {
    fail :broken_transfer
  }
}

// Passes on what the client sends, until it closes the connection.
pub fn receive(socket: net.Conn, add: fn([u8]) fails Refusal) fails Refusal {
  // A reset or a stall is never taken for the end.
  claim if succeeds {
    last Net.read(from, _, _) returned :closed and from == socket
  }

  var chunk = List<u8>()
  loop {
    chunk.clear()
    match tasks.limit_waits(stall_timeout, () => Net.read(socket, edit chunk, chunk_bytes)) {
      :ok(_) => add(chunk)
      :closed => return
      :timed_out | :canceled | :malformed => fail Refusal.broken_transfer
    }
  }
}

pub fn complete() -> Reply { Reply(226, "Transfer complete.") }
