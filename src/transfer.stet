// Moves the bytes of one listing or file over a data connection.
import net
import tasks
import server/listener
import ./control
import ./passive { Passive }
import ./replies { Refusal, Reply }

const stall_timeout = 60s
const chunk_bytes = 64 << 10

// Tells the client to go ahead, and calls `work` with its data connection. Only the close marks the
// end of the data, so unless `work` succeeds the connection is reset, and a part can't look whole.
pub fn run<E>(edit connection: listener.Connection, passive: Passive, work: fn(net.Conn) fails E) {
  control.send(edit connection, Reply(150, "Opening the data connection."))
  socket = passive.accept()
  passive.close()
  Net.reset_on_close(socket)
  work(socket)
  Net.shutdown(socket)
}

pub fn send(socket: net.Conn, bytes: [u8]) fails Refusal {
  if tasks.idle_write_timeout(stall_timeout, () => Net.write(socket, bytes)) is not :sent {
    fail :broken_transfer
  }
}

// Passes on what the client sends, until it closes the connection.
pub fn receive<E>(socket: net.Conn, add: fn([u8]) fails E) fails E | Refusal {
  var chunk = List<u8>()
  loop {
    chunk.clear()
    match tasks.limit_waits(stall_timeout, () => Net.read(socket, edit chunk, chunk_bytes)) {
      :ok(_) => add(chunk)
      :closed => return
      :timed_out | :canceled | :malformed => fail Refusal.broken_transfer
    }
  }
}

pub fn complete() -> Reply { Reply(226, "Transfer complete.") }
