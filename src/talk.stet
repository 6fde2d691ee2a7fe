// Handles one connection, from the greeting to the goodbye.
import net
import tasks
import server/listener
import ./control
import ./replies { Reply }

pub const options: listener.Options = listener.Options {
  shutdown_timeout: 10s,
  limits: tasks.Limits { cpu: :per_slice(10s), memory: 1 << 20 },
}

pub fn handle_connection(edit connection: listener.Connection) {
  control.send(edit connection, Reply(220, "Partner folders ready."))
  loop {
    reply = match control.next_command(edit connection) {
      :quit => return control.send(edit connection, Reply(221, "Goodbye."))
      :answered(answer) => answer
      :refused(refusal) => refusal.reply()
    }

    control.send(edit connection, reply)
  }
}

// The listener calls this whenever a connection ends, unless handle_connection returned normally.
pub fn send_goodbye(socket: net.Conn, reason: listener.EndReason) {
  message = match reason {
    :full => "The server is full. Try again later."
    :draining => "The server is shutting down."
    :idle => "The connection was idle for too long."
    :too_long | :stopped(_) | :closed | :aborted => return
  }

  _ = Net.write(socket, Reply(421, message).encode())
}
