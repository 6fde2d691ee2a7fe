// The control connection, on which commands arrive and replies are sent.
import server/listener
import ./commands { Command }
import ./replies { Reply }

const max_line_bytes = 8192

// Every line gives exactly one command, even a line that makes no sense.
pub fn next_command(edit connection: listener.Connection) -> Command {
  connection.mark_idle()  // A shutdown doesn't wait for a client that's between commands.
  line = connection.read_line(max_line_bytes) catch :too_long {
    connection.skip_line()
    return :refused(:line_too_long)
  }

  commands.parse(line)
}

// Flushes too, because the next command may wait for a client that's waiting for this reply.
pub fn send(edit connection: listener.Connection, reply: Reply) {
  connection.send(reply.encode())
  connection.flush()
}
