// The control connection, on which commands arrive and replies are sent.
import tasks
import server/listener
import ./commands { Command }
import ./replies { Reply }

const max_line_bytes = 8192

// A wait only reads 64 KB ahead, so ABOR, QUIT or a hang-up behind more might not be seen.
const max_backlog_bytes = 60_000

// Python's ftplib sends ABOR as urgent data, so the system drops the line's last byte.
const urgent_abort = "ABOR\r"

// An ABOR is answered as soon as its "\r" arrives. If it wasn't urgent, its "\n" is still to come.
pub type Reader { may_owe_newline: Bool = false }

pub fn Reader.new() -> Reader { Reader {} }

// Every line gives exactly one command, even a line that makes no sense.
pub fn next_command(edit connection: listener.Connection, edit reader: Reader) -> Command {
  // It doesn't read on past a line, which could then come between RNFR and RNTO unnoticed.
  claim listener.Connection.read_line.calls.size <= 1
  claim if succeeds and listener.Connection.skip_line called { result is :refused(_, _) }

  connection.mark_idle()  // A shutdown doesn't wait for a client that's between commands.
  if reader.may_owe_newline and connection.peek(1) == "\n" {
    connection.skip(1)
    connection.mark_idle()
  }

  reader.may_owe_newline = skip_abort(edit connection)
  if reader.may_owe_newline { return :request(:abort) }
  line = connection.read_line(max_line_bytes) catch :too_long {
    refused = commands.refuse(connection.buffered(), :line_too_long)
    connection.skip_line()
    return refused
  }

  commands.parse(line)
}

fn skip_abort(edit connection: listener.Connection) -> Bool {
  while connection.buffered_size() < urgent_abort.size
      and urgent_abort.starts_with(connection.buffered()) {
    connection.fill_buffer()
  }

  if not connection.buffered().starts_with(urgent_abort) { return false }
  connection.skip(urgent_abort.size)
  true
}

// A listing counts as a download.
pub type Direction = download | upload

// A script that's interrupted closes its data connection and sends QUIT, so an upload that's
// followed by one may only be a part.
table aborts(command: Command, direction: Direction) -> Bool {
  :request(:abort) | _       => true
  :quit            | :upload => true
  _                | _       => false
}

// Waits for `time`, and returns whether the client has sent a command that aborts the transfer. Its
// commands stay unread, so they're answered in order after the transfer. A hang-up is only reported
// once, so it ends the session.
pub fn has_aborted(
  edit connection: listener.Connection,
  direction: Direction,
  time: Duration,
) -> Bool fails listener.EndReason {
  if connection.wait_for(tasks.Notify.new(), time, () => false) is :peer_closed { fail :closed }
  connection.buffered().split('\n').any(line => aborts(commands.parse(line.cut('\r').0), direction))
}

// Whether so many commands are waiting that `has_aborted` can't be trusted.
pub fn is_backed_up(connection: listener.Connection) -> Bool {
  connection.buffered_size() > max_backlog_bytes
}

// Flushes too, because the next command may wait for a client that's waiting for this reply.
pub fn send(edit connection: listener.Connection, reply: Reply) {
  connection.send(reply.encode())
  connection.flush()
}
