// An FTP client for scenes. A control connection is one of the scene's, and goes by a name. A data
// connection is a socket, since only that can be reset, and it closes when it's dropped.
import net
import tasks
import server/scenarios { wait, write_bytes, write_bytes_until }
import ./servers { password_of }

const patience = 1m

// One control connection.
pub data Client { connection: Text }

pub fn connect(connection: Str) -> Client {
  client = Client { connection }
  expect client.receive() == "220 Partner folders ready.\r\n"
  client
}

// The connection is named after the partner, unless it's given a name.
pub fn sign_in(partner: Str, connection: Str? = none) -> Client {
  client = connect(connection else partner)
  expect client.code("USER {partner}") == 331
  expect client.code("PASS {password_of(partner)}") == 230
  client
}

// Returns what the server sends next, which is nothing if it's silent for `timeout`.
pub fn Client.receive(self, timeout: Duration = 1s) -> Text {
  write_bytes(@connection, "", timeout).bytes().utf8_lossy()
}

// The code of a reply that may be slow to come, as at the end of an upload.
pub fn Client.late_code(self) -> Int { code_of(@receive(patience)) }

// Sends a command, and returns what comes back.
pub fn Client.ask(self, line: Str, timeout: Duration = 30s) -> Text {
  write_bytes(@connection, "{line}\r\n", timeout).bytes().utf8_lossy()
}

// Sends a command, and returns its reply's code.
pub fn Client.code(self, line: Str) -> Int { code_of(@ask(line)) }

// Like `code`, for a command after which the server has to hang up.
pub fn Client.last_code(self, line: Str) -> Int {
  reply = write_bytes(@connection, "{line}\r\n", 5s)
  expect reply.is_closed()
  code_of(reply.bytes().utf8_lossy())
}

// Sends `bytes`, and returns the code of each reply until the server hangs up.
pub fn Client.last_codes(self, bytes: Str) -> List<Int> {
  replies = write_bytes_until(@connection, bytes, 5s, reply => reply.is_closed())
  expect replies.is_closed()
  replies.bytes().utf8_lossy().lines().map(line => code_of(line))
}

pub fn Client.current_folder(self) -> Text {
  @ask("PWD").split('"').get(1) else panic("PWD has no quoted path")
}

pub fn Client.open_port(self) -> net.Port {
  number = @ask("EPSV").split('|').get(3)?.to_int() else panic("EPSV gave no port")
  net.Port(number)
}

pub fn dial(port: net.Port) -> net.Conn {
  net.connect("127.0.0.1", port) catch e { panic("{e}") }
}

// Connects to a new passive port.
pub fn Client.open_data(self) -> net.Conn { dial(@open_port()) }

// Returns all that arrives on a data connection, which the server has to close and not reset.
pub fn read_to_end(socket: net.Conn) -> Text {
  var received = List<u8>()
  {
    while tasks.limit_waits(5s, () => socket.next()) is some(more) { received.extend(more) }
  } catch e {
    panic("{e}")
  }

  received.utf8_lossy()
}

// Sends a command that sends data back, and returns that data, or none if the command gets a 550.
pub fn Client.fetch(self, line: Str) -> Text? {
  port = @open_port()
  code = @code(line)
  if code == 550 { return none }
  expect code == 150
  @collect(port)
}

// Returns the data of a command that has had its 150.
pub fn Client.collect(self, port: net.Port) -> Text {
  received = read_to_end(dial(port))
  expect code_of(@receive()) == 226
  received
}

// An upload in steps is `begin`, any more `send_on`s, and then `finish` or `reset`. The command has
// to be accepted. Returns the data connection, which is still open.
pub fn Client.begin(self, line: Str, contents: Str) -> net.Conn {
  socket = @open_data()
  expect @code(line) == 150
  send_on(socket, contents)
  socket
}

// Returns once they've arrived.
pub fn send_on(socket: net.Conn, contents: Str) {
  socket.add(contents) catch e { panic("{e}") }
  wait(50ms)
}

// Closes the data connection, and returns the reply's code.
pub fn Client.finish(self, socket: net.Conn) -> Int {
  Net.close(socket)
  @late_code()
}

pub fn Client.reset(self, socket: net.Conn) {
  Net.reset_on_close(socket)
  Net.close(socket)
  expect @late_code() == 426
}

pub fn Client.cut_off(self, line: Str, contents: Str) { @reset(@begin(line, contents)) }

// A whole upload, which may be refused. Returns the code of the last reply.
pub fn Client.send(self, line: Str, contents: Str) -> Int {
  @try_send(@open_data(), line, contents) else panic("the server went away")
}

// The same, for a test with faults. Returns none if the server went away.
pub fn Client.try_send(self, socket: net.Conn, line: Str, contents: Str) -> Int? {
  first = try @ask(line).first_bytes(3).to_int()
  if first != 150 { return first }
  try_send_on(socket, contents)
  Net.close(socket)
  @receive(patience).first_bytes(3).to_int()
}

// If the server has dropped the connection, its reply says why.
pub fn try_send_on(socket: net.Conn, contents: Str) {
  socket.add(contents) catch _ {}
  wait(50ms)
}

pub fn Client.upload(self, path: Str, contents: Str) -> Int { @send("STOR {path}", contents) }

pub fn Client.resume(self, offset: Int, path: Str, contents: Str) -> Int {
  expect @code("REST {offset}") == 350
  @send("STOR {path}", contents)
}

// Returns none if SIZE gets a 550.
pub fn Client.size(self, path: Str) -> Int? {
  reply = @ask("SIZE {path}")
  if code_of(reply) == 550 { return none }
  reply.strip_prefix("213 ")?.trim().to_int() else panic("SIZE got {reply}")
}

// Returns the code that RNTO gets, or else the one with which RNFR was refused.
pub fn Client.rename(self, from: Str, to: Str) -> Int {
  first = @code("RNFR {from}")
  if first == 350 { @code("RNTO {to}") } else { first }
}

pub fn Client.list(self, argument: Str) -> List<Text> {
  listed = @fetch("NLST {argument}") else panic("{argument} can't be listed")
  listed.lines().map(line => copy line)
}

pub fn code_of(reply: Str) -> Int {
  reply.first_bytes(3).to_int() else panic("no code in {reply}")
}
