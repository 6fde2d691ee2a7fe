// An FTP client for scenes.
import net
import server/scenarios { close, connect_to, wait, write_bytes, write_bytes_until }
import ./servers { password_of }

// One control connection.
pub data Client { connection: Text }

pub fn connect(connection: Str) -> Client {
  client = Client { connection }
  expect client.receive() == "220 Partner folders ready.\r\n"
  client
}

// The connection is named after the partner, unless it's given a name.
pub fn sign_in(partner: Str, connection: Str? = none) -> Client {
  client = connect(connection else partner)
  expect client.code("USER {partner}") == 331
  expect client.code("PASS {password_of(partner)}") == 230
  client
}

pub fn Client.receive(self) -> Text { write_bytes(@connection, "", 1s).bytes().utf8_lossy() }

// Sends a command, and returns what comes back.
pub fn Client.ask(self, line: Str) -> Text {
  write_bytes(@connection, "{line}\r\n", 30s).bytes().utf8_lossy()
}

// Sends a command, and returns its reply's code.
pub fn Client.code(self, line: Str) -> Int { code_of(@ask(line)) }

// Like `code`, for a command after which the server has to hang up.
pub fn Client.last_code(self, line: Str) -> Int {
  reply = write_bytes(@connection, "{line}\r\n", 5s)
  expect reply.is_closed()
  code_of(reply.bytes().utf8_lossy())
}

// Sends `bytes`, and returns the code of each reply until the server hangs up.
pub fn Client.last_codes(self, bytes: Str) -> List<Int> {
  replies = write_bytes_until(@connection, bytes, 5s, reply => reply.is_closed())
  expect replies.is_closed()
  replies.bytes().utf8_lossy().lines().map(line => code_of(line))
}

pub fn Client.current_folder(self) -> Text {
  @ask("PWD").split('"').get(1) else panic("PWD has no quoted path")
}

pub fn Client.open_port(self) -> net.Port {
  number = @ask("EPSV").split('|').get(3)?.to_int() else panic("EPSV gave no port")
  net.Port(number)
}

// Connects to a new passive port, and returns that connection's name.
pub fn Client.open_channel(self) -> Text {
  channel = "{@connection}-data"
  connect_to(channel, @open_port())
  _ = write_bytes(channel, "", 10ms)
  channel
}

// Sends a command that sends data back, and returns that data, or none if the command gets a 550.
pub fn Client.fetch(self, line: Str) -> Text? {
  port = @open_port()
  code = @code(line)
  if code == 550 { return none }
  expect code == 150
  @collect(port)
}

// Returns the data of a command that has had its 150.
pub fn Client.collect(self, port: net.Port) -> Text {
  channel = "{@connection}-data"
  connect_to(channel, port)
  received = write_bytes_until(channel, "", 5s, reply => reply.is_closed())
  expect code_of(@receive()) == 226
  received.bytes().utf8_lossy()
}

// Returns the code of the last reply, or none if the server went away.
pub fn Client.upload(self, path: Str, contents: Str) -> Int? {
  @upload_on(@open_channel(), path, contents)
}

pub fn Client.upload_on(self, channel: Str, path: Str, contents: Str) -> Int? {
  first = try @ask("STOR {path}").first_bytes(3).to_int()
  if first != 150 { return first }
  _ = write_bytes(channel, contents, 10ms)
  close(channel)
  write_bytes(@connection, "", 1m).bytes().first_items(3).to_int()
}

// Sends an upload's command, which has to be accepted, and then `contents`. Returns the data
// connection, which is still open.
pub fn Client.begin(self, line: Str, contents: Str) -> net.Conn {
  socket = net.connect("127.0.0.1", @open_port()) catch e { panic("{e}") }
  expect @code(line) == 150
  send_on(socket, contents)
  socket
}

// Returns once they've arrived.
pub fn send_on(socket: net.Conn, contents: Str) {
  socket.add(contents) catch e { panic("{e}") }
  wait(50ms)
}

pub fn Client.reset(self, socket: net.Conn) {
  Net.reset_on_close(socket)
  Net.close(socket)
  expect code_of(write_bytes(@connection, "", 1m).bytes().utf8_lossy()) == 426
}

pub fn Client.cut_off(self, line: Str, contents: Str) { @reset(@begin(line, contents)) }

// Closes the data connection, and returns the reply's code.
pub fn Client.finish(self, socket: net.Conn) -> Int {
  Net.close(socket)
  code_of(write_bytes(@connection, "", 1m).bytes().utf8_lossy())
}

// Like `upload`, for any command.
pub fn Client.send(self, line: Str, contents: Str) -> Int {
  socket = net.connect("127.0.0.1", @open_port()) catch e { panic("{e}") }
  first = @code(line)
  if first != 150 { return first }
  send_on(socket, contents)
  @finish(socket)
}

pub fn Client.resume(self, offset: Int, path: Str, contents: Str) -> Int {
  expect @code("REST {offset}") == 350
  @send("STOR {path}", contents)
}

// Returns none if SIZE gets a 550.
pub fn Client.size(self, path: Str) -> Int? {
  reply = @ask("SIZE {path}")
  if code_of(reply) == 550 { return none }
  reply.strip_prefix("213 ")?.trim().to_int() else panic("SIZE got {reply}")
}

// Returns the code that RNTO gets, or else the one with which RNFR was refused.
pub fn Client.rename(self, from: Str, to: Str) -> Int {
  first = @code("RNFR {from}")
  if first == 350 { @code("RNTO {to}") } else { first }
}

pub fn Client.list(self, argument: Str) -> List<Text> {
  listed = @fetch("NLST {argument}") else panic("{argument} can't be listed")
  listed.lines().map(line => copy line)
}

pub fn code_of(reply: Str) -> Int {
  reply.first_bytes(3).to_int() else panic("no code in {reply}")
}
