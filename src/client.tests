// An FTP client for scenes, which run the real main on a simulated network, disk and clock.
import server/scenarios { write_bytes }
import ./main

pub fn with_server(scene: fn()) {
  scenarios.run(main.main, settings: ["--port", "8090"], scene)
}

// One control connection.
pub data Client { connection: Text }

pub fn connect(connection: Str) -> Client {
  client = Client { connection }
  expect client.receive() == "220 Partner folders ready.\r\n"
  client
}

pub fn Client.receive(self) -> Text { write_bytes(@connection, "", 1s).bytes().utf8_lossy() }

// Sends a command, and returns what comes back.
pub fn Client.ask(self, line: Str) -> Text {
  write_bytes(@connection, "{line}\r\n", 5s).bytes().utf8_lossy()
}

// Sends a command, and returns its reply's code.
pub fn Client.code(self, line: Str) -> Int { code_of(@ask(line)) }

// Like `code`, for a command after which the server has to hang up.
pub fn Client.last_code(self, line: Str) -> Int {
  reply = write_bytes(@connection, "{line}\r\n", 5s)
  expect reply.is_closed()
  code_of(reply.bytes().utf8_lossy())
}

pub fn code_of(reply: Str) -> Int {
  reply.first_bytes(3).to_int() else panic("no code in {reply}")
}
