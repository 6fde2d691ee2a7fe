// What the server answers. The codes are RFC 959's.

pub data Reply { code: Int, message: Text }

pub fn Reply.new(code: Int, message: Str) -> Reply { Reply { code, message } }

// The reply as it's sent. In a message of several lines, all but the first and the last have to
// begin with a space.
pub fn Reply.encode(self) -> Text {
  lines = @message.lines()
  if lines.size <= 1 { return "{@code} {@message}\r\n" }
  "{@code}-{lines[..lines.size - 1].join("\r\n")}\r\n{@code} {lines[lines.size - 1]}\r\n"
}

pub fn goodbye() -> Reply { Reply(221, "Goodbye.") }

// Why a command wasn't carried out. No message repeats what the client sent.
pub table Refusal    | code: Int | message: Str {
  unknown_command    | 500       | "Unknown command."
  line_too_long      | 500       | "That line is too long."
  not_text           | 501       | "Commands have to be UTF-8."
  bad_argument       | 501       | "That argument is missing or wrong."
  passive_only       | 502       | "Only passive mode is supported. Use PASV or EPSV."
  unsupported        | 502       | "That command isn't supported."
  unsupported_value  | 504       | "That setting isn't supported."
  bad_name           | 553       | "That name isn't allowed, or is too long."
  not_found          | 550       | "No such file or folder."
  denied             | 550       | "That isn't allowed here."
  fixed_folder       | 550       | "Only the administrator can change that folder."
  not_signed_in      | 530       | "Sign in first."
  not_a_file         | 550       | "That's a folder."
  not_a_folder       | 550       | "That isn't a folder."
  disk_failed        | 451       | "The server's disk failed."
  no_passive_port    | 425       | "Send PASV or EPSV first."
  no_free_port       | 425       | "No port is free. Try again later."
  no_data_connection | 425       | "The data connection wasn't opened."
  needs_epsv         | 425       | "Use EPSV over IPv6."
  epsv_only          | 503       | "Only EPSV may follow EPSV ALL."
  broken_transfer    | 426       | "The transfer was broken off."
  disk_full          | 452       | "The server's disk is full."
  name_taken         | 550       | "Something else has that name."
  not_empty          | 550       | "That folder isn't empty."
  no_rename_source   | 503       | "RNTO has to come straight after RNFR."
  into_itself        | 550       | "A folder can't be moved into itself."
  beyond_end         | 554       | "That offset is beyond the end of the file."
  cannot_continue    | 554       | "There's no unfinished upload to continue from there."
}

pub fn Refusal.reply(self) -> Reply { Reply(@code, @message) }

expect Reply(200, "OK.").encode() == "200 OK.\r\n"
expect Reply(211, "Features:\n SIZE\nEnd").encode() == "211-Features:\r\n SIZE\r\n211 End\r\n"
