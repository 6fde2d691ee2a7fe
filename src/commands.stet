// Turns a line from the client into a command.
import ./replies { Refusal, Reply }

pub type Command =
  | user(name: Text)
  | password(Text)
  | quit
  | answered(Reply)  // a command that changes nothing, and has the same reply in every session
  | refused(Refusal, Uses)
  | request(Request)
  | rename_from(Text)
  | rename_to(Text)

// A command that's only for a partner who has signed in. Paths are as the client wrote them.
pub type Request =
  | show_folder
  | change_folder(Text)
  | size(Text)
  | modified(Text)
  | passive
  | extended_passive
  | only_extended_passive
  | list(ListStyle, Text)
  | restart(offset: Int)
  | download(Text)
  | upload(Text)
  | append(Text)
  | abort
  | make_folder(Text)
  | remove_folder(Text)
  | remove_file(Text)

pub type ListStyle = details | names

// What a command uses up of what earlier ones have set, whether or not it's carried out.
pub table Uses | port_and_offset: Bool | last_size: Bool {
  nothing      | false                 | false
  transfer     | true                  | false
  size         | false                 | true
  both         | true                  | true
}

pub fn Request.uses(self) -> Uses {
  match self {
    :list(_, _) | :download(_) | :upload(_) => :transfer
    :size(_) => :size
    :append(_) => :both
    else => :nothing
  }
}

fn Command.uses(self) -> Uses {
  match self {
    :request(request) => request.uses()
    :refused(_, uses) => uses
    else => :nothing
  }
}

const features = "Features:\n EPSV\n MDTM\n PASV\n REST STREAM\n SIZE\n UTF8\nEnd"
const max_offset_digits = 18

// The argument is all that follows the first space, since a file's name may have spaces anywhere.
pub fn parse(line: [u8]) -> Command {
  text = without_signals(line).utf8() else return refuse(line, :not_text)
  (verb, rest) = text.cut(' ')
  command_for(verb, rest else "")
}

// Refuses a line that can't be parsed. Only its start is needed, since it uses up whatever any
// other command with its verb does.
pub fn refuse(line: [u8], refusal: Refusal) -> Command {
  verb = without_signals(line).cut(' ').0.utf8() else return :refused(refusal, :nothing)
  :refused(refusal, command_for(verb, "").uses())
}

fn command_for(verb: Str, argument: Str) -> Command {
  match verb.upper_ascii() {
    "USER" => :user(argument)
    "PASS" => :password(argument)
    "QUIT" => :quit
    "PWD" | "XPWD" => :request(:show_folder)
    "CWD" | "XCWD" => needing(argument, :request(:change_folder(argument)))
    "CDUP" | "XCUP" => :request(:change_folder(".."))
    "SIZE" => needing(argument, :request(:size(argument)))
    "MDTM" => needing(argument, :request(:modified(argument)))
    "PASV" => :request(:passive)
    "EPSV" => match argument.upper_ascii() {
      "" | "1" | "2" => :request(:extended_passive)
      "ALL" => :request(:only_extended_passive)
      else => :refused(:bad_argument, :nothing)
    }
    "LIST" => :request(:list(:details, without_flags(argument)))
    "NLST" => :request(:list(:names, without_flags(argument)))
    "REST" => match argument.parse_digits(10) {
      some(offset) if argument.size <= max_offset_digits => :request(:restart(offset))
      else => :refused(:bad_argument, :nothing)
    }
    "RETR" => needing(argument, :request(:download(argument)))
    "STOR" => needing(argument, :request(:upload(argument)))
    "APPE" => needing(argument, :request(:append(argument)))
    "ABOR" => :request(:abort)
    "MKD" | "XMKD" => needing(argument, :request(:make_folder(argument)))
    "RMD" | "XRMD" => needing(argument, :request(:remove_folder(argument)))
    "DELE" => needing(argument, :request(:remove_file(argument)))
    "RNFR" => needing(argument, :rename_from(argument))
    "RNTO" => needing(argument, :rename_to(argument))
    "NOOP" => :answered(Reply(200, "OK."))
    "SYST" => :answered(Reply(215, "UNIX Type: L8"))
    "FEAT" => :answered(Reply(211, features))
    "ALLO" => :answered(Reply(202, "No space has to be set aside."))
    "TYPE" => needing(argument, setting(argument, ["I", "L 8", "A", "A N"]))
    "MODE" => needing(argument, setting(argument, ["S"]))
    "STRU" => needing(argument, setting(argument, ["F"]))
    "OPTS" => needing(argument, setting(argument, ["UTF8 ON"]))
    "PORT" | "EPRT" => :refused(:passive_only, :nothing)
    "AUTH" | "MLSD" | "MLST" | "SITE" | "STAT" | "STOU" => :refused(:unsupported, :nothing)
    else => :refused(:unknown_command, :nothing)
  }
}

// Clients put Telnet's interrupt signals, which are bytes from 0xf0 up, before ABOR.
fn without_signals(line: [u8]) -> [u8] {
  line[(line.find_where(byte => byte < 0xf0) else line.size)..]
}

fn needing(argument: Str, take command: Command) -> Command {
  if argument.is_empty() { :refused(:bad_argument, command.uses()) } else { command }
}

// Many clients pass flags for `ls`, as in "LIST -la reports".
fn without_flags(argument: Str) -> Str {
  var rest = argument
  while is_flags(rest.cut(' ').0) { rest = rest.cut(' ').1 else "" }
  rest
}

// Any other word that begins with a dash is a name or a pattern, such as -old.csv or -old*.
fn is_flags(word: Str) -> Bool {
  letters = word.strip_prefix("-") else return false
  not letters.is_empty() and letters.bytes.all(byte => byte.is_letter() or byte.is_digit())
}

// The server only has one way to send files, so each accepted value means the same.
fn setting(value: Str, accepted: [Str]) -> Command {
  if not accepted.any(each => value.equals_no_case_ascii(each)) {
    return :refused(:unsupported_value, :nothing)
  }

  :answered(Reply(200, "OK."))
}

expect parse("quit") == :quit
expect parse("type i") is :answered(Reply { code: 200, .. })
expect parse(concat([[0xff, 0xf4, 0xf2], "ABOR"])) == :request(:abort)
expect parse("TYPE E") == :refused(:unsupported_value, :nothing)
expect parse("TYPE") == :refused(:bad_argument, :nothing)
expect parse("") == :refused(:unknown_command, :nothing)
expect parse(['N', 0xff]) == :refused(:not_text, :nothing)
expect ["MODE S", "STRU F", "OPTS utf8 on"].all(line => parse(line) == :answered(Reply(200, "OK.")))
expect ["MLSD", "STOU a"].all(line => parse(line) == :refused(:unsupported, :nothing))
expect parse("APPE") == :refused(:bad_argument, :both)
expect parse(concat(["list ", [0xff]])) == :refused(:not_text, :transfer)
expect parse("EPSV 3") == :refused(:bad_argument, :nothing)
expect parse("rest 007") == :request(:restart(7))
expect parse("REST 999999999999999999") == :request(:restart(999_999_999_999_999_999))

expect ["", " -1", " +1", " 1x", " 1 ", "  1", " 1_0", " 0000000000000000001"].all(
  argument => parse("REST{argument}") == :refused(:bad_argument, :nothing)
)
