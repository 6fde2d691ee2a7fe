// Turns a line from the client into a command.
import ./replies { Refusal, Reply }

pub type Command =
  | user(name: Text)
  | password(Text)
  | quit
  | answered(Reply)  // a command that changes nothing, and has the same reply in every session
  | refused(Refusal)
  | refused_transfer(Refusal)  // It still uses up the passive port and the offset.
  | refused_append(Refusal)    // It uses up those, and the last SIZE.
  | refused_size(Refusal)      // It's still the last SIZE.
  | request(Request)
  | rename_from(Text)
  | rename_to(Text)

// A command that's only for a partner who has signed in. Paths are as the client wrote them.
pub type Request =
  | show_folder
  | change_folder(Text)
  | size(Text)
  | modified(Text)
  | passive
  | extended_passive
  | only_extended_passive
  | list(ListStyle, Text)
  | restart(offset: Int)
  | download(Text)
  | upload(Text)
  | append(Text)
  | abort
  | make_folder(Text)
  | remove_folder(Text)
  | remove_file(Text)

pub type ListStyle = details | names

const features = "Features:\n EPSV\n MDTM\n PASV\n REST STREAM\n SIZE\n UTF8\nEnd"
const max_offset_digits = 18

// The argument is all that follows the first space, since a file's name may have spaces anywhere.
pub fn parse(line: [u8]) -> Command {
  text = without_signals(line).utf8() else return refuse(line, :not_text)
  (verb, rest) = text.cut(' ')
  argument = rest else ""
  match verb.upper_ascii() {
    "USER" => :user(argument)
    "PASS" => :password(argument)
    "QUIT" => :quit
    "PWD" | "XPWD" => :request(:show_folder)
    "CWD" | "XCWD" => needing(argument, :change_folder(argument))
    "CDUP" | "XCUP" => :request(:change_folder(".."))
    "SIZE" => if argument.is_empty() {
      refuse(line, :bad_argument)
    } else {
      :request(:size(argument))
    }
    "MDTM" => needing(argument, :modified(argument))
    "PASV" => :request(:passive)
    "EPSV" => match argument.upper_ascii() {
      "" | "1" | "2" => :request(:extended_passive)
      "ALL" => :request(:only_extended_passive)
      else => :refused(:bad_argument)
    }
    "LIST" => :request(:list(:details, without_flags(argument)))
    "NLST" => :request(:list(:names, without_flags(argument)))
    "REST" => match argument.parse_digits(10) {
      some(offset) if argument.size <= max_offset_digits => :request(:restart(offset))
      else => :refused(:bad_argument)
    }
    "RETR" | "STOR" | "APPE" if argument.is_empty() => refuse(line, :bad_argument)
    "RETR" => :request(:download(argument))
    "STOR" => :request(:upload(argument))
    "APPE" => :request(:append(argument))
    "ABOR" => :request(:abort)
    "MKD" | "XMKD" => needing(argument, :make_folder(argument))
    "RMD" | "XRMD" => needing(argument, :remove_folder(argument))
    "DELE" => needing(argument, :remove_file(argument))
    "RNFR" => if argument.is_empty() { :refused(:bad_argument) } else { :rename_from(argument) }
    "RNTO" => if argument.is_empty() { :refused(:bad_argument) } else { :rename_to(argument) }
    "NOOP" => :answered(Reply(200, "OK."))
    "SYST" => :answered(Reply(215, "UNIX Type: L8"))
    "FEAT" => :answered(Reply(211, features))
    "ALLO" => :answered(Reply(202, "No space has to be set aside."))
    "TYPE" => setting(argument, ["I", "L 8", "A", "A N"])
    "MODE" => setting(argument, ["S"])
    "STRU" => setting(argument, ["F"])
    "OPTS" => setting(argument, ["UTF8 ON"])
    "PORT" | "EPRT" => :refused(:passive_only)
    "AUTH" | "MLSD" | "MLST" | "SITE" | "STAT" | "STOU" => :refused(:unsupported)
    else => :refused(:unknown_command)
  }
}

// Refuses a line that can't be parsed. Only its start is needed.
pub fn refuse(line: [u8], refusal: Refusal) -> Command {
  match without_signals(line).cut(' ').0.utf8()?.upper_ascii() {
    some("LIST" | "NLST" | "RETR" | "STOR") => :refused_transfer(refusal)
    some("APPE") => :refused_append(refusal)
    some("SIZE") => :refused_size(refusal)
    else => :refused(refusal)
  }
}

// Clients put Telnet's interrupt signals, which are bytes from 0xf0 up, before ABOR.
fn without_signals(line: [u8]) -> [u8] {
  line[(line.find_where(byte => byte < 0xf0) else line.size)..]
}

fn needing(argument: Str, take request: Request) -> Command {
  if argument.is_empty() { :refused(:bad_argument) } else { :request(request) }
}

// Many clients pass flags for `ls`, as in "LIST -la reports".
fn without_flags(argument: Str) -> Str {
  var rest = argument
  while is_flags(rest.cut(' ').0) { rest = rest.cut(' ').1 else "" }
  rest
}

// Any other word that begins with a dash is a name or a pattern, such as -old.csv or -old*.
fn is_flags(word: Str) -> Bool {
  letters = word.strip_prefix("-") else return false
  not letters.is_empty() and letters.bytes.all(byte => byte.is_letter() or byte.is_digit())
}

// The server only has one way to send files, so each accepted value means the same.
fn setting(value: Str, accepted: [Str]) -> Command {
  if value.is_empty() { return :refused(:bad_argument) }
  if not accepted.any(each => value.equals_no_case_ascii(each)) {
    return :refused(:unsupported_value)
  }

  :answered(Reply(200, "OK."))
}

expect parse("quit") == :quit
expect parse("type i") is :answered(Reply { code: 200, .. })
expect parse(concat([[0xff, 0xf4, 0xf2], "ABOR"])) == :request(:abort)
expect parse("TYPE E") == :refused(:unsupported_value)
expect parse("TYPE") == :refused(:bad_argument)
expect parse("") == :refused(:unknown_command)
expect parse(['N', 0xff]) == :refused(:not_text)
expect ["MODE S", "STRU F", "OPTS utf8 on"].all(line => parse(line) == :answered(Reply(200, "OK.")))
expect ["MLSD", "STOU a"].all(line => parse(line) == :refused(:unsupported))
expect parse("EPSV 3") == :refused(:bad_argument)
expect parse("rest 007") == :request(:restart(7))
expect parse("REST 999999999999999999") == :request(:restart(999_999_999_999_999_999))

expect ["", " -1", " +1", " 1x", " 1 ", "  1", " 1_0", " 0000000000000000001"].all(
  argument => parse("REST{argument}") == :refused(:bad_argument)
)
