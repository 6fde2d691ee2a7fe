// Names and paths. A path is a list of names from a root, so it has just one spelling, and no way
// to say "the folder above".
import ./replies { Refusal }

pub const max_name_bytes = 255
const max_path_bytes = 4096

pub type Name = Text where is_name(it)

// A backslash would be a separator for a Windows client that downloads the file. The characters
// from U+10FE00 on stand for raw bytes in file calls, so they'd be a second spelling of a name.
fn is_name(text: Str) -> Bool {
  1 <= text.size <= max_name_bytes
    and text != "."
    and text != ".."
    and text.bytes.all(byte => byte >= ' ' and byte != 0x7f and byte != '/' and byte != '\\')
    and text.chars.all(char => Int(char) < 0x10_fe00)
}

// **No way up.** Following a name from a folder can only lead to something in that folder.
pub proof fn names_lead_down(name: Name) {
  claim name != "" and name != "." and name != ".."
  claim not name.bytes.has('/') and not name.bytes.has(0)
}

// Where these steps lead from `start`, taken one at a time.
spec fn destination(start: [[u8]], steps: [[u8]]) -> [[u8]] {
  step = steps.last() else return start
  before = destination(start, steps[..steps.size - 1])
  if step == "" or step == "." { return before }
  if step == ".." { before[..max(before.size - 1, 0)] } else { before + [step] }
}

spec fn as_bytes(path: [Name]) -> [[u8]] { path.map(name => name.bytes) }

// Returns the path that `written` means in the folder `current`. As on Unix, the folder above the
// root is the root.
pub fn resolve(current: [Name], written: Str) -> List<Name> fails Refusal {
  claim if succeeds {
    as_bytes(result) == destination(
      if written.starts_with("/") { [] } else { as_bytes(current) },
      written.parts('/'),
    )
  }

  var path: List<Name> = if written.starts_with("/") { [] } else { copy current }
  spec start = as_bytes(path)
  spec steps = written.parts('/')
  for part in written.split('/') {
    spec done = steps.size - _rest.remaining().size

    invariant 0 <= done <= steps.size and _rest.remaining() == steps[done..]

    // The path is where the steps so far lead.
    invariant as_bytes(path) == destination(start, steps[..done])

    match part {
      "" | "." => {}
      ".." => _ = path.pop()
      else => path.push(Name.of(part) else fail :bad_name)
    }
  }

  if absolute(path).size > max_path_bytes { fail :bad_name }
  path
}

// Whether the disk, which cuts `text` at each slash, would follow exactly the names in `path`.
pub spec fn spells(text: [u8], path: [Name]) -> Bool {
  if path.is_empty() { text.is_empty() } else { text.parts('/') == as_bytes(path) }
}

// Spells a path as "a/b".
pub fn relative(path: [Name]) -> Text {
  claim spells(result, path)

  path.map(name => "{name}").join("/")
}

// Spells a path as "/a/b".
pub fn absolute(path: [Name]) -> Text {
  claim result.starts_with("/") and spells(result.bytes[1..], path)

  "/{relative(path)}"
}
