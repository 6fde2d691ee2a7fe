// A plain model of the server, in the order of NOTES.md. It's written from the documents, works on
// text, and calls none of the server's code. In it, every path ends with a slash. The other files
// here compare the server with it.
import ../helpers/layouts { Who }
import ../helpers/servers { Mount }

// The last two are uploads that are cut off.
pub type Verb =
  | cwd
  | nlst
  | retr
  | stor
  | dele
  | mkd
  | rmd
  | rnfr
  | rnto
  | size
  | appe
  | cut_stor
  | cut_appe

pub data Model {
  mounts: List<Mount>,
  disk: Map<Text, Text>,  // as `whole_disk` gives it
  current: [Text; 2] = ["/", "/"],
  offered: [Text?; 2] = [none, none],
  offsets: [Int; 2] = [0, 0],
  measured: [(Text, Int)?; 2] = [none, none],  // the unfinished upload's location, and its size
  unfinished: Map<(Who, Text), Text> = Map(),  // the bytes kept, by owner and location
}

// Returns what the client should get: the data that was sent to it, "done" or "refused". `label` is
// what the server put before the name, if it left a file in a drop box.
pub fn Model.run(edit self, who: Who, verb: Verb, written: Str, contents: Str, label: Str) -> Text {
  offered = @offered[Int(who)].take()
  path = @path(who, written)
  seen = @seen(who, path)
  is_file = seen is not none and seen != "folder"
  last = written.cut_last('/').1 else written
  offset = if verb is :nlst | :retr { replace(edit @offsets[Int(who)], 0) } else { 0 }
  match verb {
    :nlst if last.has('*') or last.has('?') =>
      return @matching(who, written.trim_suffix(last), last)
    :cwd if seen == "folder" => @current[Int(who)] = path
    :nlst if seen == "folder" =>
      return @listed(who, path).map(name => "{written.trim_suffix("/")}/{name}\r\n").join("")
    :nlst if is_file and last is not "" | "." | ".." => return "{written}\r\n"
    :retr if is_file and seen is some(whole) =>
      return whole.slice(offset, whole.size) else "code 554"
    :stor | :appe | :cut_stor | :cut_appe => return @upload(who, verb, path, contents, label)
    :size => return @size(who, path)
    :mkd if seen is none => @put(@changeable(who, path) else return "refused", "folder")
    :dele => return @delete(who, path, is_file)
    :rmd if seen == "folder" and @listed(who, path).is_empty() => {
      _ = @disk.swap_remove(@changeable(who, path) else return "refused")
    }
    :rnfr if seen is not none and @changeable(who, path) is not none => @offered[Int(who)] = path
    :rnto if offered is some(source) => return @rename(who, source, path)
    else => return "refused"
  }

  "done"
}

// --- Paths and folders ---

pub fn parent_of(path: Str) -> Text { "{path.trim_suffix("/").cut_last('/').0}/" }

pub fn name_of(path: Str) -> Str { path.trim_suffix("/").cut_last('/').1 else "" }

fn Model.path(self, who: Who, written: Str) -> Text {
  var path: Text = if written.starts_with("/") { "/" } else { @current[Int(who)] }
  for part in written.split('/') {
    if part == ".." {
      path = parent_of(path)
    } else if part != "" and part != "." {
      path.add("{part}/")
    }
  }

  path
}

fn Model.is_fixed(self, who: Who, path: Str) -> Bool {
  path == "/" or @mounts.any(each => each.who == who.name and each.path.starts_with(path))
}

fn Model.longest_match(self, who: Who, path: Str) -> Mount? {
  @mounts
    .filter(each => each.who == who.name and path.starts_with(each.path))
    .max_by(each => each.path.size)
}

// Where a path leads, if the longest match has one of these kinds of access.
pub fn Model.location(self, who: Who, path: Str, accesses: [Str]) -> Text? {
  mount = try @longest_match(who, path)
  if accesses.any(access => access == mount.access) {
    "data/{mount.folder}{path[mount.path.size..]}"
  } else {
    none
  }
}

pub fn Model.seen(self, who: Who, path: Str) -> Text? {
  if @is_fixed(who, path) { return "folder" }
  copy try @disk.get(try @location(who, path, ["read_only", "read_write"]))
}

// The location of a path that may be changed, and is in a folder. A fixed folder can't be written
// to while a file on the disk is in its way.
fn Model.changeable(self, who: Who, path: Str) -> Text? {
  at = try @location(who, path, ["read_write"])
  is_attached = @is_fixed(who, path) or @mounts.any(each => "data/{each.folder}".starts_with(at))
  is_blocked =
    @disk.any((above, contents) => contents != "folder" and parent_of(at).starts_with(above))
  if is_attached or is_blocked or @seen(who, parent_of(path)) != "folder" { none } else { at }
}

// Also makes the folders above it, since a fixed one may not be on the disk yet.
fn Model.put(edit self, at: Str, contents: Str) {
  for index, byte in parent_of(at).bytes {
    if byte == '/' { @disk[at[..=index]] = "folder" }
  }

  @disk[at] = contents
}

// Another program removes a folder from the disk.
pub fn Model.lose(edit self, folder: Str) {
  @disk.retain((at, _) => not at.starts_with("data/{folder}"))
}

// --- Listings and dates ---

pub fn Model.listed(self, who: Who, path: Str) -> List<Text> {
  var every_name = Set.of(@disk.keys().map(at => copy name_of(at)))
  for mount in @mounts {
    every_name.extend(mount.path.split('/').map(name => copy name))
  }

  every_name.keys().filter(name => name != "" and @seen(who, "{path}{name}/") is not none).sorted()
}

pub fn Model.folders_from(self, who: Who, folder: Str) -> List<Text> {
  inner =
    @listed(who, folder).map(name => "{folder}{name}/").filter(path => @seen(who, path) == "folder")
  inner.flat_map(path => @folders_from(who, path)) + [copy folder]
}

// What NLST sends for a pattern, which may follow a folder and a slash.
pub fn Model.matching(self, who: Who, folder: Str, pattern: Str) -> Text {
  path = @path(who, folder)
  if @seen(who, path) != "folder" { return "refused" }
  @listed(who, path)
    .filter(name => matches(pattern.char_list(), name.char_list()))
    .map(name => "{folder}{name}\r\n")
    .join("")
}

// Tries every way to share the name out among the pattern's characters.
fn matches(pattern: [Char], name: [Char]) -> Bool {
  first = pattern.first() else return name.is_empty()
  if first == '*' and matches(pattern[1..], name) { return true }
  next = name.first() else return false
  match first {
    '*' => matches(pattern, name[1..])
    else => (first == '?' or first == next) and matches(pattern[1..], name[1..])
  }
}

// A folder's date as MDTM spells it, so the newest sorts last. `changed` has the last change of
// each folder on the disk.
pub fn Model.date(self, who: Who, path: Str, changed: Map<Text, Text>, started: Text) -> Text {
  var dates = @mounts
    .filter(each => each.who == who.name and each.path != path and each.path.starts_with(path))
    .map(each => @date(who, each.path, changed, started))
  if @location(who, path, ["read_only", "read_write"]) is some(at)
      and changed.get(at) is some(own) {
    dates.push(own)
  }

  dates.max() else started
}

// --- Transfers ---

pub fn Model.restart(edit self, who: Who, offset: Int) {
  @offered[Int(who)] = none
  @offsets[Int(who)] = offset
}

// Where an upload to this path belongs, if a plain STOR would be accepted.
fn Model.upload_place(self, who: Who, path: Str) -> Text? {
  if @drop_box(who, path) is some(box) {
    return if @disk.get(box) == "folder" { "{box}{name_of(path)}/" } else { none }
  }

  if @seen(who, path) == "folder" { none } else { @changeable(who, path) }
}

fn Model.upload(edit self, who: Who, verb: Verb, path: Str, sent: Str, label: Str) -> Text {
  is_append = verb is :appe | :cut_appe
  measured = if is_append { @measured[Int(who)].take() } else { none }
  var offset = replace(edit @offsets[Int(who)], 0)
  at = @upload_place(who, path) else return "refused"
  if is_append {
    (about, size) = measured else return "code 554"
    if about != at { return "code 554" }
    offset = size
  }

  var earlier = ""
  if is_append or offset > 0 {
    kept = @unfinished.get((who, at)) else return "code 554"
    if @seen(who, path) is not none or offset > kept.size { return "code 554" }
    earlier = kept[..offset]
  } else {
    _ = @discard(who, at)
  }

  if verb is :cut_stor | :cut_appe {
    @put(parent_of(at), "folder")
    @unfinished[(who, at)] = earlier + sent[..max(sent.size - 1, 0)]
    return "code 426"
  }

  _ = @discard(who, at)
  @put(@drop_box(who, path).map(box => "{box}{label}-{name_of(path)}/") else at, earlier + sent)
  "done"
}

// --- Renames ---

fn Model.rename(edit self, who: Who, source: Str, path: Str) -> Text {
  moved = @seen(who, source) else return "refused"
  seen = @seen(who, path)
  if seen is not none and (seen == "folder" or moved == "folder") { return "refused" }
  from = @changeable(who, source) else return "refused"
  to = @changeable(who, path) else return "refused"
  if to.starts_with(from) { return "refused" }
  _ = @disk.swap_remove(to)
  _ = @discard(who, to)
  @put(parent_of(to), "folder")
  @disk = Map.of(@disk.entry_list(), entry => {
    (entry.key.strip_prefix(from).map(rest => to + rest) else entry.key, entry.value)
  })

  "done"
}

// --- Drop boxes ---

// The drop box that a file at this path would be left in.
fn Model.drop_box(self, who: Who, path: Str) -> Text? {
  if @is_fixed(who, path) or @longest_match(who, path)?.path != parent_of(path) { return none }
  @location(who, parent_of(path), ["drop_box"])
}

// --- Unfinished uploads ---

fn Model.size(edit self, who: Who, path: Str) -> Text {
  @measured[Int(who)] = none
  if @seen(who, path) is some(seen) {
    return if seen == "folder" { "refused" } else { "{seen.size}" }
  }

  at = @upload_place(who, path) else return "refused"
  size = @unfinished.get((who, at))?.size else return "refused"
  @measured[Int(who)] = (at, size)
  "{size}"
}

fn Model.delete(edit self, who: Who, path: Str, is_file: Bool) -> Text {
  access = if @drop_box(who, path) is none { "read_write" } else { "drop_box" }
  place = if @is_fixed(who, path) { none } else { @location(who, path, [access]) }
  had_upload = place is some(at) and @discard(who, at)
  had_file = is_file and @changeable(who, path) is some(at) and @disk.swap_remove(at) is not none
  if had_upload or had_file { "done" } else { "refused" }
}

// Returns whether there was one.
fn Model.discard(edit self, who: Who, at: Text) -> Bool {
  if @measured[Int(who)]?.0 == at { @measured[Int(who)] = none }
  @unfinished.swap_remove((who, at)) is not none
}
