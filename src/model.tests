// Runs generated commands on the server and on a plain model, and compares every outcome. The model
// is written from SPEC.md and NOTES.md, works on text, and calls none of the server's code.
import net
import random
import tasks
import server/scenarios { write_file }
import ./helpers/client { Client, send_on, sign_in }
import ./helpers/dating { expect_date, start_and_wait }
import ./helpers/disk { deny, remove_folder, set_date, whole_disk }
import ./helpers/layouts { Who, pick, random_files, random_mounts, random_path }
import ./helpers/servers { Mount, start_server, usual_mounts, with_config, with_server }

// Few enough that commands often meet, with some on each side of every attachment.
table Spelling | written: Str {
  file         | "a"
  folder       | "d"
  inner        | "d/a"
  unused       | "b"
  star         | "*"
  in_star      | "*/?"
  up           | ".."
  escape       | "../../../home/bo/a"
  public       | "/pub"
  in_public    | "/pub/a"
  price        | "/pub/prices/a"
  ann_project  | "/project"
  ann_plan     | "/project/./a"
  ann_drop     | "/pub/inbox/a"
  bo_home      | "/home/d/.."
  bo_project   | "/shared/project"
  bo_plan      | "/shared//project/a"
  above_drop   | "/shared/in"
  bo_drop      | "/shared/in/box/a"
}

// The last two are uploads that are cut off.
type Verb =
  | cwd
  | nlst
  | retr
  | stor
  | dele
  | mkd
  | rmd
  | rnfr
  | rnto
  | size
  | appe
  | cut_stor
  | cut_appe

// A whole rename is a step too, since RNFR and RNTO would seldom meet by chance.
type Step = single(Who, Verb, Spelling) | rename(Who, Spelling, Spelling)
type Steps = List<Step> where it.size <= 45

// In the model, every path ends with a slash.
type Model {
  mounts: List<Mount>,
  disk: Map<Text, Text>,  // as `whole_disk` gives it
  current: [Text; 2] = ["/", "/"],
  offered: [Text?; 2] = [none, none],
  offsets: [Int; 2] = [0, 0],
  measured: [(Text, Int)?; 2] = [none, none],  // the unfinished upload's location, and its size
  unfinished: Map<(Who, Text), Text> = Map(),  // the bytes kept, by owner and location
}

fn parent_of(path: Str) -> Text { "{path.trim_suffix("/").cut_last('/').0}/" }

fn name_of(path: Str) -> Str { path.trim_suffix("/").cut_last('/').1 else "" }

fn Model.path(self, who: Who, written: Str) -> Text {
  var path: Text = if written.starts_with("/") { "/" } else { @current[Int(who)] }
  for part in written.split('/') {
    if part == ".." {
      path = parent_of(path)
    } else if part != "" and part != "." {
      path.add("{part}/")
    }
  }

  path
}

fn Model.is_fixed(self, who: Who, path: Str) -> Bool {
  path == "/" or @mounts.any(each => each.who == who.name and each.path.starts_with(path))
}

fn Model.longest_match(self, who: Who, path: Str) -> Mount? {
  @mounts
    .filter(each => each.who == who.name and path.starts_with(each.path))
    .max_by(each => each.path.size)
}

// Where a path leads, if the longest match has one of these kinds of access.
fn Model.location(self, who: Who, path: Str, accesses: [Str]) -> Text? {
  mount = try @longest_match(who, path)
  if accesses.any(access => access == mount.access) {
    "data/{mount.folder}{path[mount.path.size..]}"
  } else {
    none
  }
}

fn Model.seen(self, who: Who, path: Str) -> Text? {
  if @is_fixed(who, path) { return "folder" }
  copy try @disk.get(try @location(who, path, ["read_only", "read_write"]))
}

// The location of a path that may be changed, and is in a folder. A fixed folder can't be written
// to while a file on the disk is in its way.
fn Model.changeable(self, who: Who, path: Str) -> Text? {
  at = try @location(who, path, ["read_write"])
  is_attached = @is_fixed(who, path) or @mounts.any(each => "data/{each.folder}".starts_with(at))
  is_blocked =
    @disk.any((above, contents) => contents != "folder" and parent_of(at).starts_with(above))
  if is_attached or is_blocked or @seen(who, parent_of(path)) != "folder" { none } else { at }
}

// The drop box that a file at this path would be left in.
fn Model.drop_box(self, who: Who, path: Str) -> Text? {
  if @is_fixed(who, path) or @longest_match(who, path)?.path != parent_of(path) { return none }
  @location(who, parent_of(path), ["drop_box"])
}

fn Model.listed(self, who: Who, path: Str) -> List<Text> {
  var every_name = Set.of(@disk.keys().map(at => copy name_of(at)))
  for mount in @mounts {
    every_name.extend(mount.path.split('/').map(name => copy name))
  }

  every_name.keys().filter(name => name != "" and @seen(who, "{path}{name}/") is not none).sorted()
}

// Tries every way to share the name out among the pattern's characters.
fn matches(pattern: [Char], name: [Char]) -> Bool {
  first = pattern.first() else return name.is_empty()
  if first == '*' and matches(pattern[1..], name) { return true }
  next = name.first() else return false
  match first {
    '*' => matches(pattern, name[1..])
    else => (first == '?' or first == next) and matches(pattern[1..], name[1..])
  }
}

// What NLST sends for a pattern, which may follow a folder and a slash.
fn Model.matching(self, who: Who, folder: Str, pattern: Str) -> Text {
  path = @path(who, folder)
  if @seen(who, path) != "folder" { return "refused" }
  @listed(who, path)
    .filter(name => matches(pattern.char_list(), name.char_list()))
    .map(name => "{folder}{name}\r\n")
    .join("")
}

// Also makes the folders above it, since a fixed one may not be on the disk yet.
fn Model.put(edit self, at: Str, contents: Str) {
  for index, byte in parent_of(at).bytes {
    if byte == '/' { @disk[at[..=index]] = "folder" }
  }

  @disk[at] = contents
}

// Where an upload to this path belongs, if a plain STOR would be accepted.
fn Model.upload_place(self, who: Who, path: Str) -> Text? {
  if @drop_box(who, path) is some(box) {
    return if @disk.get(box) == "folder" { "{box}{name_of(path)}/" } else { none }
  }

  if @seen(who, path) == "folder" { none } else { @changeable(who, path) }
}

// Returns whether there was one.
fn Model.discard(edit self, who: Who, at: Text) -> Bool {
  if @measured[Int(who)]?.0 == at { @measured[Int(who)] = none }
  @unfinished.swap_remove((who, at)) is not none
}

fn Model.upload(edit self, who: Who, verb: Verb, path: Str, sent: Str, label: Str) -> Text {
  is_append = verb is :appe | :cut_appe
  measured = if is_append { @measured[Int(who)].take() } else { none }
  var offset = replace(edit @offsets[Int(who)], 0)
  at = @upload_place(who, path) else return "refused"
  if is_append {
    (about, size) = measured else return "code 554"
    if about != at { return "code 554" }
    offset = size
  }

  var earlier = ""
  if is_append or offset > 0 {
    kept = @unfinished.get((who, at)) else return "code 554"
    if @seen(who, path) is not none or offset > kept.size { return "code 554" }
    earlier = kept[..offset]
  } else {
    _ = @discard(who, at)
  }

  if verb is :cut_stor | :cut_appe {
    @put(parent_of(at), "folder")
    @unfinished[(who, at)] = earlier + sent[..max(sent.size - 1, 0)]
    return "code 426"
  }

  _ = @discard(who, at)
  @put(@drop_box(who, path).map(box => "{box}{label}-{name_of(path)}/") else at, earlier + sent)
  "done"
}

fn Model.size(edit self, who: Who, path: Str) -> Text {
  @measured[Int(who)] = none
  if @seen(who, path) is some(seen) {
    return if seen == "folder" { "refused" } else { "{seen.size}" }
  }

  at = @upload_place(who, path) else return "refused"
  size = @unfinished.get((who, at))?.size else return "refused"
  @measured[Int(who)] = (at, size)
  "{size}"
}

fn Model.delete(edit self, who: Who, path: Str, is_file: Bool) -> Text {
  access = if @drop_box(who, path) is none { "read_write" } else { "drop_box" }
  place = if @is_fixed(who, path) { none } else { @location(who, path, [access]) }
  had_upload = place is some(at) and @discard(who, at)
  had_file = is_file and @changeable(who, path) is some(at) and @disk.swap_remove(at) is not none
  if had_upload or had_file { "done" } else { "refused" }
}

// Returns what the client should get: the data that was sent to it, "done" or "refused". `label` is
// what the server put before the name, if it left a file in a drop box.
fn Model.run(edit self, who: Who, verb: Verb, written: Str, contents: Str, label: Str) -> Text {
  offered = @offered[Int(who)].take()
  path = @path(who, written)
  seen = @seen(who, path)
  is_file = seen is not none and seen != "folder"
  last = written.cut_last('/').1 else written
  offset = if verb is :nlst | :retr { replace(edit @offsets[Int(who)], 0) } else { 0 }
  match verb {
    :nlst if last.has('*') or last.has('?') =>
      return @matching(who, written.trim_suffix(last), last)
    :cwd if seen == "folder" => @current[Int(who)] = path
    :nlst if seen == "folder" =>
      return @listed(who, path).map(name => "{written.trim_suffix("/")}/{name}\r\n").join("")
    :nlst if is_file and last is not "" | "." | ".." => return "{written}\r\n"
    :retr if is_file and seen is some(whole) =>
      return whole.slice(offset, whole.size) else "code 554"
    :stor | :appe | :cut_stor | :cut_appe => return @upload(who, verb, path, contents, label)
    :size => return @size(who, path)
    :mkd if seen is none => @put(@changeable(who, path) else return "refused", "folder")
    :dele => return @delete(who, path, is_file)
    :rmd if seen == "folder" and @listed(who, path).is_empty() => {
      _ = @disk.swap_remove(@changeable(who, path) else return "refused")
    }
    :rnfr if seen is not none and @changeable(who, path) is not none => @offered[Int(who)] = path
    :rnto if offered is some(source) and @seen(who, source) is some(moved) => {
      if seen is not none and (seen == "folder" or moved == "folder") { return "refused" }
      from = @changeable(who, source) else return "refused"
      to = @changeable(who, path) else return "refused"
      if to.starts_with(from) { return "refused" }
      _ = @disk.swap_remove(to)
      _ = @discard(who, to)
      @put(parent_of(to), "folder")
      @disk = Map.of(@disk.entry_list(), entry => {
        (entry.key.strip_prefix(from).map(rest => to + rest) else entry.key, entry.value)
      })
    }
    else => return "refused"
  }

  "done"
}

fn run_on_server(client: Client, verb: Verb, written: Str, contents: Str) -> Text {
  line = "{verb.name} {written}"
  code = match verb {
    :nlst => return client.fetch(line) else "refused"
    :retr => {
      port = client.open_port()
      first = client.code(line)
      if first == 150 { return client.collect(port) }
      first
    }
    :size => return client.size(written).map(size => "{size}") else "refused"
    :stor | :appe => client.send(line, contents)
    :cut_stor | :cut_appe => {
      socket = client.open_data()
      first = client.code(line.trim_prefix("cut_"))
      if first != 150 { return outcome_of(first) }
      send_on(socket, contents)
      client.reset(socket)
      426
    }
    else => client.code(line)
  }

  outcome_of(code)
}

fn outcome_of(code: Int) -> Text {
  match code {
    226 | 250 | 257 | 350 => "done"
    503 | 550 => "refused"
    else => "code {code}"
  }
}

// Runs one command on both, and compares the outcomes and then the whole disks.
fn Model.check(edit self, client: Client, who: Who, verb: Verb, written: Str, contents: Str) {
  outcome = run_on_server(client, verb, written, contents)
  var disk = whole_disk()
  drafts = disk.filter((at, _) => parent_of(at) == "data/.uploads/")
  disk.retain((at, _) => not drafts.has(at))

  // A label has a time and a random number, so the model has to be told it.
  added = disk.keys().filter(at => not @disk.has(at)).map(at => copy name_of(at))
  label = added.first_where(name => name.contains("-{who.name}-"))?.cut_last('-').0 else "no label"
  expect outcome == @run(who, verb, written, contents, label)
  expect disk == @disk
  expect drafts.values().sorted() == @unfinished.values().sorted()
}

fn compare(steps: [Step]) {
  with_server(() => {
    for folder in ["home/ann", "home/bo", "prices", "shared/project", "shared/in/box"] {
      for file in ["{folder}/a", "{folder}/d/a"] { write_file("data/{file}", file) }
    }

    var model = Model { mounts: usual_mounts, disk: whole_disk() }
    clients = [sign_in("ann"), sign_in("bo")]
    for index, step in steps {
      commands: List<(Who, Verb, Spelling)> = match step {
        :single(who, verb, path) => [(who, verb, path)]
        :rename(who, from, to) => [(who, :rnfr, from), (who, :rnto, to)]
      }

      for (who, verb, path) in commands {
        model.check(clients[Int(who)], who, verb, path.written, "upload {index}")
      }
    }
  })
}

test "the server agrees with a plain model" (steps: Steps) with scenarios {
  set_time_limit(120s)
  compare(steps)
}

test "the server agrees with the model on every command at every path" with scenarios {
  set_time_limit(120s)
  (who, verb) = (each(Who.all), each(Verb.all))
  compare(Spelling.all.map(path => match verb {
    :rnfr => Step.rename(who, path, :unused)
    :rnto => Step.rename(who, if who is :ann { :ann_plan } else { :bo_plan }, path)
    else => Step.single(who, verb, path)
  }))
}

// Every name of one to three characters, of which at least one is a wildcard.
fn short_patterns() -> List<Text> {
  signs: List<Str> = ["", "a", "é", "*", "?"]
  written =
    signs.flat_map(first => signs.flat_map(second => signs.map(third => "{first}{second}{third}")))
  Set.of(written.filter(name => name.has('*') or name.has('?'))).keys()
}

test "a pattern lists what the model does, when every pattern is also a name" with scenarios {
  set_time_limit(120s)
  with_server(() => {
    ending = each("", "/inner")  // They're all files, or all folders.
    for name in short_patterns() + ["a", "é", "aé", "aaa"] {
      write_file("data/home/ann/{name}{ending}", "")
    }

    var model = Model { mounts: usual_mounts, disk: whole_disk() }
    ann = sign_in("ann")
    (before, after) = each(("", ""), ("/", ""), ("", "/"), ("", "/*"))
    for pattern in short_patterns() {
      written = "{before}{pattern}{after}"
      expect run_on_server(ann, :nlst, written, "") == model.run(:ann, :nlst, written, "", "")
    }
  })
}

// Runs random commands on a random config, and then looks at all that each partner can see. With
// `loses_folders`, attached folders are now and then removed from the disk.
fn compare_on_random_config(seed: u64, loses_folders: Bool = false) {
  var rng = random.new(seed)
  mounts = random_mounts(edit rng)
  files = random_files(edit rng, mounts)
  var commands = List<(Who, Verb, Text)>()
  for _ in 0..220 {
    (who, verb) = (pick(edit rng, Who.all), pick(edit rng, Verb.all))
    commands.push((who, verb, random_path(edit rng, mounts, who)))
    if verb is :rnfr {
      commands.push((who, :rnto, random_path(edit rng, mounts, who)))
    }
  }

  with_config(mounts, () => {
    for file in files { write_file("data/{file}", file) }
    start_server()
    var model = Model { mounts, disk: whole_disk() }
    clients = [sign_in("ann"), sign_in("bo")]
    for index, (who, verb, path) in commands {
      if loses_folders and rng.chance(0.05) { model.lose(pick(edit rng, mounts).folder) }
      model.check(clients[Int(who)], who, verb, path, "upload {index}")
    }

    for who in Who.all { model.check_all_below(clients[Int(who)], who, "/") }
  })
}

fn Model.lose(edit self, folder: Str) {
  if @disk.has("data/{folder}") { remove_folder(folder.trim_suffix("/")) }
  @disk.retain((at, _) => not at.starts_with("data/{folder}"))
}

fn Model.check_all_below(edit self, client: Client, who: Who, folder: Str) {
  @check(client, who, :nlst, folder, "")
  for name in @listed(who, folder) {
    if @seen(who, "{folder}{name}/") == "folder" {
      @check_all_below(client, who, "{folder}{name}/")
    } else {
      @check(client, who, :retr, "{folder}{name}", "")
    }
  }
}

test "the server agrees with the model on forty configs" with scenarios {
  set_time_limit(120s)
  compare_on_random_config(u64(each(0..40)))
}

test "the server agrees with the model while attached folders go missing" with scenarios {
  set_time_limit(120s)
  compare_on_random_config(u64(each(0..20)), loses_folders: true)
}

test "the server agrees with the model on any config" (seed: u64) with scenarios {
  set_time_limit(120s)
  compare_on_random_config(seed)
}

// A folder's date as MDTM spells it, so the newest sorts last. `changed` has the last change of
// each folder on the disk.
fn Model.date(self, who: Who, path: Str, changed: Map<Text, Text>, started: Text) -> Text {
  var dates = @mounts
    .filter(each => each.who == who.name and each.path != path and each.path.starts_with(path))
    .map(each => @date(who, each.path, changed, started))
  if @location(who, path, ["read_only", "read_write"]) is some(at)
      and changed.get(at) is some(own) {
    dates.push(own)
  }

  dates.max() else started
}

fn Model.folders_from(self, who: Who, folder: Str) -> List<Text> {
  inner =
    @listed(who, folder).map(name => "{folder}{name}/").filter(path => @seen(who, path) == "folder")
  inner.flat_map(path => @folders_from(who, path)) + [copy folder]
}

// Some folders are removed, and the rest get dates on both sides of the start, with some ties.
// The scene is given the model, and the `changed` and `started` that its dates need.
fn with_random_dates(seed: u64, scene: fn(Model, Map<Text, Text>, Text)) {
  var rng = random.new(seed)
  mounts = random_mounts(edit rng)
  files = random_files(edit rng, mounts)
  with_config(mounts, () => {
    for file in files { write_file("data/{file}", file) }
    started = start_and_wait()
    for mount in mounts {
      if rng.chance(0.1) and whole_disk().has("data/{mount.folder}") {
        remove_folder(mount.folder.trim_suffix("/"))
      }
    }

    model = Model { mounts, disk: whole_disk() }
    var changed = Map<Text, Text>()
    for at, contents in model.disk {
      if contents == "folder" and at.strip_prefix("data/") is some(folder) and folder != "" {
        year = rng.between(2015, 2030)
        set_date(folder.trim_suffix("/"), "{year}-05-06T07:08:09Z")
        changed[at] = "{year}0506070809"
      }
    }

    scene(model, changed, started)
  })
}

fn compare_dates(seed: u64) {
  with_random_dates(seed, (model, changed, started) => {
    for who in Who.all {
      client = sign_in(who.name)
      for path in model.folders_from(who, "/") {
        written = "/{path.trim_chars("/")}"
        expect_date(client, [written], model.date(who, path, changed, started))

        // Whatever the model says, it's no earlier than an attached folder that it leads to.
        for mount in model.mounts.filter(
          each => each.who == who.name and each.path.starts_with(path)
        ) {
          expect client.ask("MDTM {written}") >= client.ask("MDTM {mount.path}")
        }
      }
    }
  })
}

test "every folder has the model's date on sixty configs" with scenarios {
  set_time_limit(120s)
  compare_dates(u64(each(0..60)))
}

test "every folder has the model's date on any config" (seed: u64) with scenarios {
  set_time_limit(120s)
  compare_dates(seed)
}

// The server is denied one folder on the disk, so it can't read that, or date what's inside.
fn compare_with_denied_folder(seed: u64, denied: Str) {
  with_random_dates(seed, (model, changed, started) => {
    if not changed.has(denied) { return }
    deny(denied.trim_prefix("data/").trim_suffix("/"))
    known = changed.filter((at, _) => at == denied or not at.starts_with(denied))
    for who in Who.all {
      client = sign_in(who.name)
      for path in model.folders_from(who, "/") {
        if model.location(who, path, ["read_only", "read_write"])?.starts_with(denied) == true {
          _ = client.open_port()
          expect client.code("LIST {path}") == 451
          continue
        }

        expect client.fetch("NLST {path}*") == model.matching(who, path, "*")
        for name in model.listed(who, path) {
          inner = "{path}{name}/"
          if model.seen(who, inner) != "folder" { continue }
          expect_date(client, ["{path}{name}"], model.date(who, inner, known, started))
        }
      }
    }
  })
}

test "a folder that the server is denied stops no listing outside it" with scenarios {
  set_time_limit(120s)
  compare_with_denied_folder(u64(each(0..30)), each("data/a/", "data/b/", "data/a/b/"))
}

fn Model.restart(edit self, client: Client, who: Who, offset: Int) {
  expect client.code("REST {offset}") == 350
  @offered[Int(who)] = none
  @offsets[Int(who)] = offset
}

// Mostly uploads that are cut off and continued, at so few places that they often meet.
fn compare_resuming(seed: u64) {
  var rng = random.new(seed)
  paths: List<List<Text>> = [
    ["/project/a", "/project/d", "/project/d/a", "/pub/inbox/a", "/pub/a", "/pub/prices/a"],
    ["/shared/project/a", "/shared/project/d", "/shared/project/d/a", "/shared/in/box/a"],
  ]
  verbs = Verb.all[..] + [Verb.cut_stor, :cut_stor, :cut_stor, :cut_appe, :appe, :dele, :rnfr]
  with_server(() => {
    var model = Model { mounts: usual_mounts, disk: whole_disk() }
    clients = [sign_in("ann"), sign_in("bo")]
    for index in 0..200 {
      (who, verb) = (pick(edit rng, Who.all), pick(edit rng, verbs))
      (client, path) = (clients[Int(who)], pick(edit rng, paths[Int(who)]))
      if verb is :appe | :cut_appe and rng.chance(0.8) { model.check(client, who, :size, path, "") }
      if rng.chance(0.4) { model.restart(client, who, rng.below(6)) }
      model.check(client, who, verb, path, "{index}abcde".first_bytes(rng.below(8)))
      if verb is :rnfr {
        model.check(client, who, :rnto, pick(edit rng, paths[Int(who)]), "")
      }
    }
  })
}

test "the server agrees with the model on twenty runs of resuming" with scenarios {
  set_time_limit(120s)
  compare_resuming(u64(each(0..20)))
}

// Changes in the folder that ann and bo share, which holds just `file`, `other` and the empty
// `folder`.
table Change    | verb: Verb | path: Str    | source: Str {
  make          | :mkd       | "new"        | ""
  make_inside   | :mkd       | "folder/new" | ""
  remove_folder | :rmd       | "folder"     | ""
  remove_file   | :dele      | "file"       | ""
  move_folder   | :rnto      | "new"        | "folder"
  move_file     | :rnto      | "new"        | "file"
  move_inside   | :rnto      | "folder/new" | "file"
  move_onto     | :rnto      | "other"      | "file"
  move_back     | :rnto      | "file"       | "other"
  upload        | :stor      | "new"        | ""
  upload_inside | :stor      | "folder/new" | ""
  replace       | :stor      | "file"       | ""
}

// Does all of a change but its last step, which is the one that takes effect. Returns an upload's
// data connection.
fn Model.begin(edit self, client: Client, who: Who, project: Str, change: Change) -> net.Conn? {
  expect client.code("CWD {project}") == 250 and @run(who, :cwd, project, "", "") == "done"
  if change.verb is :rnto {
    expect client.code("RNFR {change.source}") == 350
    expect @run(who, :rnfr, change.source, "", "") == "done"
  }

  if change.verb is :stor { client.begin("STOR {change.path}", who.name) } else { none }
}

fn finish(client: Client, change: Change, upload: net.Conn?, delay: Duration) -> Text {
  if upload is some(socket) { return outcome_of(client.finish(socket)) }
  _ = tasks.sleep(delay)
  run_on_server(client, change.verb, change.path, "")
}

test "two changes at once end as if one had come after the other" with scenarios {
  set_time_limit(120s)
  with_server(() => {
    for name in ["file", "other"] { write_file("data/shared/project/{name}", "old {name}") }
    (ann, bo) = (sign_in("ann"), sign_in("bo"))
    expect ann.code("MKD project/folder") == 257
    var model = Model { mounts: usual_mounts, disk: whole_disk() }
    first = each(Change.all)
    changes = [first, each(Change.all[Int(first)..])]  // The partners have the same rights here.
    hers = model.begin(ann, :ann, "/project", changes[0])
    his = model.begin(bo, :bo, "/shared/project", changes[1])

    // The server waits this long after an upload's end, in case its client hangs up.
    delay = if changes.any(change => change.verb is :stor) { 20ms } else { 0s }
    (anns, bos) = simulate(only: [], () => {
      tasks.all(
        () => finish(ann, changes[0], hers, delay),
        () => finish(bo, changes[1], his, delay),
      )
    })

    orders: List<List<Who>> = [[:ann, :bo], [:bo, :ann]]
    allowed = orders.map(order => {
      var after = copy model
      var outcomes: List<Text> = ["", ""]
      for who in order {
        change = changes[Int(who)]
        outcomes[Int(who)] = after.run(who, change.verb, change.path, who.name, "")
      }

      (outcomes, after.disk)
    })

    expect allowed.has(([anns, bos], whole_disk()))
  })
}
