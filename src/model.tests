// Runs generated commands on the server and on a plain model, and compares every outcome. The model
// is written from SPEC.md and NOTES.md, works on text, and calls none of the server's code.
import server/scenarios { read_file, write_file }
import ./client { Client, sign_in, with_server }

type Who = ann | bo

// Few enough that commands often meet, with some on each side of every attachment.
table Spelling | written: Str {
  file         | "a"
  folder       | "d"
  inner        | "d/a"
  unused       | "b"
  up           | ".."
  escape       | "../../../home/bo/a"
  public       | "/pub"
  in_public    | "/pub/a"
  price        | "/pub/prices/a"
  ann_project  | "/project"
  ann_plan     | "/project/./a"
  ann_drop     | "/pub/inbox/a"
  bo_home      | "/home/d/.."
  bo_project   | "/shared/project"
  bo_plan      | "/shared//project/a"
  above_drop   | "/shared/in"
  bo_drop      | "/shared/in/box/a"
}

type Verb = cwd | nlst | retr | stor | dele | mkd | rmd | rnfr | rnto

// A whole rename is a step too, since RNFR and RNTO would seldom meet by chance.
type Step = single(Who, Verb, Spelling) | rename(Who, Spelling, Spelling)
type Steps = List<Step> where it.size <= 30

data Mount { who: Who, path: Text, folder: Text, access: Text }

// The same as the config in client.tests. In the model, every path ends with a slash.
const mounts: List<Mount> = [
  Mount { who: :ann, path: "/", folder: "home/ann/", access: "write" },
  Mount { who: :ann, path: "/pub/prices/", folder: "prices/", access: "read" },
  Mount { who: :ann, path: "/pub/inbox/", folder: "shared/in/box/", access: "drop" },
  Mount { who: :ann, path: "/project/", folder: "shared/project/", access: "write" },
  Mount { who: :bo, path: "/home/", folder: "home/bo/", access: "write" },
  Mount { who: :bo, path: "/pub/prices/", folder: "prices/", access: "read" },
  Mount { who: :bo, path: "/shared/in/box/", folder: "shared/in/box/", access: "drop" },
  Mount { who: :bo, path: "/shared/", folder: "shared/", access: "write" },
]

type Model {
  disk: Map<Text, Text> = Map(),  // each file's contents, or "folder"
  current: [Text; 2] = ["/", "/"],
  offered: [Text?; 2] = [none, none],
}

fn parent_of(path: Str) -> Text { "{path.trim_suffix("/").cut_last('/').0}/" }

fn Model.path(self, who: Who, written: Str) -> Text {
  var path: Text = if written.starts_with("/") { "/" } else { @current[Int(who)] }
  for part in written.split('/') {
    if part == ".." {
      path = parent_of(path)
    } else if part != "" and part != "." {
      path.add("{part}/")
    }
  }

  path
}

fn is_fixed(who: Who, path: Str) -> Bool {
  mounts.any(each => each.who == who and each.path.starts_with(path))
}

// Where a path leads, if the longest match has one of these kinds of access.
fn location(who: Who, path: Str, accesses: [Str]) -> Text? {
  mount = try mounts
    .filter(each => each.who == who and path.starts_with(each.path))
    .max_by(each => each.path.size)
  if accesses.any(access => access == mount.access) {
    mount.folder + path[mount.path.size..]
  } else {
    none
  }
}

fn Model.seen(self, who: Who, path: Str) -> Text? {
  if is_fixed(who, path) { return "folder" }
  copy try @disk.get(try location(who, path, ["read", "write"]))
}

// The location of a path that may be changed, and is in a folder.
fn Model.changeable(self, who: Who, path: Str) -> Text? {
  at = try location(who, path, ["write"])
  is_attached = is_fixed(who, path) or mounts.any(each => each.folder.starts_with(at))
  if is_attached or @seen(who, parent_of(path)) != "folder" { none } else { at }
}

fn Model.listed(self, who: Who, path: Str) -> List<Text> {
  every_name: List<Text> = [
    "a", "b", "box", "d", "home", "in", "inbox", "prices", "project", "pub", "shared",
  ]
  every_name.filter(name => @seen(who, "{path}{name}/") is not none)
}

// Returns what the client should get: the data that was sent to it, "done" or "refused".
fn Model.run(edit self, who: Who, verb: Verb, written: Str, contents: Str) -> Text {
  offered = @offered[Int(who)].take()
  path = @path(who, written)
  seen = @seen(who, path)
  is_file = seen is not none and seen != "folder"
  match verb {
    :cwd if seen == "folder" => @current[Int(who)] = path
    :nlst if seen == "folder" =>
      return @listed(who, path).map(name => "{written}/{name}\r\n").join("")
    :nlst if is_file and not written.ends_with("..") => return "{written}\r\n"
    :retr if is_file => return seen else panic("it's a file")
    :stor if location(who, path, ["drop"]) is some(at) and parent_of(at) == "shared/in/box/" => {}
    :stor if seen != "folder" => @disk[@changeable(who, path) else return "refused"] = contents
    :mkd if seen is none => @disk[@changeable(who, path) else return "refused"] = "folder"
    :dele if is_file => _ = @disk.swap_remove(@changeable(who, path) else return "refused")
    :rmd if seen == "folder" and @listed(who, path).is_empty() => {
      _ = @disk.swap_remove(@changeable(who, path) else return "refused")
    }
    :rnfr if seen is not none and @changeable(who, path) is not none => @offered[Int(who)] = path
    :rnto if seen is none and offered is some(source) and @seen(who, source) is not none => {
      from = @changeable(who, source) else return "refused"
      to = @changeable(who, path) else return "refused"
      if to.starts_with(from) { return "refused" }
      @disk = Map.of(@disk.entry_list(), entry => {
        (entry.key.strip_prefix(from).map(rest => to + rest) else entry.key, entry.value)
      })
    }
    else => return "refused"
  }

  "done"
}

fn run_on_server(client: Client, verb: Verb, written: Str, contents: Str) -> Text {
  line = "{verb.name} {written}"
  code = match verb {
    :nlst | :retr => return client.fetch(line) else "refused"
    :stor => client.upload(written, contents) else panic("the server went away")
    else => client.code(line)
  }

  match code {
    226 | 250 | 257 | 350 => "done"
    503 | 550 => "refused"
    else => "code {code}"
  }
}

fn compare(steps: [Step]) {
  with_server(() => {
    var model = Model {}
    for folder in ["home/ann", "home/bo", "prices", "shared/project", "shared/in/box"] {
      for file in ["{folder}/a", "{folder}/d/a"] {
        write_file("data/{file}", file)
        model.disk["{file}/"] = file
      }

      model.disk["{folder}/d/"] = "folder"
    }

    model.disk["shared/project/"] = "folder"
    clients = [sign_in("ann"), sign_in("bo")]
    for index, step in steps {
      commands: List<(Who, Verb, Spelling)> = match step {
        :single(who, verb, path) => [(who, verb, path)]
        :rename(who, from, to) => [(who, :rnfr, from), (who, :rnto, to)]
      }

      for (who, verb, path) in commands {
        expect run_on_server(clients[Int(who)], verb, path.written, "upload {index}")
          == model.run(who, verb, path.written, "upload {index}")
      }
    }

    for at, contents in model.disk {
      if contents != "folder" { expect read_file("data/{at.trim_suffix("/")}") == contents }
    }
  })
}

test "the server agrees with a plain model" (steps: Steps) with scenarios {
  set_time_limit(120s)
  compare(steps)
}

test "the server agrees with the model on every command at every path" with scenarios {
  set_time_limit(120s)
  (who, verb) = (each(Who.all), each(Verb.all))
  compare(Spelling.all.map(path => match verb {
    :rnfr => Step.rename(who, path, :unused)
    :rnto => Step.rename(who, if who is :ann { :ann_plan } else { :bo_plan }, path)
    else => Step.single(who, verb, path)
  }))
}
