// Plays one script for bo in two worlds. In one his drop boxes are empty, and in the other ann and
// the administrator have filled them, and she has unfinished uploads there and in his home. He has
// to be sent the same bytes in both.
import random { Rng }
import server/scenarios { wait, write_file }
import ./helpers/client { Client, dial, read_to_end, send_on, sign_in }
import ./helpers/disk { whole_disk }
import ./helpers/layouts { path_names, pick, random_files, random_mounts }
import ./helpers/servers { Mount, start_server, with_config }

// Every verb that the server knows, but for QUIT. Each is tried with every path.
const verbs: List<Text> = [
  "LIST", "LIST -laR", "NLST", "SIZE", "MDTM", "RETR", "CWD", "XCWD", "PWD", "XPWD", "CDUP", "XCUP",
  "RNFR", "RNTO", "STOR", "MKD", "XMKD", "DELE", "RMD", "XRMD", "ABOR", "ALLO", "PASV", "EPSV",
  "USER", "PASS", "NOOP", "SYST", "FEAT", "TYPE", "MODE", "STRU", "OPTS", "PORT", "EPRT", "APPE",
  "AUTH", "MLSD", "MLST", "REST", "SITE", "STAT", "STOU",
]

// Ann and bo share a drop box, which half the time lies in a folder that he can write to. The rest
// is random.
fn mounts_with_box(edit rng: Rng) -> List<Mount> {
  (path, folder) = pick(edit rng, [("/a/", "a/a/"), ("/b/", "a/b/"), ("/b/a/", "a/b/a/")])
  var first: List<Mount> = [
    Mount { who: "ann", path: "/box/", folder, access: "drop_box" },
    Mount { who: "ann", path: "/his/", folder: "home/", access: "read_write" },
    Mount { who: "bo", path, folder, access: "drop_box" },
    Mount { who: "bo", path: "/home/", folder: "home/", access: "read_write" },
  ]
  if rng.chance(0.5) {
    first.push(Mount { who: "bo", path: "/", folder: "a/", access: "read_write" })
  }

  random_mounts(edit rng, first)
}

// Returns what was added to the disk. It uses the names that bo will try, for files and folders.
fn fill_boxes(mounts: [Mount]) -> Map<Text, Text> {
  before = whole_disk()
  ann = sign_in("ann")
  expect ann.upload("/box/f", "ann's order") == 226
  for path in ["/box/f", "/box/new", "/his/f", "/his/new", "/his/taken", "/his/mine"] {
    ann.cut_off("STOR {path}", "unfinished")
  }

  for box in mounts.filter(each => each.who == "bo" and each.access == "drop_box") {
    for file in ["f", "a", "b/f", "ab/f"] {
      disk = whole_disk()
      at = "data/{box.folder}{file}"
      if not disk.any((taken, contents) => {
        taken == "{at}/" or (contents != "folder" and at.starts_with(taken))
      }) {
        write_file(at, "a secret")
      }
    }
  }

  var added = whole_disk()
  added.retain((at, _) => not before.has(at))
  added
}

// Each verb at each name in and around each of bo's attachments, and a rename to and from there.
fn script(mounts: [Mount], secret_names: [Text]) -> List<Text> {
  endings = path_names + secret_names + ["", "..", "b/f", "*", "*-ann-*", "../*"]
  paths =
    mounts.filter(each => each.who == "bo").flat_map(each => endings.map(end => each.path + end))
  var lines = paths.flat_map(path => ["REST 1", "STOR {path}", "SIZE {path}", "APPE {path}"])
  lines.append(["DELE /home/f", "DELE /home/new"])
  lines.append(verbs.flat_map(verb => paths.map(path => "{verb} {path}")))
  for path in paths {
    lines.append(["RNFR {path}", "RNTO /home/taken", "STOR /home/mine", "RNFR /home/mine"])
    lines.append(["RNTO {path}", "CWD {path}", "LIST", "LIST .."])
  }

  lines
}

// Returns all that the client is sent for one line, on both connections.
fn hear(bo: Client, line: Str) -> Text {
  verb = line.cut(' ').0
  if verb is not "LIST" | "NLST" | "RETR" | "STOR" | "APPE" { return bo.ask(line) }
  port = bo.open_port()
  first = bo.ask(line)
  if not first.starts_with("150") { return first }
  socket = dial(port)
  if verb is "STOR" | "APPE" {
    send_on(socket, "from bo")
    Net.shutdown(socket)
  }

  "{first}{read_to_end(socket)}{bo.receive()}"
}

// Listings show times, so the worlds have to keep in step.
fn play(mounts: [Mount], files: [Text], has_secrets: Bool, scene: fn(Client, Map<Text, Text>)) {
  with_config(mounts, () => {
    for file in files { write_file("data/{file}", file) }
    start_server(["--last-passive-port", "50000"])
    wait(2m)
    began = Clock.now()
    secrets = if has_secrets { fill_boxes(mounts) } else { Map<Text, Text>() }
    wait(1m - (Clock.now() - began))
    scene(sign_in("bo"), secrets)
  })
}

// The worlds' clocks are a few milliseconds apart, so nothing may be written as a minute ends.
fn pause_at_end_of_minute() -> Duration {
  if Clock.now().seconds() % 60 >= 58 { 3s } else { 0s }
}

fn compare_worlds(seed: u64) {
  var rng = random.new(seed)
  mounts = mounts_with_box(edit rng)
  boxes = mounts.filter(each => each.who == "bo" and each.access == "drop_box")
  files = random_files(edit rng, mounts)
    .filter(file => not boxes.any(box => file.starts_with(box.folder)))

  var heard = List<(Text, Duration, Text)>()
  play(mounts, files, has_secrets: true, (bo, secrets) => {
    dropped = secrets.filter((_, contents) => contents == "ann's order").keys()[0]
    label = dropped.trim_suffix("/").cut_last('/').1 else panic("it's in a folder")
    heard = script(mounts, [label]).map(line => {
      pause = pause_at_end_of_minute()
      wait(pause)
      (line, pause, hear(bo, line))
    })

    // Nor could he replace or remove any of it.
    disk = whole_disk()
    for at, contents in secrets { expect disk.get(at) == contents }
  })

  play(mounts, files, has_secrets: false, (bo, _) => {
    for (line, pause, reply) in heard {
      wait(pause)
      expect (line, hear(bo, line)) == (line, reply)
    }
  })
}

test "no reply to any command depends on what's in a drop box, or on another's unfinished uploads"
    with scenarios {
  set_time_limit(120s)
  compare_worlds(u64(each(0..8)))
}
