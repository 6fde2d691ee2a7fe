// A command may wait for the disk after it has found its folders. These tests make that wait long,
// and have another partner change what's there meanwhile.
import system { At, Disk, Fs, OpenFile }
import tasks
import server/scenarios { wait, write_bytes, write_bytes_until, write_file }
import ./client { Client, code_of, sign_in, whole_disk }
import ./layouts
import ./main

// It takes ten seconds to sync a file that isn't empty, and other tasks run meanwhile.
data SlowDisk {}

SlowDisk is Disk {
  forward open, open_like, open_to_change, open_above, save_target, draft, draft_in_turn
  forward draft_like, create_to_replace, publish, copy_range, read_at, read_at_yielding, write_at
  forward sync, resize, reserve, truncate_and_reopen, size, stat_file, lock, is_locked
  forward sync_parent, unlink, keep_open, free_space, close, real_path

  fn sync_yielding(self, file: OpenFile, whole: Bool) -> Disk.sync_yielding {
    if Disk.stat_file(file) is :ok(stat) and stat.kind is :file and stat.size > 0 {
      _ = tasks.sleep(10s)
    }

    Disk.sync_yielding(file, whole)
  }
}

// It takes as long to read a folder that isn't empty, once it has opened it, and a second to
// remove anything.
data SlowFolders {}

SlowFolders is Fs {
  forward begin, read, write, list, stat_path, prefetch, mkdir, mkdir_above, rename

  fn list_with_stat(self, at: At) -> Fs.list_with_stat {
    :ok(folder) = Disk.open(at, :read, :default) else return Fs.list_with_stat(at)
    if Fs.list(at) is :ok(found) and not found.is_empty() { _ = tasks.sleep(10s) }
    Fs.list_with_stat(folder.below(""))
  }

  fn remove(self, at: At) -> Fs.remove {
    _ = tasks.sleep(1s)
    Fs.remove(at)
  }
}

fn main_on_slow_disk() -> u8 {
  with Disk = SlowDisk {} {
    with Fs = SlowFolders {} { main.main() }
  }
}

fn with_slow_disk(scene: fn(Client, Client)) {
  scenarios.run(main_on_slow_disk, autostart: false, () => {
    layouts.start_with_shared_folder()
    scene(sign_in("ann"), sign_in("bo"))
  })
}

// Returns once the rename has been under way for `time`. One that replaces a file syncs it twice.
fn begin_rename(client: Client, from: Str, to: Str, time: Duration) {
  expect client.code("RNFR {from}") == 350
  expect write_bytes(client.connection, "RNTO {to}\r\n", time).bytes().is_empty()
}

fn late_code(client: Client) -> Int {
  code_of(write_bytes(client.connection, "", 1m).bytes().utf8_lossy())
}

test "a rename destroys no folder, even if both its files give way to folders" with scenarios {
  with_slow_disk((ann, bo) => {
    begin_rename(ann, "/s/a.csv", "/s/b.csv", each(5s, 15s))
    for name in ["a.csv", "b.csv"] { expect bo.code("DELE /s/{name}") == 250 }
    for name in ["a.csv", "b.csv"] { expect bo.code("MKD /s/{name}") == 257 }
    expect late_code(ann) == 550
    expect bo.list("/s") == ["/s/a.csv", "/s/b.csv"]
  })
}

test "a rename doesn't replace a file in a folder that has left my tree" with scenarios {
  with_slow_disk((ann, bo) => {
    expect bo.code("MKD /s/d") == 257 and bo.upload("/s/d/x", "") == 226
    begin_rename(ann, "/s/a.csv", "/s/d/x", each(5s, 15s))
    expect bo.rename("/s/d", "/private") == 250
    expect bo.upload("/private/x", "") == 226
    expect late_code(ann) is 250 | 550
    expect bo.fetch("RETR /private/x") == ""
  })
}

test "a rename takes no file from a folder that has left my tree" with scenarios {
  with_slow_disk((ann, bo) => {
    write_file("data/s/d/f", "large")
    begin_rename(ann, "/s/d/f", "/got", 5s)
    expect bo.rename("/s/d", "/d") == 250
    size = bo.size("/d/f")
    write_file("data/bo/d/f", "secret")
    outcome = (late_code(ann), ann.fetch("RETR /got"), size)
    expect outcome is (250, some("large"), none) | (550, none, some(5))
    expect bo.fetch("RETR /d/f") == "secret"
  })
}

test "a rename puts no file in a folder that has left my tree" with scenarios {
  with_slow_disk((ann, bo) => {
    write_file("data/ann/got", "large")
    expect bo.code("MKD /s/d") == 257
    begin_rename(ann, "/got", "/s/d/f", 5s)
    expect bo.rename("/s/d", "/d") == 250
    size = bo.size("/d/f")
    expect (late_code(ann), ann.size("/got"), size) is (250, none, some(5)) | (550, some(5), none)
    expect bo.size("/d/f") == size
  })
}

test "a listing shows nothing from after its folder left my tree, and holds nobody up"
    with scenarios {
  with_slow_disk((ann, bo) => {
    write_file("data/s/d/f", "")
    line = each("LIST /s/d", "NLST /s/d")
    while_shared = ann.fetch(line)
    port = ann.open_port()
    expect write_bytes("ann", "{line}\r\n", 5s).bytes().is_empty()
    expect bo.rename("/s/d", "/d") == 250  // She hasn't opened her data connection.
    expect bo.upload("/d/secret.csv", "") == 226
    write_file("data/bo/d/f", "secret")
    code = late_code(ann)
    expect code == 550 or (code == 150 and ann.collect(port) == while_shared)
  })
}

// Every command that takes a path, at work in /s/d/e, and renames into, out of and within it.
fn errands() -> List<List<Text>> {
  verbs: List<Str> = ["LIST", "NLST", "RETR", "SIZE", "MDTM", "CWD", "STOR", "MKD", "RMD", "DELE"]
  endings: List<Str> = ["", "/f", "/sub", "/new", "/*"]
  sources: List<Str> = ["/s/d/e/f", "/s/d/e/sub", "/s/a.csv"]
  destinations: List<Str> = ["/s/d/e/new", "/s/d/e/g", "/got", "/s/b.csv"]
  var all: List<List<Text>> = [["SIZE /s/d/e/part", "APPE /s/d/e/part"]]
  for verb in verbs {
    for ending in endings { all.push(["{verb} /s/d/e{ending}"]) }
  }

  for from in sources {
    for to in destinations { all.push(["RNFR {from}", "RNTO {to}"]) }
  }

  all
}

fn with_errands_folder(scene: fn(Client, Client)) {
  with_slow_disk((ann, bo) => {
    for name in ["f", "g"] { write_file("data/s/d/e/{name}", "shared") }
    expect ann.code("MKD /s/d/e/sub") == 257
    ann.cut_off("STOR /s/d/e/part", "abc")
    scene(ann, bo)
  })
}

// Returns the last reply to a line, followed by any data.
fn outcome_of(client: Client, line: Str) -> Text {
  match line.cut(' ').0 {
    "LIST" | "NLST" | "RETR" => client.fetch(line).map(sent => "226 {sent}") else "550"
    "STOR" | "APPE" => "{client.send(line, "ann's")}"
    else => client.ask(line)
  }
}

fn bos_home() -> Map<Text, Text> {
  whole_disk().filter((path, _) => path.starts_with("data/bo/"))
}

test "whenever a folder leaves my tree, my command is done with it by then, or gets a 550"
    with scenarios {
  set_time_limit(120s)
  lines = each(errands())
  var undisturbed = List<Text>()
  with_errands_folder((ann, _) => { undisturbed = lines.map(line => outcome_of(ann, line)) })

  (moved, delay) = (each("/s/d", "/s/d/e"), each(0s, 20ms, 500ms, 15s))
  with_errands_folder((ann, bo) => {
    expect bo.code("RNFR {moved}") == 350
    (heard, private) = tasks.all(
      () => lines.map(line => outcome_of(ann, line)),
      () => {
        _ = tasks.sleep(delay)
        expect bo.code("RNTO /mine") == 250
        for path, contents in bos_home() {
          file = if contents == "folder" { "{path}secret" } else { copy path.trim_suffix("/") }
          write_file(file, "bo's own")
        }

        bos_home()
      },
    )

    expect bos_home() == private
    for at, outcome in heard {
      expect outcome == undisturbed[at] or outcome.starts_with("550")
    }
  })
}
