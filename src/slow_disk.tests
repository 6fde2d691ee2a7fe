// A command may wait for the disk after it has found its folders. These tests make that wait long,
// and have another partner change what's there meanwhile.
import system { At, Disk, Fs, OpenFile }
import tasks
import server/scenarios { write_bytes, write_file }
import ./helpers/client { Client, read_to_end, sign_in }
import ./helpers/disk { whole_disk }
import ./helpers/servers { start_with_shared_folder, with_shared_folder }
import ./main

// It takes ten seconds to sync a file that isn't empty, and other tasks run meanwhile.
data SlowDisk {}

SlowDisk is Disk {
  forward open, open_like, open_to_change, open_above, save_target, draft, draft_in_turn
  forward draft_like, create_to_replace, publish, copy_range, read_at, read_at_yielding, write_at
  forward sync, resize, reserve, truncate_and_reopen, size, stat_file, lock, is_locked
  forward sync_parent, unlink, keep_open, free_space, close, real_path

  fn sync_yielding(self, file: OpenFile, whole: Bool) -> Disk.sync_yielding {
    if Disk.stat_file(file) is :ok(stat) and stat.kind is :file and stat.size > 0 {
      _ = tasks.sleep(10s)
    }

    Disk.sync_yielding(file, whole)
  }
}

// It takes as long to read a folder that isn't empty, once it has opened it, and a second to
// remove anything.
data SlowFolders {}

SlowFolders is Fs {
  forward begin, read, write, list, stat_path, prefetch, mkdir, mkdir_above, rename

  fn list_with_stat(self, at: At) -> Fs.list_with_stat {
    :ok(folder) = Disk.open(at, :read, :default) else return Fs.list_with_stat(at)
    if Fs.list(at) is :ok(found) and not found.is_empty() { _ = tasks.sleep(10s) }
    Fs.list_with_stat(folder.below(""))
  }

  fn remove(self, at: At) -> Fs.remove {
    _ = tasks.sleep(1s)
    Fs.remove(at)
  }
}

fn main_on_slow_disk() -> u8 {
  with Disk = SlowDisk {} {
    with Fs = SlowFolders {} { main.main() }
  }
}

fn with_slow_disk(scene: fn(Client, Client)) {
  scenarios.run(main_on_slow_disk, autostart: false, () => {
    start_with_shared_folder()
    scene(sign_in("ann"), sign_in("bo"))
  })
}

// Returns once the rename has been under way for `time`. One that replaces a file syncs it twice.
fn begin_rename(client: Client, from: Str, to: Str, time: Duration) {
  expect client.code("RNFR {from}") == 350
  expect write_bytes(client.connection, "RNTO {to}\r\n", time).bytes().is_empty()
}

test "a rename destroys no folder, even if both its files give way to folders" with scenarios {
  with_slow_disk((ann, bo) => {
    begin_rename(ann, "/s/a.csv", "/s/b.csv", each(5s, 15s))
    for name in ["a.csv", "b.csv"] { expect bo.code("DELE /s/{name}") == 250 }
    for name in ["a.csv", "b.csv"] { expect bo.code("MKD /s/{name}") == 257 }
    expect ann.late_code() == 550
    expect bo.list("/s") == ["/s/a.csv", "/s/b.csv"]
  })
}

test "a rename doesn't replace a file in a folder that has left my tree" with scenarios {
  with_slow_disk((ann, bo) => {
    expect bo.code("MKD /s/d") == 257 and bo.upload("/s/d/x", "") == 226
    begin_rename(ann, "/s/a.csv", "/s/d/x", each(5s, 15s))
    expect bo.rename("/s/d", "/private") == 250
    expect bo.upload("/private/x", "") == 226
    expect ann.late_code() is 250 | 550
    expect bo.fetch("RETR /private/x") == ""
  })
}

test "a rename takes no file from a folder that has left my tree" with scenarios {
  with_slow_disk((ann, bo) => {
    write_file("data/s/d/f", "large")
    begin_rename(ann, "/s/d/f", "/got", 5s)
    expect bo.rename("/s/d", "/d") == 250
    size = bo.size("/d/f")
    write_file("data/bo/d/f", "secret")
    outcome = (ann.late_code(), ann.fetch("RETR /got"), size)
    expect outcome is (250, some("large"), none) | (550, none, some(5))
    expect bo.fetch("RETR /d/f") == "secret"
  })
}

test "a rename puts no file in a folder that has left my tree" with scenarios {
  with_slow_disk((ann, bo) => {
    write_file("data/ann/got", "large")
    expect bo.code("MKD /s/d") == 257
    begin_rename(ann, "/got", "/s/d/f", 5s)
    expect bo.rename("/s/d", "/d") == 250
    size = bo.size("/d/f")
    expect (ann.late_code(), ann.size("/got"), size) is (250, none, some(5)) | (550, some(5), none)
    expect bo.size("/d/f") == size
  })
}

test "a listing shows nothing from after its folder left my tree, and holds nobody up"
    with scenarios {
  with_slow_disk((ann, bo) => {
    write_file("data/s/d/f", "")
    line = each("LIST /s/d", "NLST /s/d")
    while_shared = ann.fetch(line)
    port = ann.open_port()
    expect write_bytes("ann", "{line}\r\n", 5s).bytes().is_empty()
    expect bo.rename("/s/d", "/d") == 250  // She hasn't opened her data connection.
    expect bo.upload("/d/secret.csv", "") == 226
    write_file("data/bo/d/f", "secret")
    code = ann.late_code()
    expect code == 550 or (code == 150 and ann.collect(port) == while_shared)
  })
}

// Every command that takes a path, at work in /s/d/e, and renames into, out of and within it.
fn errands() -> List<List<Text>> {
  verbs: List<Str> = ["LIST", "NLST", "RETR", "SIZE", "MDTM", "CWD", "STOR", "MKD", "RMD", "DELE"]
  endings: List<Str> = ["", "/f", "/sub", "/new", "/*"]
  sources: List<Str> = ["/s/d/e/f", "/s/d/e/sub", "/s/a.csv"]
  destinations: List<Str> = ["/s/d/e/new", "/s/d/e/g", "/got", "/s/b.csv"]
  var all: List<List<Text>> = [["SIZE /s/d/e/part", "APPE /s/d/e/part"]]
  for verb in verbs {
    for ending in endings { all.push(["{verb} /s/d/e{ending}"]) }
  }

  for from in sources {
    for to in destinations { all.push(["RNFR {from}", "RNTO {to}"]) }
  }

  all
}

fn with_errands_folder(scene: fn(Client, Client)) {
  with_slow_disk((ann, bo) => {
    for name in ["f", "g"] { write_file("data/s/d/e/{name}", "shared") }
    expect ann.code("MKD /s/d/e/sub") == 257
    ann.cut_off("STOR /s/d/e/part", "abc")
    scene(ann, bo)
  })
}

// Returns the last reply to a line, followed by any data.
fn outcome_of(client: Client, line: Str) -> Text {
  match line.cut(' ').0 {
    "LIST" | "NLST" | "RETR" => client.fetch(line).map(sent => "226 {sent}") else "550"
    "STOR" | "APPE" => "{client.send(line, "ann's")}"
    else => client.ask(line)
  }
}

fn bos_home() -> Map<Text, Text> {
  whole_disk().filter((path, _) => path.starts_with("data/bo/"))
}

test "whenever a folder leaves my tree, my command is done with it by then, or finds it gone"
    with scenarios {
  set_time_limit(120s)
  lines = each(errands())
  var undisturbed = List<Text>()
  with_errands_folder((ann, _) => { undisturbed = lines.map(line => outcome_of(ann, line)) })

  (moved, delay) = (each("/s/d", "/s/d/e"), each(0s, 20ms, 500ms, 15s))
  with_errands_folder((ann, bo) => {
    expect bo.code("RNFR {moved}") == 350
    (heard, private) = tasks.all(
      () => lines.map(line => outcome_of(ann, line)),
      () => {
        _ = tasks.sleep(delay)
        expect bo.code("RNTO /mine") == 250
        for path, contents in bos_home() {
          file = if contents == "folder" { "{path}secret" } else { copy path.trim_suffix("/") }
          write_file(file, "bo's own")
        }

        bos_home()
      },
    )

    expect bos_home() == private
    for at, outcome in heard {
      expect outcome == undisturbed[at] or outcome.starts_with(code_after_move(lines[at], moved))
    }
  })
}

// The folder's own name is free once it has moved, and all that was below that name is gone.
fn code_after_move(line: Str, moved: Str) -> Str {
  if line == "STOR {moved}" { "226" } else if line == "MKD {moved}" { "257" } else { "550" }
}

test "a folder that leaves my tree just after my first look isn't taken for empty or emptied"
    with scenarios {
  with_slow_disk((ann, bo) => {
    write_file("data/s/d/e/f", "")
    expect ann.code("MKD /s/d/e/sub") == 257
    (first, refused) = (sign_in("ann", "first"), sign_in("bo", "refused"))
    for lister in [first, ann] { _ = lister.open_port() }
    for mover in [refused, bo] { expect mover.code("RNFR /s/d") == 350 }

    // Each waits for the one before, so ann's first look comes just before bo's move.
    errand = each("NLST /s/d/e", "LIST /s/d/e/*", "DELE /s/d/e/f", "RMD /s/d/e/sub")
    for (client, line) in [
      (first, "NLST /s/d"),
      (refused, "RNTO /s/a.csv"),
      (ann, errand),
      (bo, "RNTO /d"),
    ] {
      expect write_bytes(client.connection, "{line}\r\n", 1s).bytes().is_empty()
    }

    expect [first, refused, bo].map(client => client.late_code()) == [150, 550, 250]
    expect (ann.late_code(), bo.list("/d/e").size) is (550, 2) | (250, 1)
  })
}

test "a transfer that has stalled holds up no move, and doesn't follow the folder" with scenarios {
  with_shared_folder(() => {
    large = "0123456789".repeat(40_000)
    write_file("data/s/d/large", large)
    for index in 0..1500 { write_file("data/s/d/{index.zero_pad(250)}", "") }
    (reader, lister, writer) = (sign_in("ann"), sign_in("ann", "lister"), sign_in("ann", "writer"))
    (download, listing) = (reader.open_data(), lister.open_data())
    expect reader.code("RETR /s/d/large") == 150 and lister.code("NLST /s/d") == 150
    upload = writer.begin("STOR /s/d/new", "ann's")

    bo = sign_in("bo")
    expect bo.code("RNFR /s/d") == 350
    expect write_bytes("bo", "RNTO /d\r\n", 100ms).bytes().starts_with("250")
    expect bo.upload("/d/large", "secret") == 226 and bo.upload("/d/secret", "") == 226
    expect reader.receive() == "" and lister.receive() == ""

    expect writer.finish(upload) == 550 and bo.size("/d/new") is none
    expect read_to_end(download) == large
    listed = read_to_end(listing)
    expect listed.lines().size == 1501 and not listed.contains("secret")
    expect reader.late_code() == 226 and lister.late_code() == 226
  })
}
