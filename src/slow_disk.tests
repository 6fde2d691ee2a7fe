// A rename waits for the disk after it has looked at both names. These tests make that wait long,
// and have another partner change what's there meanwhile.
import system { Disk, OpenFile }
import tasks
import server/scenarios { wait, write_bytes, write_bytes_until }
import ./client { Client, code_of, sign_in, whole_disk }
import ./layouts
import ./main

// It takes ten seconds to sync a file that isn't empty, and other tasks run meanwhile.
data SlowDisk {}

SlowDisk is Disk {
  forward open, open_like, open_to_change, open_above, save_target, draft, draft_in_turn
  forward draft_like, create_to_replace, publish, copy_range, read_at, read_at_yielding, write_at
  forward sync, resize, reserve, truncate_and_reopen, size, stat_file, lock, is_locked
  forward sync_parent, unlink, keep_open, free_space, close, real_path

  fn sync_yielding(self, file: OpenFile, whole: Bool) -> Disk.sync_yielding {
    if Disk.stat_file(file) is :ok(stat) and stat.kind is :file and stat.size > 0 {
      _ = tasks.sleep(10s)
    }

    Disk.sync_yielding(file, whole)
  }
}

fn with_slow_disk(scene: fn(Client, Client)) {
  scenarios.run(() => with Disk = SlowDisk {} { main.main() }, autostart: false, () => {
    layouts.start_with_shared_folder()
    scene(sign_in("ann"), sign_in("bo"))
  })
}

// Returns once the rename has been under way for a while. Each choice falls in another sync.
fn begin_rename(client: Client, from: Str, to: Str) {
  expect client.code("RNFR {from}") == 350
  expect write_bytes(client.connection, "RNTO {to}\r\n", each(5s, 15s)).bytes().is_empty()
}

fn end_rename(client: Client) -> Int {
  code_of(write_bytes(client.connection, "", 1m).bytes().utf8_lossy())
}

test "a rename destroys no folder, even if both its files give way to folders" with scenarios {
  with_slow_disk((ann, bo) => {
    begin_rename(ann, "/s/a.csv", "/s/b.csv")
    for name in ["a.csv", "b.csv"] { expect bo.code("DELE /s/{name}") == 250 }
    for name in ["a.csv", "b.csv"] { expect bo.code("MKD /s/{name}") == 257 }
    expect end_rename(ann) == 550
    expect bo.list("/s") == ["/s/a.csv", "/s/b.csv"]
  })
}

test "a rename doesn't replace a file in a folder that has left my tree" with scenarios {
  with_slow_disk((ann, bo) => {
    expect bo.code("MKD /s/d") == 257 and bo.upload("/s/d/x", "") == 226
    begin_rename(ann, "/s/a.csv", "/s/d/x")
    expect bo.rename("/s/d", "/private") == 250
    expect bo.upload("/private/x", "") == 226
    expect end_rename(ann) is 250 | 550
    expect bo.fetch("RETR /private/x") == ""
  })
}
