// Helpers that set the dates of folders on the disk, and check those that a partner is given.
import file_details
import io
import system { FileTime }
import time
import server/scenarios { main_host, wait }
import ./client { Client, start_server }
import ./dates { date_column, timestamp }

// Makes a folder below data/ if need be, and sets the time of its last change.
pub fn set_date(folder: Str, written: Str) {
  date = FileTime.of(time.parse(written) else panic("not a time"))
  main_host().run_function(() => {
    {
      top = io.Folder.open_or_create("data")
      top.make_folders(folder)
      file_details.set_metadata(top, folder, modified: date)
    } catch e {
      panic("{e}")
    }
  })
}

pub fn remove_folder(folder: Str) {
  main_host().run_function(() => {
    io.Folder.open_to_edit("data").remove_tree(folder) catch e { panic("{e}") }
  })
}

// Takes away all access to a folder below data/.
pub fn deny(folder: Str) { set_mode(folder, 0) }

pub fn set_mode(folder: Str, mode: Int) {
  main_host().run_function(() => {
    file_details.set_metadata(io.Folder.open_to_edit("data"), folder, mode: mode) catch e {
      panic("{e}")
    }
  })
}

// Waits for a new minute, and returns that time as MDTM spells it.
pub fn next_minute() -> Text {
  wait(Duration.from_ms(60_010 - Clock.now().ms() % 60_000))
  timestamp(Clock.now())
}

// Returns when the server started, which was a while ago by then.
pub fn start_and_wait() -> Text {
  started = next_minute()
  start_server()
  _ = next_minute()
  started
}

// Checks MDTM, and the line in LIST of the folder above, for a path that has one.
pub fn expect_date(client: Client, paths: [Str], date: Str) {
  day = "{date[..4]}-{date[4..6]}-{date[6..8]}"
  moment = time.parse("{day}T{date[8..10]}:{date[10..12]}:{date[12..]}Z") else panic("not a time")
  for path in paths {
    expect (path, client.ask("MDTM {path}")) == (path, "213 {date}\r\n")
    if path.cut_last('/') is (above, some(name)) and name != "" {
      listed = client.fetch("LIST {above}/") else panic("{above}/ can't be listed")
      expect listed.contains(line_for(name, date_column(moment, Clock.now())))
    }
  }
}

pub fn line_for(folder: Str, date: Str) -> Text {
  "drwxr-xr-x 1 ftp ftp            0 {date} {folder}\r\n"
}
