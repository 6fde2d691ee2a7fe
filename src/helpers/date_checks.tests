// Checks the dates that a partner is given for folders.
import time
import server/scenarios { wait }
import ../time_formats { date_column, timestamp }
import ./client { Client }
import ./servers { start_server }

// Waits for a new minute, and returns that time as MDTM spells it.
pub fn next_minute() -> Text {
  wait(Duration.from_ms(60_010 - Clock.now().ms() % 60_000))
  timestamp(Clock.now())
}

// Returns when the server started, which was a while ago by then.
pub fn start_and_wait() -> Text {
  started = next_minute()
  start_server()
  _ = next_minute()
  started
}

// Checks MDTM, and the line in LIST of the folder above, for a path that has one.
pub fn expect_date(client: Client, paths: [Str], date: Str) {
  day = "{date[..4]}-{date[4..6]}-{date[6..8]}"
  moment = time.parse("{day}T{date[8..10]}:{date[10..12]}:{date[12..]}Z") else panic("not a time")
  for path in paths {
    expect (path, client.ask("MDTM {path}")) == (path, "213 {date}\r\n")
    if path.cut_last('/') is (above, some(name)) and name != "" {
      listed = client.fetch("LIST {above}/") else panic("{above}/ can't be listed")
      expect listed.contains(line_for(name, date_column(moment, Clock.now())))
    }
  }
}

pub fn line_for(folder: Str, date: Str) -> Text {
  "drwxr-xr-x 1 ftp ftp            0 {date} {folder}\r\n"
}
