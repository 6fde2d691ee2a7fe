// Times, as FTP spells them.
import time

const half_a_year = 24h * 182

// RFC 3659's form, which is YYYYMMDDHHMMSS in UTC.
pub fn timestamp(moment: Moment) -> Text {
  (date, clock) = (time.date(moment), time.time_of_day(moment))
  rest: [Int] = [date.month, date.day, clock.hour, clock.minute, clock.second]
  date.year.zero_pad(4) + rest.map(part => part.zero_pad(2)).join("")
}

// The date in a line of LIST. A client takes a date with no year for one in the last half year.
pub fn date_column(modified: Moment, now: Moment) -> Text {
  (date, clock) = (time.date(modified), time.time_of_day(modified))
  time_or_year = if now - half_a_year < modified <= now {
    "{clock.hour.zero_pad(2)}:{clock.minute.zero_pad(2)}"
  } else {
    " {date.year.zero_pad(4)}"
  }

  "{time.month_names[date.month - 1].first_bytes(3)} {date.day.zero_pad(2)} {time_or_year}"
}

test "a date has a time only if it's recent" {
  now = time.parse("2027-03-01T09:05:00Z") else panic("not a time")
  expect date_column(now, now) == "Mar 01 09:05"
  expect date_column(now - 24h * 90, now) == "Dec 01 09:05"
  expect date_column(now - 24h * 365, now) == "Mar 01  2026"
  expect date_column(now + 24h, now) == "Mar 02  2027"
}
