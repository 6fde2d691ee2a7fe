// Carries out the commands of a partner who has signed in.
import time
import server/listener
import ./commands { Request }
import ./control
import ./names { Name }
import ./partners { Partner }
import ./replies { Refusal, Reply }
import ./storage { Storage }
import ./view { View }

const idle_timeout = 5m

type Session { partner: read Partner, storage: read Storage, folder: List<Name> = [] }

pub fn run(edit connection: listener.Connection, partner: Partner, storage: Storage) {
  Log.line("{partner.name} signed in")
  connection.idle_timeout = idle_timeout
  control.send(edit connection, Reply(230, "Signed in."))
  var session = Session { partner, storage }
  loop {
    reply = match control.next_command(edit connection) {
      :quit => return control.send(edit connection, replies.goodbye())
      :user(_) | :password(_) => Reply(503, "Already signed in.")
      :answered(answer) => answer
      :refused(refusal) => refusal.reply()
      :request(request) => session.carry_out(request) catch Refusal(refusal) { refusal.reply() }
    }

    control.send(edit connection, reply)
  }
}

fn Session.carry_out(edit self, request: Request) -> Reply {
  match request {
    :show_folder => Reply(257, "{quoted(@folder)} is the current folder.")
    :change_folder(written) => {
      path = @path(written)
      @view().check_folder(path)
      @folder = path
      Reply(250, "The current folder is {quoted(@folder)}.")
    }
    :size(written) => Reply(213, "{@view().file(@path(written)).size}")
    :modified(written) => Reply(213, timestamp(@view().file(@path(written)).modified))
  }
}

fn Session.path(self, written: Str) -> List<Name> { names.resolve(@folder, written) }

fn Session.view(self) -> View { View { tree: @partner.tree, storage: @storage } }

// RFC 959 doubles a quote that's inside a path.
fn quoted(path: [Name]) -> Text { "\"{names.absolute(path).replace("\"", "\"\"")}\"" }

// RFC 3659's form, which is YYYYMMDDHHMMSS in UTC.
fn timestamp(moment: Moment) -> Text {
  (date, clock) = (time.date(moment), time.time_of_day(moment))
  rest: [Int] = [date.month, date.day, clock.hour, clock.minute, clock.second]
  date.year.zero_pad(4) + rest.map(part => part.zero_pad(2)).join("")
}
