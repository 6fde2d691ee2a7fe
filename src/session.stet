// Carries out the commands of a partner who has signed in.
import server/listener
import ./control
import ./partners { Partner }
import ./replies { Reply }

const idle_timeout = 5m

pub fn run(edit connection: listener.Connection, partner: Partner) {
  Log.line("{partner.name} signed in")
  connection.idle_timeout = idle_timeout
  control.send(edit connection, Reply(230, "Signed in."))
  loop {
    reply = match control.next_command(edit connection) {
      :quit => return control.send(edit connection, replies.goodbye())
      :user(_) | :password(_) => Reply(503, "Already signed in.")
      :answered(answer) => answer
      :refused(refusal) => refusal.reply()
    }

    control.send(edit connection, reply)
  }
}
