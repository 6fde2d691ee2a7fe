// What a client may do before it has signed in.
import server/account
import server/credentials
import server/listener
import ./control
import ./partners { Partner, Partners }
import ./replies { Refusal, Reply }

// Enough for any client's opening questions, but a stranger can't keep a slot with NOOPs.
const max_commands = 30

// Returns the partner who signed in, or else sends a last reply and returns none.
pub fn sign_in(edit connection: listener.Connection, partners: Partners) -> read Partner? {
  // The library accepted a password, and this is the partner whose hash it matched.
  claim if succeeds and result is some(partner) {
    last account.authenticate_conn returned :known(caller)
      and partners.get(caller.caller_id) == partner
  }

  // The name and password that are wrapped for the library are ones that the client sent.
  claim before credentials.wrap_password(name, password) {
    control.next_command returned :user(name)
      and last control.next_command returned :password(sent)
      and sent.bytes == password
  }

  // Each connection gets one guess.
  claim account.authenticate_conn.calls.size <= 1

  var reader = control.Reader.new()
  var name: Text? = none
  for _ in 0..max_commands {
    invariant if name is some(given) { control.next_command returned :user(given) }

    reply = match control.next_command(edit connection, edit reader) {
      :user(given) => {
        name = given
        Reply(331, "Send the password.")
      }
      :password(password) => if name is some(given) {
        return check_password(edit connection, partners, given, password)
      } else {
        Reply(503, "Send USER first.")
      }
      :quit => {
        control.send(edit connection, replies.goodbye())
        return none
      }
      :answered(answer) => answer
      :refused(refusal, _) => refusal.reply()
      :request(_) | :rename_from(_) | :rename_to(_) => Refusal.not_signed_in.reply()
    }

    control.send(edit connection, reply)
  }

  control.send(edit connection, Reply(421, "Too many commands without signing in."))
  none
}

// An unknown name gets the same answer as a wrong password, and the library slows down guessing.
fn check_password(
  edit connection: listener.Connection,
  partners: Partners,
  name: Str,
  password: Str,
) -> read Partner? {
  outcome = account.authenticate_conn(
    connection.socket,
    credentials.wrap_password(name, password.bytes),
    wanted => {
      claim if succeeds and result is some((id, hash, _)) {
        id == wanted and partners.get(id)?.password_hash == hash
      }

      partners.get(wanted).map(partner => (copy wanted, partner.password_hash, 0))
    },
  )
  refusal = match outcome {
    :known(caller) => return partners.get(caller.caller_id) else panic("only a partner signs in")
    :unknown | :bad | :expired | :bad_with_reason(_) => Reply(530, "Wrong name or password.")
    :down | :failed(_) => Reply(421, "Can't check the password now. Try again later.")
  }

  control.send(edit connection, refusal)
  none
}
