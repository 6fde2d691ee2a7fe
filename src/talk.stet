// Handles one connection, from the greeting to the goodbye.
import net
import tasks
import server/account
import server/listener
import server/slots
import ./control
import ./partners { Partners }
import ./passive { Ports }
import ./replies { Reply }
import ./session
import ./sign_in { sign_in }
import ./storage { Download, Draft, Storage }
import ./tree { Tree }

// One partner's runaway script can't take every connection.
const sessions_per_partner = slots.Limit { name: "sessions", max_per_key: 50 }

pub const options: listener.Options = listener.Options {
  shutdown_timeout: 10s,
  request_read_timeout: 60s,
  evict_when_full: :any_idle,  // until the client has signed in
  // A listing is held in memory, and this is room for a folder of about a million files.
  limits: tasks.Limits { cpu: :per_slice(10s), memory: (512 << 20) + account.hash_memory_bytes },
  files_per_connection: 4,  // a passive port, a data connection, a file and its folder
  memory_per_connection: 512 << 10,
}

pub fn handle_connection(
  edit connection: listener.Connection,
  partners: Partners,
  storage: Storage,
  ports: Ports,
) {
  // **Signed in.** A session is for the partner who signed in on this connection, and there's no
  // permit or disk outside one.
  claim before session.run(_, served) {
    last sign_in(_, listed) returned some(known) and identical(listed, partners) and known == served
  }

  claim session.run.calls.size <= 1
  claim never uses Tree.permit except [session.run]
  claim never uses files except [session.run]

  // A client reaches the disk only through these. Each claims that it keeps to its permit, to a
  // file that was opened with one, or to the drafts.
  claim never uses files except [
    Storage.stat,
    Storage.entries,
    Storage.download,
    Download.each_chunk,
    Draft.add,
    Storage.accept,
    Storage.save,
    Storage.leave,
    Storage.discard_unfinished,
    Storage.make_folder,
    Storage.remove,
    Storage.rename,
  ]

  control.send(edit connection, Reply(220, "Partner folders ready."))
  partner = sign_in(edit connection, partners) else return
  served = slots.try_run(
    sessions_per_partner,
    partner.name,
    () => session.run(edit connection, partner, storage, ports),
  )
  if served is none {
    control.send(edit connection, Reply(421, "You have too many sessions."))
  }
}

// The listener calls this whenever a connection ends, unless handle_connection returned normally.
pub fn send_goodbye(socket: net.Conn, reason: listener.EndReason) {
  message = match reason {
    :full => "The server is full. Try again later."
    :draining => "The server is shutting down."
    :idle => "The connection was idle for too long."
    :too_long | :stopped(_) | :closed | :aborted => return
  }

  _ = Net.write(socket, Reply(421, message).encode())
}
