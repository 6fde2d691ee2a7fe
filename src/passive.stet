// Opens a listening port for each transfer, and takes one connection there.
import addr { Addr }
import net
import sockets { Sockets }
import tasks
import ./replies { Refusal, Reply }

const connect_timeout = 30s

// Where the server listens for transfers. `public_address` is what PASV tells clients, if they
// reach the server through NAT.
pub data Ports { host: net.Host, first: net.Port, last: net.Port, public_address: Addr? }
  where 0 < Int(first) <= Int(last)

// The port closes when this is dropped.
pub type Passive { socket: net.Conn, pub readonly port: net.Port, client: Addr }

// Whether the system has said that the other end of `connection` is at `address`.
spec fn comes_from(connection: net.Conn, address: Addr) -> Bool {
  any Sockets.peer_address(asked) returned peer {
    asked == connection and peer?.endpoint()?.address == address
  }
}

// Starts at a random port, so that the next one is hard to guess.
pub fn Ports.open(self, control: net.Conn) -> Passive fails Refusal {
  claim if succeeds { comes_from(control, result.client) }

  client = peer_of(control) else fail :no_data_connection
  count = Int(@last) - Int(@first) + 1
  start = Random.below(count)
  for step in 0..count {
    port = net.Port(Int(@first) + (start + step) % count)
    match Net.listen(@host, port) {
      :ok(socket) => return Passive { socket, port, client }
      :failed(:in_use) => {}
      :failed(reason) => {
        Log.line("can't listen on the passive port {Int(port)}: {reason}")
        fail :no_free_port
      }
    }
  }

  Log.line("every passive port is in use")
  fail :no_free_port
}

// The address for a reply to PASV, which has no way to spell IPv6.
pub fn Ports.ipv4_address(self, control: net.Conn) -> u32 fails Refusal {
  reached_at = @public_address else Sockets.local_address(control)?.endpoint()?.address
  some(:v4(address)) = reached_at else fail :needs_epsv
  address
}

pub fn pasv_reply(address: u32, port: net.Port) -> Reply {
  numbers = concat([address.be_bytes(), u16(Int(port)).be_bytes()])
  Reply(227, "Entering Passive Mode ({numbers.map(byte => "{byte}").join(",")}).")
}

pub fn epsv_reply(port: net.Port) -> Reply {
  Reply(229, "Entering Extended Passive Mode (|||{Int(port)}|).")
}

// Waits for the client. A connection from any other address is closed, and doesn't use up the port.
pub fn Passive.accept(self) -> net.Conn fails Refusal {
  // **Only my address.**
  claim if succeeds { comes_from(result, @client) }

  tasks.limit_waits(connect_timeout, () => {
    loop {
      :ok(connection) = Net.accept(@socket) else fail Refusal.no_data_connection
      if peer_of(connection) == @client { return connection }
    }
  })
}

pub fn Passive.close(self) { Net.close(@socket) }

fn peer_of(connection: net.Conn) -> Addr? { Sockets.peer_address(connection)?.endpoint()?.address }
