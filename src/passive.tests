import net
import tasks
import server/scenarios { host, wait, write_bytes }
import ./helpers/client { code_of, dial, sign_in }
import ./helpers/servers { with_server }

test "each transfer needs a port of its own" with scenarios {
  with_server(() => {
    bo = sign_in("bo")
    expect bo.code("NLST") == 425
    expect bo.fetch("NLST") is not none
    expect bo.code("NLST") == 425
  })
}

test "a transfer command that's refused uses up its port" with scenarios {
  with_server(flags: ["--last-passive-port", "50000"], () => {
    (ann, bo) = (sign_in("ann"), sign_in("bo"))
    verb = each("LIST", "NLST", "RETR", "STOR", "APPE")
    var refusals: List<(List<u8>, Int)> = [
      (concat([" /missing/a"]), 550),
      (concat([" /shared/in/box/a/b"]), 550),
      (concat([` a\b`]), 553),
      (concat([" caf", [0xe9]]), 501),
      (concat([" ", "x".repeat(9000)]), 500),
    ]
    if verb is "RETR" | "STOR" | "APPE" { refusals.push(([], 501)) }
    for (argument, code) in refusals {
      _ = bo.open_port()
      expect write_bytes("bo", concat([verb, argument, "\r\n"]), 1s).bytes().starts_with("{code} ")
      expect bo.ask("NLST") == Refusal.no_passive_port.reply().encode()

      // There's only one port, so it must have been closed.
      expect ann.fetch("NLST") is not none
    }
  })
}

test "any other command that's refused leaves the port open" with scenarios {
  with_server(() => {
    bo = sign_in("bo")
    _socket = bo.open_data()
    for line in ["REST x", "MLSD", "SIZE", "SIZE missing", "DANCE", "SIZE {"x".repeat(9000)}"] {
      expect bo.code(line) >= 500
    }

    expect bo.code("ABOR {"x".repeat(9000)}") == 500
    expect write_bytes("bo", concat(["SIZE caf", [0xe9], "\r\n"]), 1s).bytes().starts_with("501 ")
    expect bo.code("STOR home/new") == 150
  })
}

test "PASV gives the address and the port as six numbers" with scenarios {
  with_server(flags: ["--public-address", "203.0.113.7", "--last-passive-port", "50000"], () => {
    expect sign_in("bo").ask("PASV") == "227 Entering Passive Mode (203,0,113,7,195,80).\r\n"
  })
}

test "after EPSV ALL, PASV is refused" with scenarios {
  with_server(() => {
    bo = sign_in("bo")
    expect bo.ask("PASV").contains("(127,0,0,1,")
    expect bo.code("EPSV ALL") == 200
    expect bo.code("PASV") == 503
    expect bo.code("EPSV") == 229
  })
}

test "sessions that ask at once never share a port, and get it back later" with scenarios {
  with_server(flags: ["--last-passive-port", "50001"], () => {
    sessions = List.filled_by(3, index => sign_in("ann", "ann-{index}"))
    replies = simulate(only: [], () => tasks.map(sessions, session => session.ask("EPSV")))
    expect replies.sorted() == [
      "229 Entering Extended Passive Mode (|||50000|).\r\n",
      "229 Entering Extended Passive Mode (|||50001|).\r\n",
      Refusal.no_free_port.reply().encode(),
    ]

    expect sessions[0].last_code("QUIT") == 221 and sessions[1].last_code("QUIT") == 221
    for _ in 0..3 { expect sessions[2].code("EPSV") == 229 }
  })
}

test "a client that never connects is told so, and can go on" with scenarios {
  with_server(() => {
    bo = sign_in("bo")
    _ = bo.open_port()
    expect bo.code("NLST") == 150
    wait(30s)
    expect code_of(bo.receive()) == 425
    expect bo.fetch("NLST") is not none
  })
}

test "a stranger who gets to the port first is sent nothing" with scenarios {
  with_server(flags: ["--host", "0.0.0.0"], () => {
    bo = sign_in("bo")
    port = bo.open_port()
    expect bo.code("NLST") == 150
    stolen = host("stranger").run_function(() => {
      socket = net.connect("server", port) catch e { panic("{e}") }
      socket.next() catch e { panic("{e}") }
    })

    expect stolen is none

    expect bo.collect(port).starts_with("home\r\n")
  })
}

test "a stranger who gets to the port first can't send the file" with scenarios {
  with_server(flags: ["--host", "0.0.0.0"], () => {
    bo = sign_in("bo")
    port = bo.open_port()
    host("stranger").run_function(() => {
      net.connect("server", port).add("forged") catch e { panic("{e}") }
    })

    expect bo.try_send(dial(port), "STOR home/order", "genuine") == 226
    expect bo.fetch("RETR home/order") == "genuine"
  })
}
