import server/scenarios { checkpoint, start_command, write_file }
import ./client { connect, with_server }
import ./main

test "a partner signs in with their own password, and it isn't logged" with scenarios {
  with_server(() => {
    since = checkpoint()
    ann = connect("ann")
    expect ann.code("PASS {client.password_of("ann")}") == 503
    expect ann.code("USER ann") == 331
    expect ann.code("PASS {client.password_of("ann")}") == 230
    expect ann.code("USER bo") == 503
    expect since.was_logged("signed in") and not since.was_logged(client.password_of("ann"))
  })
}

test "a wrong password or an unknown name gets the same answers, and is cut off" with scenarios {
  with_server(() => {
    guest = connect("guest")
    expect guest.ask("USER {each("ann", "nobody", "anonymous")}") == "331 Send the password.\r\n"
    expect guest.last_code("PASS {each(client.password_of("bo"), "")}") == 530
  })
}

test "a stranger can't stay by sending commands" with scenarios {
  with_server(() => {
    guest = connect("guest")
    for _ in 0..29 { expect guest.code("NOOP") == 200 }
    expect guest.ask("NOOP") == "200 OK.\r\n421 Too many commands without signing in.\r\n"
  })
}

test "a partner has at most 50 sessions, which doesn't hold up the others" with scenarios {
  with_server(() => {
    sessions = List.filled_by(50, index => client.sign_in("ann", "ann-{index}"))
    extra = connect("extra")
    expect extra.code("USER ann") == 331
    expect extra.last_code("PASS {client.password_of("ann")}") == 421
    _ = client.sign_in("bo")
    expect sessions[0].last_code("QUIT") == 221
    _ = client.sign_in("ann")
  })
}

test "the server doesn't start with a password in place of its hash" with scenarios {
  scenarios.run(main.main, autostart: false, () => {
    write_file("partners.json", `{"partners":[{"name":"a","password_hash":"pw","folders":[]}]}`)
    server = start_command("")
    expect server.wait_for_exit(1s) == 2
    expect server.stderr().contains("password_hash")
  })
}
