import net
import server/scenarios { checkpoint, host, start_command, wait, write_file }
import ./helpers/client { code_of, connect }
import ./helpers/servers { password_of, with_server }
import ./main

test "a partner signs in with their own password, and it isn't logged" with scenarios {
  with_server(() => {
    since = checkpoint()
    ann = connect("ann")
    expect ann.code("PASS {password_of("ann")}") == 503
    expect ann.code("USER ann") == 331
    expect ann.code("PASS {password_of("ann")}") == 230
    expect ann.code("USER bo") == 503
    expect since.was_logged("signed in") and not since.was_logged(password_of("ann"))
  })
}

test "a wrong password or an unknown name gets the same answers, and is cut off" with scenarios {
  with_server(() => {
    guest = connect("guest")
    expect guest.ask("USER {each("ann", "nobody", "anonymous")}") == "331 Send the password.\r\n"
    expect guest.last_code("PASS {each(password_of("bo"), "")}") == 530
  })
}

// Tries to sign in from another machine, and returns the last reply's code.
fn guess_from(machine: Str, name: Str, password: Str) -> Int {
  host(machine).run_function(() => {
    var replies = List<u8>()
    {
      socket = net.connect("server", 8090)
      socket.add("USER {name}\r\nPASS {password}\r\nPWD\r\nQUIT\r\n")
      while socket.next() is some(more) { replies.extend(more) }
    } catch e {
      panic("{e}")
    }

    code_of(replies.utf8_lossy().lines()[2])
  })
}

test "wrong guesses at a name slow down their address, and no other" with scenarios {
  with_server(flags: ["--host", "0.0.0.0"], () => {
    password = password_of("ann")
    for index in 0..5 { expect guess_from("thief", "ann", "guess {index}") == 530 }

    // While it has to wait, the right password gets the same answer as a wrong one.
    expect guess_from("thief", "ann", "one more") == 421
    expect guess_from("thief", "ann", password) == 421
    expect guess_from("office", "ann", password) == 230
    wait(5s)
    expect guess_from("thief", "ann", password) == 230
  })
}

test "an address that keeps guessing at a name gets about 30 tries in a minute" with scenarios {
  with_server(flags: ["--host", "0.0.0.0"], () => {
    var codes = List<Int>()
    for index in 0..120 {
      codes.push(guess_from("thief", "ann", "guess {index}"))
      wait(500ms)
    }

    // The library allows 30, and then one every 30 s.
    expect codes.all(code => code is 530 | 421) and 30 <= codes.count(code => code == 530) <= 32
  })
}

// A scene's machines have private addresses, which the library allows 200 and then eight a second.
test "an address is slowed down even if it guesses at a new name each time" with scenarios {
  with_server(flags: ["--host", "0.0.0.0"], () => {
    began = Clock.now()
    for index in 0..280 {
      expect guess_from("thief", "name-{index}", "guess") == 530
      if index == 100 { expect Clock.now() - began < 1s }
    }

    slowed = Clock.now()
    expect slowed - began > 9s
    expect guess_from("office", "ann", password_of("ann")) == 230
    expect Clock.now() - slowed < 100ms
  })
}

test "a stranger can't stay by sending commands" with scenarios {
  with_server(() => {
    guest = connect("guest")
    for _ in 0..29 { expect guest.code("NOOP") == 200 }
    expect guest.ask("NOOP") == "200 OK.\r\n421 Too many commands without signing in.\r\n"
  })
}

test "a partner has at most 50 sessions, which doesn't hold up the others" with scenarios {
  with_server(() => {
    sessions = List.filled_by(50, index => client.sign_in("ann", "ann-{index}"))
    extra = connect("extra")
    expect extra.code("USER ann") == 331
    expect extra.last_code("PASS {password_of("ann")}") == 421
    _ = client.sign_in("bo")
    expect sessions[0].last_code("QUIT") == 221
    _ = client.sign_in("ann")
  })
}

test "the server doesn't start with a password in place of its hash" with scenarios {
  scenarios.run(main.main, autostart: false, () => {
    write_file("partners.json", `{"partners":[{"name":"a","password_hash":"pw","folders":[]}]}`)
    server = start_command("")
    expect server.wait_for_exit(1s) == 2
    expect server.stderr().contains("password_hash")
  })
}

test "a stranger is told that a command is malformed, or else to sign in" with scenarios {
  with_server(() => {
    guest = connect("guest")
    for verb in ["RETR", "STOR", "APPE", "SIZE"] {
      expect guest.code(verb) == 501 and guest.code("{verb} a") == 530
    }

    expect guest.code("RNFR a") == 530 and guest.code("EPSV") == 530
    expect guest.code("APPE {"x".repeat(9000)}") == 500
  })
}
