import server/scenarios { checkpoint, send_sigterm, wait, write_bytes }
import ./helpers/client { code_of, connect, send_on }
import ./helpers/servers { with_server }

test "each line gets one reply, and QUIT closes the connection" with scenarios {
  with_server(() => {
    guest = connect("guest")
    expect guest.ask("noop\r\nSYST") == "200 OK.\r\n215 UNIX Type: L8\r\n"
    expect guest.code("DANCE") == 500
    expect guest.code("PORT 127,0,0,1,4,1") == 502
    expect guest.ask("NOOP {"x".repeat(20_000)}") == "500 That line is too long.\r\n"
    expect guest.last_code("QUIT") == 221
  })
}

test "an ABOR gets one reply, even if the end of its line comes late" with scenarios {
  with_server(() => {
    ann = client.sign_in("ann")
    expect code_of(write_bytes("ann", "ABOR\r", 1s).bytes().utf8_lossy()) == 226
    expect ann.ask("\nNOOP") == "200 OK.\r\n"
  })
}

test "the replies don't depend on where the network splits the commands" with scenarios {
  with_server(() => {
    _ = if each(true, false) { client.sign_in("ann") } else { connect("ann") }
    lines: List<Str> = ["NOOP\r\n", "ABOR\r\n", "ABOR\r", "abor\n", "ABORT\r\n", "\r\n", "\n"]
    sent = "{each(lines)}{each(lines)}SYST\r\n"
    whole = write_bytes("ann", sent, 1s).bytes().utf8_lossy()
    in_pieces = sent.bytes.map(byte => write_bytes("ann", [byte], 1s).bytes().utf8_lossy())
    expect in_pieces.join("") == whole
  })
}

test "a line has at most 8,192 bytes" with scenarios {
  with_server(() => {
    guest = connect("guest")
    expect guest.code("NOOP ".pad_end(8192)) == 200
    expect guest.code("NOOP ".pad_end(8193)) == 500
  })
}

test "a shutdown doesn't wait for an idle client" with scenarios {
  with_server(() => {
    guest = connect("guest")
    (line, code) = each(("NOOP", 200), ("ABOR", 530))
    expect guest.code(line) == code
    since = checkpoint()
    send_sigterm()
    expect since.exit_codes() == [0]
    expect checkpoint().at - since.at < 1000
    expect guest.receive() == "421 The server is shutting down.\r\n"
  })
}

test "a stranger may be silent for a minute, and a partner for five" with scenarios {
  with_server(() => {
    (guest, ann) = (connect("guest"), client.sign_in("ann"))
    if each(true, false) { expect ann.code("ABOR") == 226 }
    wait(61s)
    expect code_of(guest.receive()) == 421
    wait(230s)
    expect ann.receive() == ""
    wait(10s)
    expect code_of(ann.receive()) == 421
  })
}

test "a line that trickles in for over a minute closes the connection" with scenarios {
  with_server(() => {
    _ = connect("guest")
    for _ in 0..2 { expect write_bytes("guest", "N", 25s).bytes().is_empty() }
    expect code_of(write_bytes("guest", "N", 25s).bytes().utf8_lossy()) == 421
  })
}

test "a transfer may take longer than a partner may be silent" with scenarios {
  with_server(() => {
    ann = client.sign_in("ann")
    socket = ann.begin("STOR slow", "")
    sends_keepalive = each(true, false)
    if sends_keepalive { expect ann.ask("NOOP") == "" }
    for _ in 0..8 {
      send_on(socket, "z")
      wait(50s)
    }

    Net.close(socket)
    codes = ann.receive().lines().map(line => code_of(line))
    expected: List<Int> = if sends_keepalive { [226, 200] } else { [226] }
    expect codes == expected
    expect ann.fetch("RETR slow") == "zzzzzzzz"
  })
}
