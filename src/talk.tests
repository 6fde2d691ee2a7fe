import server/scenarios { checkpoint, send_sigterm }
import ./client { connect, with_server }

test "each line gets one reply, and QUIT closes the connection" with scenarios {
  with_server(() => {
    guest = connect("guest")
    expect guest.ask("noop\r\nSYST") == "200 OK.\r\n215 UNIX Type: L8\r\n"
    expect guest.code("DANCE") == 500
    expect guest.code("PORT 127,0,0,1,4,1") == 502
    expect guest.ask("NOOP {"x".repeat(20_000)}") == "500 That line is too long.\r\n"
    expect guest.last_code("QUIT") == 221
  })
}

test "a shutdown doesn't wait for an idle client" with scenarios {
  with_server(() => {
    guest = connect("guest")
    expect guest.code("NOOP") == 200
    since = checkpoint()
    send_sigterm()
    expect since.exit_codes() == [0]
    expect checkpoint().at - since.at < 1000
    expect guest.receive() == "421 The server is shutting down.\r\n"
  })
}
