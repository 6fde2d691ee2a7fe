import server/scenarios {
  close, count_files_containing, kill, read_file, send_sigterm, wait, write_bytes, write_file,
}
import ./helpers/client { code_of, dial, read_to_end, send_on, sign_in }
import ./helpers/disk { contents_of, whole_disk }
import ./helpers/servers { password_of, with_server, with_shared_folder }

fn large_text() -> Text { "0123456789\r\n".repeat(30_000) }

// Returns the bytes that arrive before the connection ends, however it does.
fn drain(socket: net.Conn) -> List<u8> {
  var received = List<u8>()
  while Net.read(socket, edit received, chunk_bytes) is :ok(_) {}
  received
}

test "a download has exactly the file's bytes, in either mode" with scenarios {
  with_server(() => {
    write_file("data/prices/large", large_text())
    write_file("data/prices/mixed", "a\nb\r\nc\r")
    write_file("data/prices/empty", "")
    bo = sign_in("bo")
    expect bo.code("TYPE {each("A", "I")}") == 200
    expect bo.fetch("RETR pub/prices/large") == large_text()
    expect bo.fetch("RETR pub/prices/mixed") == "a\nb\r\nc\r"
    expect bo.fetch("RETR pub/prices/empty") == ""
  })
}

test "a download starts at the offset, which is good for one transfer" with scenarios {
  with_shared_folder(() => {
    write_file("data/s/ten", "0123456789")
    ann = sign_in("ann")
    expect ann.ask("FEAT").contains("\r\n REST STREAM\r\n")
    expect ann.code("REST 4") == 350 and ann.fetch("RETR /s/ten") == "456789"
    expect ann.fetch("RETR /s/ten") == "0123456789"
    expect ann.code("REST 10") == 350 and ann.fetch("RETR /s/ten") == ""
    for beyond in ["11", "999999999999999999"] {
      _ = ann.open_port()
      expect ann.code("REST {beyond}") == 350 and ann.code("RETR /s/ten") == 554
    }

    expect ann.code("REST 4") == 350 and ann.list("/s/t*") == ["/s/ten"]
    expect ann.fetch("RETR /s/ten") == "0123456789"
    expect ann.code("REST 4") == 350
    for line in ["REST", "REST -1", "REST 1x"] { expect ann.code(line) == 501 }
    expect ann.fetch("RETR /s/ten") == "456789"
  })
}

test "ABOR closes the port, and leaves the offset" with scenarios {
  with_shared_folder(() => {
    write_file("data/ann/ten", "0123456789")
    ann = sign_in("ann")
    lines: List<Str> = ["EPSV", "REST 4", "ABOR", "RETR /ten"]
    expect lines.map(line => ann.code(line)) == [229, 350, 226, 425]
    expect ann.fetch("RETR /ten") == "0123456789"
    expect lines[..3].map(line => ann.code(line)) == [229, 350, 226]
    expect ann.fetch("RETR /ten") == "456789"
  })
}

test "a transfer command that's refused uses up the offset" with scenarios {
  with_server(() => {
    write_file("data/home/ann/ten", "0123456789")
    ann = sign_in("ann")
    verb = each("LIST", "NLST", "RETR", "STOR", "APPE")
    for (has_port, argument) in [(false, "ten"), (true, "missing/a"), (true, "x".repeat(9000))] {
      if has_port { _ = ann.open_port() }
      expect ann.code("REST 4") == 350 and ann.code("{verb} {argument}") >= 400
      expect ann.fetch("RETR ten") == "0123456789"
    }
  })
}

test "only a file that's in the tree can be downloaded" with scenarios {
  with_server(() => {
    write_file("data/home/bo/secret", "123")
    write_file("data/home/ann/pub", "hidden by the fixed folder")
    ann = sign_in("ann")
    for path in ["../bo/secret", "missing", "pub", "project", "/"] {
      expect ann.fetch("RETR {path}") is none
    }
  })
}

test "a download that stalls is broken off, and the session goes on" with scenarios {
  with_server(() => {
    write_file("data/prices/large", large_text())
    bo = sign_in("bo")
    socket = bo.open_data()
    expect bo.code("RETR pub/prices/large") == 150
    wait(70s)
    expect code_of(bo.receive()) == 426
    expect drain(socket).size < large_text().size
    expect bo.code("NOOP") == 200
  })
}

test "a download that's broken off ends in a reset, so a part can't look whole" with scenarios {
  with_server(() => {
    write_file("data/prices/large", large_text())
    bo = sign_in("bo")
    socket = bo.open_data()
    expect bo.code("RETR pub/prices/large") == 150
    if each(true, false) { kill() } else { expect bo.code("ABOR") == 426 }
    var received = drain(socket)
    expect Net.read(socket, edit received, chunk_bytes) is :malformed
  })
}

test "a download keeps its contents while an upload replaces the file" with scenarios {
  with_server(() => {
    write_file("data/shared/project/plan", large_text())
    bo = sign_in("bo")
    socket = bo.open_data()
    expect bo.code("RETR shared/project/plan") == 150
    expect sign_in("ann").upload("project/plan", "new") == 226
    expect read_to_end(socket) == large_text() and code_of(bo.receive()) == 226
  })
}

test "ABOR breaks off a transfer, and each command gets its reply" with scenarios {
  with_server(() => {
    write_file("data/prices/large", large_text())
    bo = sign_in("bo")
    _socket = bo.open_data()
    expect bo.code(each("RETR pub/prices/large", "STOR home/new")) == 150
    abort = each("NOOP\r\nabor\r\n", "NOOP\r\nABOR\r")
    replies = write_bytes("bo", abort, 1s).bytes().utf8_lossy()
    expect replies.lines().map(line => code_of(line)) == [426, 200, 226]
    expect bo.list("home").is_empty()
  })
}

test "an upload isn't saved if its client dies or aborts as the data ends" with scenarios {
  with_server(() => {
    write_file("data/home/bo/notes", "old")
    bo = sign_in("bo")
    socket = bo.begin("STOR home/notes", "half")
    Net.close(socket)
    if each(true, false) { close("bo") } else { expect bo.code("ABOR") == 426 }
    wait(1s)
    expect read_file("data/home/bo/notes") == "old"
  })
}

test "an upload isn't saved if its client gives up behind many other commands" with scenarios {
  with_server(() => {
    write_file("data/home/bo/notes", "old")
    bo = sign_in("bo")
    socket = bo.begin("STOR home/notes", "half")
    _ = write_bytes("bo", "NOOP\r\n".repeat(each(1, 9999, 12_000)), each(10ms, 1s))
    if each(true, false) { close("bo") } else { _ = write_bytes("bo", "ABOR\r\n", 10ms) }
    Net.close(socket)
    wait(1s)
    expect read_file("data/home/bo/notes") == "old"
  })
}

test "an upload isn't saved if its client hung up during the transfer before it" with scenarios {
  with_server(["--first-passive-port", "50000", "--last-passive-port", "50000"], () => {
    write_file("data/home/bo/notes", "old")
    earlier = each("STOR home/other", "RETR home/notes", "NLST")
    lines = ["USER bo", "PASS {password_of("bo")}", "EPSV", earlier, "EPSV", "STOR home/notes"]
    socket = dial(8090)
    socket.add(lines.map(line => "{line}\r\n").join("")) catch e { panic("{e}") }
    Net.shutdown(socket)
    wait(5s)

    // If the session has ended, as it should have, the port is closed.
    net.connect("127.0.0.1", 50_000).add("half") catch _ {}
    wait(1s)
    expect read_file("data/home/bo/notes") == "old"
  })
}

test "an upload may have 60,000 bytes of commands waiting behind it, and no more" with scenarios {
  with_server(() => {
    bo = sign_in("bo")
    socket = bo.begin("STOR home/notes", "")
    (waiting, code, saved) = each((10_000, 226, true), (10_001, 426, false))
    _ = write_bytes("bo", "NOOP\r\n".repeat(waiting), 1s)
    Net.close(socket)
    expect code_of(bo.receive()) == code
    expect (read_file("data/home/bo/notes") is not none) == saved
  })
}

test "an upload isn't saved if its data connection is reset" with scenarios {
  with_server(() => {
    write_file("data/home/bo/notes", "old")
    bo = sign_in("bo")
    socket = bo.begin("STOR {each("home/notes", "shared/in/box/order")}", "half")
    wait(1s)
    Net.reset_on_close(socket)
    Net.close(socket)
    expect code_of(bo.receive()) == 426
    expect count_files_containing("half") == 0 and read_file("data/home/bo/notes") == "old"
    expect contents_of("shared").is_empty()
  })
}

// The end of a transfer cancels its watcher, which may be in the middle of a poll.
test "a transfer that ends just as the watcher polls isn't taken for a hang-up" with scenarios {
  with_server(() => {
    socket = dial(8090)
    var connection = listener.wrap_outgoing(socket.id(), 1m)
    (watched, _) = simulate(only: [], () => {
      tasks.race(
        () => watch(edit connection, :upload, never_stop),
        () => tasks.sleep(watch_interval),
      )
    })

    expect watched is :stayed
  })
}

test "a shutdown lets an upload finish" with scenarios {
  with_server(() => {
    bo = sign_in("bo")
    socket = bo.begin("STOR home/notes", "")
    _ = tasks.all(
      () => send_sigterm(),
      () => {
        send_on(socket, "just in time")
        wait(5s)
        Net.close(socket)
      },
    )

    expect code_of(bo.receive()) == 226
    expect read_file("data/home/bo/notes") == "just in time"
  })
}

test "an upload is broken off if its client quits as the data ends" with scenarios {
  with_shared_folder(() => {
    write_file("data/ann/good", "old")
    for path in ["/good", "/in/new"] {
      ann = sign_in("ann", path)
      Net.close(ann.begin("STOR {path}", "abcdef"))
      expect ann.last_codes("QUIT\r\n") == [426, 221]
    }

    expect read_file("data/ann/good") == "old" and contents_of("in").is_empty()
    again = sign_in("ann")
    expect again.size("/in/new") == 5 and again.send("APPE /in/new", "fgh") == 226
    expect contents_of("in") == ["abcdefgh"]
  })
}

test "QUIT spoils no upload that has had its 226, and no download or listing" with scenarios {
  with_shared_folder(() => {
    ann = sign_in("ann")
    expect ann.upload("/s/good", "abcdef") == 226 and ann.last_code("QUIT") == 221
    expect read_file("data/s/good") == "abcdef"

    (line, sent) = each(("RETR /s/good", "abcdef"), ("NLST /s/good", "/s/good\r\n"))
    again = sign_in("ann", "again")
    port = again.open_port()
    expect again.code("{line}\r\nQUIT") == 150
    wait(each(0s, 1s))
    expect read_to_end(dial(port)) == sent
    expect again.last_codes("") == [226, 221]
  })
}

// Each starts an upload that has "abcdef" so far, over a file, in a drop box, or to continue one.
table Start | lines: List<Str>                   | path: Str  | sent: Str {
  replace   | ["STOR /s/a.csv"]                  | "/s/a.csv" | "abcdef"
  leave     | ["STOR /in/new"]                   | "/in/new"  | "abcdef"
  restart   | ["REST 2", "STOR /part"]           | "/part"    | "cdef"
  append    | ["SIZE /in/part", "APPE /in/part"] | "/in/part" | "cdef"
}

fn delivered() -> Map<Text, Text> {
  whole_disk().filter((path, _) => not path.starts_with("data/.uploads/"))
}

test "however a client gives up by 20 ms after an upload's end, the upload is only kept"
    with scenarios {
  set_time_limit(120s)
  with_shared_folder(() => {
    (ann, start) = (sign_in("ann"), each(Start.all))
    for path in ["/part", "/in/part"] { ann.cut_off("STOR {path}", "abc") }
    before = delivered()
    for line in start.lines[..start.lines.size - 1] { expect ann.code(line) < 400 }
    socket = ann.begin(start.lines[start.lines.size - 1], start.sent)

    // With no delay, the data connection stays open.
    if each<Duration?>(none, 0s, 10ms, 18ms) is some(delay) {
      Net.close(socket)
      wait(delay)
    }

    (farewell, codes): (Str, List<Int>) = each(
      ("QUIT\r\n", [426, 221]),
      ("quit\n", [426, 221]),
      ("NOOP\r\nQUIT now\r\nNOOP\r\n", [426, 200, 221]),
      ("ABOR\r\nQUIT\r\n", [426, 226, 221]),
      ("", []),
    )
    if farewell.is_empty() { close("ann") } else { expect ann.last_codes(farewell) == codes }
    wait(1s)
    expect delivered() == before and contents_of(".uploads").has("abcde")
    if start is not :replace { expect sign_in("ann", "again").size(start.path) == 5 }
  })
}

test "a QUIT that comes over 20 ms after an upload's end is too late to break it off"
    with scenarios {
  with_shared_folder(() => {
    ann = sign_in("ann")
    Net.close(ann.begin("STOR /f", "abcdef"))
    wait(22ms)
    expect ann.last_codes("QUIT\r\n") == [226, 221] and read_file("data/ann/f") == "abcdef"
  })
}
