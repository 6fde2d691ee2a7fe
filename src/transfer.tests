import server/scenarios { wait, write_bytes, write_file }
import ./client { code_of, sign_in, with_server }

fn large_text() -> Text { "0123456789\r\n".repeat(30_000) }

test "a download has exactly the file's bytes, in either mode" with scenarios {
  with_server(() => {
    write_file("data/prices/large", large_text())
    write_file("data/prices/mixed", "a\nb\r\nc\r")
    write_file("data/prices/empty", "")
    bo = sign_in("bo")
    expect bo.code("TYPE {each("A", "I")}") == 200
    expect bo.fetch("RETR pub/prices/large") == large_text()
    expect bo.fetch("RETR pub/prices/mixed") == "a\nb\r\nc\r"
    expect bo.fetch("RETR pub/prices/empty") == ""
  })
}

test "only a file that's in the tree can be downloaded" with scenarios {
  with_server(() => {
    write_file("data/home/bo/secret", "123")
    write_file("data/home/ann/pub", "hidden by the fixed folder")
    ann = sign_in("ann")
    for path in ["../bo/secret", "missing", "pub", "project", "/"] {
      expect ann.fetch("RETR {path}") is none
    }
  })
}

test "a download that stalls is broken off, and the session goes on" with scenarios {
  with_server(() => {
    write_file("data/prices/large", large_text())
    bo = sign_in("bo")
    channel = bo.open_channel()
    expect bo.code("RETR pub/prices/large") == 150
    wait(70s)
    expect code_of(bo.receive()) == 426
    expect write_bytes(channel, "", 1s).bytes().size < large_text().size
    expect bo.code("NOOP") == 200
  })
}
