import net
import server/scenarios {
  close, kill, main_host, move_clock, power_loss, send_sigterm, set_disk_fault, wait, write_bytes,
  write_bytes_until, write_file,
}
import ../helpers/client { Client, code_of, send_on, sign_in, try_send_on }
import ../helpers/disk { contents_of, set_mode, whole_disk }
import ../helpers/servers { Mount, start_server, with_server, with_shared_folder, write_config }

test "an upload that's broken off is kept for its owner's SIZE, and for nothing else"
    with scenarios {
  with_shared_folder(() => {
    (ann, bo) = (sign_in("ann"), sign_in("bo"))
    ann.cut_off("STOR /s/big", "012345")
    expect ann.size("/s/big") == 5 and ann.size("/again/big") == 5
    expect ann.list("/s") == ["/s/a.csv", "/s/b.csv"] and ann.fetch("RETR /s/big") is none
    expect ann.code("MDTM /s/big") == 550 and ann.code("RNFR /s/big") == 550
    expect bo.size("/s/big") is none and bo.code("DELE /s/big") == 550
    expect contents_of(".uploads") == ["01234"]
  })
}

test "however an upload breaks off, it's kept without its last byte" with scenarios {
  with_shared_folder(() => {
    ann = sign_in("ann")
    (sent, kept) = each(("", 0), ("a", 0), ("abc", 2))
    socket = ann.begin("STOR /f", sent)
    expect sign_in("ann", "during").size("/f") == kept
    match each("reset", "stall", "abort", "hang up", "die") {
      "reset" => ann.reset(socket)
      "stall" => wait(61s)
      "abort" => expect ann.code("ABOR") == 426
      "hang up" => close("ann")
      else => {
        Net.close(socket)
        close("ann")
      }
    }

    wait(1s)
    expect sign_in("ann", "after").size("/f") == kept
    expect contents_of(".uploads") == [sent[..kept]] and contents_of("ann").is_empty()
  })
}

test "an upload that the disk refused isn't kept" with scenarios {
  with_shared_folder(() => {
    ann = sign_in("ann")
    socket = ann.begin("STOR /f", "012345")
    (fault, is_reset, code): (scenarios.DiskFault, Bool, Int) =
      each((:full, false, 452), (:error, false, 451), (:error, true, 426))
    set_disk_fault(fault)
    send_on(socket, "6789")
    if is_reset { Net.reset_on_close(socket) }
    Net.close(socket)
    expect code_of(ann.receive()) == code
    set_disk_fault(:ok)
    expect ann.size("/f") is none and contents_of(".uploads").is_empty()
  })
}

test "SIZE only tells of an unfinished upload where a STOR would be accepted" with scenarios {
  with_shared_folder(() => {
    (ann, bo) = (sign_in("ann"), sign_in("bo"))
    expect ann.code("MKD /s/d") == 257
    ann.cut_off("STOR /s/d/f", "012345")
    expect bo.code("RMD /s/d") == 250 and ann.size("/s/d/f") is none
    expect bo.code("MKD /s/d") == 257 and ann.size("/s/d/f") == 5
    expect bo.code("MKD /s/d/f") == 257 and ann.size("/s/d/f") is none
    expect bo.code("RMD /s/d/f") == 250 and ann.size("/s/d/f") == 5

    send_sigterm()
    write_config([
      Mount { who: "ann", path: "/s/", folder: "s/", access: "read_only" },
      Mount { who: "ann", path: "/moved/", folder: "s/d/", access: "read_write" },
    ])
    start_server()
    later = sign_in("ann", "later")
    expect later.size("/s/d/f") is none and later.size("/moved/f") == 5
  })
}

test "an unfinished upload doesn't move with a folder that's renamed" with scenarios {
  with_shared_folder(() => {
    ann = sign_in("ann")
    expect ann.code("MKD /d") == 257
    ann.cut_off("STOR /d/f", "abcdef")
    expect ann.rename("/d", "/e") == 250
    expect ann.size("/e/f") is none and ann.size("/d/f") is none
    expect ann.code("MKD /d") == 257 and ann.size("/d/f") == 5
    expect ann.send("APPE /d/f", "fgh") == 226 and ann.fetch("RETR /d/f") == "abcdefgh"
    expect ann.list("/e").is_empty()
  })
}

test "a folder that the server can't read takes a plain STOR, but no continuing" with scenarios {
  with_shared_folder(() => {
    (ann, folder) = (sign_in("ann"), each("s", "in"))
    ann.cut_off("STOR /{folder}/f", "abcdef")
    set_mode(folder, 0o300)
    expect ann.code("SIZE /{folder}/f") == 451 and ann.resume(2, "/{folder}/f", "x") == 451
    expect ann.send("APPE /{folder}/f", "x") == 451
    expect ann.upload("/{folder}/f", "new") == 226
    expect ann.code("MKD /s/d") == 257 and ann.rename("/s/a.csv", "/s/c.csv") == 250
  })
}

test "a plain STOR takes the place of an unfinished upload, for good" with scenarios {
  with_shared_folder(() => {
    ann = sign_in("ann")
    ann.cut_off("STOR /s/f", "yesterday")
    _socket = ann.begin("STOR /again/f", "new")
    expect sign_in("ann", "twin").size("/s/f") == 2
    power_loss()
    start_server()
    expect sign_in("ann", "later").size("/s/f") is none and contents_of(".uploads").is_empty()
  })
}

test "a transfer that has lost its place may finish, but isn't kept if it breaks" with scenarios {
  with_shared_folder(() => {
    (ann, twin) = (sign_in("ann"), sign_in("ann", "twin"))
    earlier = ann.begin("STOR /in/f", "earlier")
    twin.cut_off("STOR /in/f", "later")
    send_on(earlier, " still")
    if each(true, false) {
      ann.reset(earlier)
      expect contents_of("in").is_empty()
    } else {
      Net.close(earlier)
      expect code_of(ann.receive()) == 226 and contents_of("in") == ["earlier still"]
    }

    expect ann.size("/in/f") == 4 and contents_of(".uploads") == ["late"]
  })
}

test "an unfinished upload survives a restart, even one that cuts its transfer off" with scenarios {
  with_shared_folder(() => {
    write_file("data/.uploads/5f0c2b7e91d4a3865f0c2b7e91d4a386", "left by a crash")
    ann = sign_in("ann")
    socket = ann.begin("STOR /in/f", "012345")
    match each("shutdown", "crash", "power cut", "during", "during the sync") {
      "shutdown" => {
        ann.reset(socket)
        send_sigterm()
      }
      "crash" => {
        ann.reset(socket)
        kill()
      }
      "power cut" => {
        ann.reset(socket)
        power_loss()
      }
      "during" => send_sigterm()
      else => {
        // The data ends in time, but the ten seconds are up before it's on the disk.
        set_disk_fault(:slow(3s))
        _ = tasks.all(
          () => send_sigterm(),
          () => {
            wait(8s)
            Net.close(socket)
          },
        )
        set_disk_fault(:ok)
      }
    }

    start_server()
    expect sign_in("ann", "later").size("/in/f") == 5
    expect contents_of(".uploads") == ["01234"] and contents_of("in").is_empty()
  })
}

test "STOR after REST goes on from the bytes kept, for their owner alone" with scenarios {
  with_shared_folder(() => {
    (ann, bo) = (sign_in("ann"), sign_in("bo"))
    ann.cut_off("STOR /s/big", "012345")
    before = whole_disk()
    expect bo.resume(3, "/s/big", "x") == 554 and ann.resume(3, "/s/other", "x") == 554
    expect ann.resume(6, "/s/big", "x") == 554 and ann.resume(3, "/pub/big", "x") == 550
    expect ann.resume(999_999_999_999_999_999, "/s/big", "x") == 554
    expect ann.code("NLST") == 425 and whole_disk() == before

    expect ann.resume(3, "/again/big", "3456789") == 226
    expect bo.fetch("RETR /s/big") == "0123456789"
    expect ann.resume(3, "/s/big", "x") == 554 and contents_of(".uploads").is_empty()
  })
}

test "a continued upload can be broken off again, and loses only what it gave up" with scenarios {
  with_shared_folder(() => {
    ann = sign_in("ann")
    ann.cut_off("STOR /f", "012345")
    (offset, sent, kept) =
      each((5, "", "01234"), (5, "5", "01234"), (2, "", "01"), (2, "ab", "01a"))
    expect ann.code("REST {offset}") == 350
    ann.cut_off("STOR /f", sent)
    expect ann.size("/f") == kept.size
    expect ann.resume(kept.size, "/f", "!") == 226 and ann.fetch("RETR /f") == "{kept}!"
  })
}

test "a STOR whose data connection never opens counts as broken off" with scenarios {
  with_shared_folder(() => {
    ann = sign_in("ann")
    _ = ann.open_port()
    expect ann.code("STOR /f") == 150
    wait(30s)
    expect code_of(ann.receive()) == 425 and ann.size("/f") == 0
    expect contents_of(".uploads") == [""] and contents_of("ann").is_empty()
  })
}

test "a data connection that never opens costs none of the bytes kept" with scenarios {
  with_shared_folder(() => {
    ann = sign_in("ann")
    ann.cut_off("STOR /f", "012345")
    _ = ann.open_port()
    expect ann.code("REST 5") == 350 and ann.code("STOR /f") == 150
    wait(30s)
    expect code_of(ann.receive()) == 425 and ann.size("/f") == 5
  })
}

test "continuing is refused wherever a plain STOR is, with the same reply" with scenarios {
  with_shared_folder(() => {
    ann = sign_in("ann")
    expect ann.code("MKD /gone") == 257
    for path in ["/gone/f", "/d"] { ann.cut_off("STOR {path}", "012345") }
    expect ann.code("RMD /gone") == 250 and ann.code("MKD /d") == 257
    too_long = "/in/{"x".repeat(221)}"
    for path in ["/gone/f", "/d", "/s", "/pub/f", "/s/a.csv/f", "/in", "/in/d/f", too_long, `a\b`] {
      _ = ann.open_port()
      plain = ann.ask("STOR {path}")
      _ = ann.open_port()
      expect ann.code("REST 3") == 350 and ann.ask("STOR {path}") == plain
      _ = ann.open_port()
      expect ann.ask("APPE {path}") == plain
      expect code_of(plain) is 550 | 553 and ann.code("NLST") == 425
    }
  })
}

test "a finished file comes first, and a refusal makes no folder" with scenarios {
  with_server(() => {
    ann = sign_in("ann")
    before = whole_disk()
    expect ann.resume(1, "/pub/notes", "x") == 554 and whole_disk() == before

    write_file("data/home/ann/ten", "0123456789")
    ann.cut_off("STOR /ten", "xyz")
    expect ann.size("/ten") == 10 and ann.resume(2, "/ten", "z") == 554
    expect ann.fetch("RETR /ten") == "0123456789"
  })
}

test "in a drop box, the label has the time of the last attempt" with scenarios {
  with_shared_folder(() => {
    sign_in("ann").cut_off("STOR /in/f", "012345")
    wait(2h, jumps: 4)
    expect sign_in("ann", "later").resume(5, "/in/f", "5") == 226
    expect whole_disk().any((at, contents) => {
      at.starts_with("data/in/202703011100") and contents == "012345"
    })
  })
}

test "continuing breaks off a transfer that's still running, unless it's refused" with scenarios {
  with_shared_folder(() => {
    (ann, twin) = (sign_in("ann"), sign_in("ann", "twin"))
    earlier = ann.begin("STOR /live", "012345")
    expect twin.resume(6, "/live", "x") == 554 and ann.receive() == ""
    expect twin.code("REST 4") == 350
    later = twin.begin("STOR /live", "45")
    expect code_of(ann.receive()) == 426
    earlier.add("too late") catch _ {}
    send_on(later, "6789")
    expect twin.finish(later) == 226 and ann.fetch("RETR /live") == "0123456789"
  })
}

test "a transfer that has no data connection yet gives way too" with scenarios {
  with_shared_folder(() => {
    (ann, twin) = (sign_in("ann"), sign_in("ann", "twin"))
    ann.cut_off("STOR /f", "012345")
    _ = ann.open_port()
    expect ann.code("REST 5") == 350 and ann.code("STOR /f") == 150
    expect twin.resume(5, "/f", "5") == 226 and code_of(ann.receive()) == 426
    expect ann.fetch("RETR /f") == "012345"
  })
}

test "each partner appends to their own upload in a drop box" with scenarios {
  with_shared_folder(() => {
    (ann, bo) = (sign_in("ann"), sign_in("bo"))
    ann.cut_off("STOR /in/o.csv", "AAAA")
    bo.cut_off("STOR /in/o.csv", "BBBBBBB")
    expect contents_of("in").is_empty()
    expect ann.size("/in/o.csv") == 3 and bo.size("/in/o.csv") == 6
    expect ann.send("APPE /in/o.csv", "Aa") == 226 and contents_of("in") == ["AAAAa"]
    expect whole_disk().any((at, contents) => at.contains("-ann-") and contents == "AAAAa")
    expect ann.size("/in/o.csv") is none and bo.size("/in/o.csv") == 6
  })
}

test "APPE goes on from the size that it was told, whatever has arrived since" with scenarios {
  with_shared_folder(() => {
    (ann, twin) = (sign_in("ann"), sign_in("ann", "twin"))
    earlier = ann.begin("STOR /live", "012345")
    expect twin.size("/live") == 5
    send_on(earlier, "XY")
    if each(true, false) { expect twin.code("REST 2") == 350 }
    expect twin.send("APPE /live", "56789") == 226 and code_of(ann.receive()) == 426
    expect ann.fetch("RETR /live") == "0123456789"
  })
}

test "each SIZE is good for one APPE, which can be broken off too" with scenarios {
  with_shared_folder(() => {
    ann = sign_in("ann")
    ann.cut_off("STOR /r", "012345")
    expect ann.send("APPE /r", "x") == 554 and ann.size("/r") == 5
    ann.cut_off("APPE /r", "567")
    expect ann.send("APPE /r", "x") == 554 and ann.size("/r") == 7
    expect ann.list("/r*").is_empty() and ann.send("APPE /r", "789") == 226
    expect ann.fetch("RETR /r") == "0123456789"

    ann.cut_off("STOR /s/empty", "")
    expect ann.size("/s/empty") == 0 and ann.send("APPE /again/empty", "all") == 226
    expect ann.fetch("RETR /s/empty") == "all"
  })
}

test "APPE is refused after any other SIZE or APPE, even one that was refused" with scenarios {
  with_shared_folder(() => {
    ann = sign_in("ann")
    for path in ["/r", "/other"] { ann.cut_off("STOR {path}", "012345") }
    too_long = "x".repeat(9000)
    for verb in ["SIZE", "APPE"] {
      for argument in ["", " /other", " /s/a.csv", " /missing", ` a\b`, " {too_long}"] {
        expect ann.size("/r") == 5
        _ = ann.code("{verb}{argument}")
        expect ann.send("APPE /r", "x") == 554
      }
    }

    expect sign_in("ann", "twin").size("/r") == 5 and ann.send("APPE /r", "x") == 554
    expect contents_of(".uploads") == ["01234", "01234"]
  })
}

test "APPE is refused if the upload that SIZE told of has been replaced or cut shorter"
    with scenarios {
  with_shared_folder(() => {
    (ann, twin) = (sign_in("ann"), sign_in("ann", "twin"))
    ann.cut_off("STOR /r", "012345")
    expect ann.size("/r") == 5
    (offset, sent, code) = each((0, "another file", 554), (2, "23", 554), (2, "234567", 226))
    expect twin.code("REST {offset}") == 350
    twin.cut_off("STOR /r", sent)
    expect ann.send("APPE /r", "5") == code
    expect ann.fetch("RETR /r") == if code == 226 { "012345" } else { none }
  })
}

test "DELE in a drop box discards my unfinished upload, and nothing else" with scenarios {
  with_shared_folder(() => {
    (ann, bo) = (sign_in("ann"), sign_in("bo"))
    expect ann.upload("/in/o.csv", "AAAAa") == 226
    ann.cut_off("STOR /in/o.csv", "AAAA")
    bo.cut_off("STOR /in/o.csv", "BBBBBBB")
    expect bo.code("DELE /in/o.csv") == 250 and bo.code("DELE /in/o.csv") == 550
    power_loss()
    expect contents_of("in") == ["AAAAa"] and contents_of(".uploads") == ["AAA"]
  })
}

test "DELE removes both the file and the unfinished upload behind it" with scenarios {
  with_shared_folder(() => {
    write_file("data/s/ten", "0123456789")
    ann = sign_in("ann")
    ann.cut_off("STOR /s/ten", "xyz")
    expect ann.size("/s/ten") == 10 and ann.send("APPE /s/ten", "z") == 554
    expect ann.resume(2, "/s/ten", "z") == 554 and ann.fetch("RETR /s/ten") == "0123456789"
    expect ann.code("DELE /s/ten") == 250 and ann.size("/s/ten") is none
  })
}

test "DELE discards an upload whose folder is gone, or whose name a folder has taken"
    with scenarios {
  with_shared_folder(() => {
    ann = sign_in("ann")
    expect ann.code("MKD /gone") == 257
    for path in ["/gone/f", "/d"] { ann.cut_off("STOR {path}", "012345") }
    expect ann.code("RMD /gone") == 250 and ann.code("MKD /d") == 257
    for code in [250, 550] {
      expect ann.code("DELE /gone/f") == code and ann.code("DELE /d") == code
    }

    expect contents_of(".uploads").is_empty() and ann.code("CWD /d") == 250
  })
}

test "only its owner's rename to that name discards an upload, and only if it's made"
    with scenarios {
  with_shared_folder(() => {
    (ann, bo) = (sign_in("ann"), sign_in("bo"))
    ann.cut_off("STOR /s/f", "012345")
    expect bo.rename("/s/a.csv", "/s/f") == 250
    expect ann.code("MKD /d") == 257 and ann.rename("/d", "/s/f") == 550
    expect bo.code("DELE /s/f") == 250 and ann.size("/s/f") == 5
    expect ann.rename(each("/d", "/s/b.csv"), "/again/f") == 250
    power_loss()
    expect contents_of(".uploads").is_empty()
  })
}

test "a transfer goes on when its upload is discarded, but isn't kept if it breaks" with scenarios {
  with_shared_folder(() => {
    (ann, twin) = (sign_in("ann"), sign_in("ann", "twin"))
    socket = ann.begin("STOR /f", "012345")
    if each(true, false) {
      expect twin.rename("/s/a.csv", "/f") == 250 and twin.rename("/f", "/s/a.csv") == 250
    } else {
      expect twin.code("DELE /f") == 250
    }

    expect twin.size("/f") is none
    if each(true, false) {
      ann.reset(socket)
      expect twin.size("/f") is none
    } else {
      expect ann.finish(socket) == 226 and twin.fetch("RETR /f") == "012345"
    }

    expect contents_of(".uploads").is_empty()
  })
}

test "an unfinished upload lasts for twelve hours from its last break, across restarts"
    with scenarios {
  with_shared_folder(() => {
    sign_in("ann").cut_off("STOR /r", "012345")
    wait(each(0s, 6h), jumps: 6)
    ann = sign_in("ann", "again")
    expect ann.size("/r") == 5
    ann.cut_off("APPE /r", "567")
    wait(5h, jumps: 5)
    send_sigterm()
    start_server()
    expect sign_in("ann", "restarted").size("/r") == 7
    wait(6h + 58m, jumps: 7)
    late = sign_in("ann", "late")
    expect late.size("/r") == 7
    wait(3m)
    expect late.size("/r") is none
    wait(1h, jumps: 10)
    expect contents_of(".uploads").is_empty()
  })
}

test "an upload that has expired is gone, even before its space is freed" with scenarios {
  with_shared_folder(() => {
    ann = sign_in("ann")
    ann.cut_off("STOR /r", "012345")
    expect ann.size("/r") == 5
    move_clock(12h)
    expect ann.send("APPE /r", "x") == 554 and ann.resume(3, "/r", "x") == 554
    expect ann.size("/r") is none and contents_of(".uploads") == ["01234"]
    expect ann.code("DELE /r") == 550
  })
}

test "a running upload doesn't expire" with scenarios {
  with_shared_folder(() => {
    ann = sign_in("ann")
    socket = ann.begin("STOR /r", "0")
    move_clock(14h)
    for part in ["1", "2", "3"] {
      wait(50s)
      send_on(socket, part)
    }

    ann.reset(socket)
    expect ann.size("/r") == 3
  })
}

test "a partner has a hundred that aren't running, and the oldest goes first" with scenarios {
  with_shared_folder(() => {
    sign_in("ann").cut_off("STOR /s/hers", "ab")
    var bo = sign_in("bo")
    for index in 1..=100 { bo.cut_off("STOR /n{index}", "a") }
    if each(true, false) {
      send_sigterm()
      start_server()
      bo = sign_in("bo", "restarted")
    }

    // Neither a running upload nor its handover pushes one out.
    twin = sign_in("bo", "twin")
    _socket = twin.begin("STOR /live", "abc")
    expect bo.resume(2, "/live", "c") == 226 and code_of(twin.receive()) == 426
    expect bo.size("/n1") == 0

    bo.cut_off("STOR /n101", "a")
    expect bo.size("/n1") is none and bo.size("/n2") == 0 and bo.size("/n101") == 0
    expect contents_of(".uploads").size == 101 and sign_in("ann", "later").size("/s/hers") == 1

    expect bo.upload("/t", "t") == 226 and bo.rename("/t", "/n2") == 250 and bo.size("/n2") == 1
    expect bo.rename("/n2", "/t") == 250 and bo.size("/n2") is none
  })
}

// Like `try_send`, but it sends a REST along with the command, and may end with an ABOR. Returns
// all the replies.
fn try_resume(
  client: Client,
  socket: net.Conn,
  offset: Int,
  contents: Str,
  is_whole: Bool,
) -> Text {
  lines = "REST {offset}\r\nSTOR /in/f\r\n"
  heard = write_bytes_until(client.connection, lines, 1m, reply => {
    reply.is_closed() or reply.bytes().utf8_lossy().lines().any(line => not line.starts_with("350"))
  })
    .bytes()
    .utf8_lossy()
  if not heard.contains("150 ") { return heard }
  try_send_on(socket, contents)
  if not is_whole { return heard + client.ask("ABOR", timeout: 2m) }
  Net.close(socket)
  heard + client.receive(2m)
}

// Appends to whatever has survived a power cut, and returns the part of the file that came from it.
fn survivor_after_power_cut() -> Text? {
  power_loss()
  start_server()
  ann = sign_in("ann", "survivor")
  size = try ann.size("/in/f")
  expect ann.send("APPE /in/f", "!") == 226
  whole = contents_of("in").first_where(contents => contents.ends_with("!")) else panic("it's lost")
  expect whole.size == size + 1
  copy whole.trim_suffix("!")
}

test "whatever fails, what can be continued is the start of what was last sent" with scenarios {
  set_time_limit(120s)
  with_shared_folder(() => {
    main_host().edit_disk(disk => { disk.garbles_torn_writes = true })
    ann = sign_in("ann")
    ann.cut_off("STOR /in/f", "old bytes")
    (offset, is_whole) = (each(0, 4), each(true, false))
    socket = ann.open_data()
    heard = simulate(() => try_resume(ann, socket, offset, "and new ones", is_whole))
    sent = "old bytes"[..offset] + "and new ones"
    if survivor_after_power_cut() is some(kept) {
      expect (sent.starts_with(kept) and kept != sent)
        or (kept == "old byte" and not heard.contains("150 "))
    }

    delivered = contents_of("in").filter(contents => not contents.ends_with("!"))
    is_confirmed = heard.contains("226 Transfer complete")
    expect (delivered == [sent] and is_whole) or (delivered.is_empty() and not is_confirmed)
  })
}

test "whatever fails, an upload doesn't come back once its DELE is confirmed" with scenarios {
  with_shared_folder(() => {
    ann = sign_in("ann")
    ann.cut_off("STOR /in/f", "old bytes")
    reply = simulate(() => ann.ask("DELE /in/f", timeout: 1m))
    kept = survivor_after_power_cut()
    expect kept is none or (kept == "old byte" and not reply.starts_with("250"))
  })
}

test "a STOR is refused until the upload that it replaces is gone for good" with scenarios {
  with_shared_folder(() => {
    ann = sign_in("ann")
    ann.cut_off("STOR /f", "old bytes")
    set_disk_fault(:error)
    for _ in 0..2 { expect ann.send("STOR /f", "new") == 451 }
    set_disk_fault(:ok)
    expect ann.resume(3, "/f", "x") == 554 and ann.size("/f") is none
    expect ann.upload("/f", "new") == 226 and contents_of(".uploads").is_empty()
  })
}

test "of sessions that continue one upload at once, just one finishes it" with scenarios {
  set_time_limit(120s)
  with_shared_folder(() => {
    ann = sign_in("ann")
    socket = ann.begin("STOR /in/f", "012345")
    if each(true, false) { ann.reset(socket) }
    twins = [2, 4].map(offset => {
      twin = sign_in("ann", "from {offset}")
      (twin, twin.open_data(), offset)
    })

    heard = simulate(only: [], () => tasks.map(twins, ((twin, data, offset)) => {
      try_resume(twin, data, offset, "0123456789"[offset..], true)
    }))

    expect heard.count(replies => replies.contains("226 ")) == 1
    expect heard.count(replies => replies.contains("426 ") or replies.contains("554 ")) == 1
    expect contents_of("in") == ["0123456789"] and contents_of(".uploads").is_empty()
  })
}

test "a plain STOR wins over an upload that's being kept or continued on a slow disk"
    with scenarios {
  with_shared_folder(() => {
    (ann, twin, fresh) = (sign_in("ann"), sign_in("ann", "twin"), sign_in("ann", "fresh"))
    _socket = ann.begin("STOR /in/f", "old bytes")
    set_disk_fault(:slow(1s))
    _waiting = twin.open_data()
    expect twin.code("REST 8") == 350
    _ = write_bytes("twin", "STOR /in/f\r\n", 1ms)
    wait(500ms * each(0..14))  // Each sync of the handover is met by some choice.
    fresh.cut_off("STOR /in/f", "new")
    for connection in ["ann", "twin"] { close(connection) }
    wait(20s)
    set_disk_fault(:ok)
    expect contents_of(".uploads") == ["ne"] and survivor_after_power_cut() == "ne"
  })
}
