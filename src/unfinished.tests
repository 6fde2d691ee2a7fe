import server/scenarios {
  close, kill, power_loss, send_sigterm, set_disk_fault, wait, write_bytes, write_file,
}
import ./client { code_of, contents_of, send_on, sign_in, start_server, whole_disk }
import ./layouts { with_shared_folder }

test "an upload that's broken off is kept for its owner's SIZE, and for nothing else"
    with scenarios {
  with_shared_folder(() => {
    (ann, bo) = (sign_in("ann"), sign_in("bo"))
    ann.cut_off("STOR /s/big", "012345")
    expect ann.size("/s/big") == 5 and ann.size("/again/big") == 5
    expect ann.list("/s") == ["/s/a.csv", "/s/b.csv"] and ann.fetch("RETR /s/big") is none
    expect ann.code("MDTM /s/big") == 550 and ann.code("RNFR /s/big") == 550
    expect bo.size("/s/big") is none and bo.code("DELE /s/big") == 550
    expect contents_of(".uploads") == ["01234"]
  })
}

test "however an upload breaks off, it's kept without its last byte" with scenarios {
  with_shared_folder(() => {
    ann = sign_in("ann")
    (sent, kept) = each(("", 0), ("a", 0), ("abc", 2))
    socket = ann.begin("STOR /f", sent)
    expect sign_in("ann", "during").size("/f") == kept
    match each("reset", "stall", "abort", "hang up", "die") {
      "reset" => ann.reset(socket)
      "stall" => wait(61s)
      "abort" => expect ann.code("ABOR") == 426
      "hang up" => close("ann")
      else => {
        Net.close(socket)
        close("ann")
      }
    }

    wait(1s)
    expect sign_in("ann", "after").size("/f") == kept
    expect contents_of(".uploads") == [sent[..kept]] and contents_of("ann").is_empty()
  })
}

test "an upload that the disk refused isn't kept" with scenarios {
  with_shared_folder(() => {
    ann = sign_in("ann")
    socket = ann.begin("STOR /f", "012345")
    (fault, is_reset, code): (scenarios.DiskFault, Bool, Int) =
      each((:full, false, 452), (:error, false, 451), (:error, true, 426))
    set_disk_fault(fault)
    send_on(socket, "6789")
    if is_reset { Net.reset_on_close(socket) }
    Net.close(socket)
    expect code_of(ann.receive()) == code
    set_disk_fault(:ok)
    expect ann.size("/f") is none and contents_of(".uploads").is_empty()
  })
}

test "SIZE only tells of an unfinished upload where a STOR would be accepted" with scenarios {
  with_shared_folder(() => {
    (ann, bo) = (sign_in("ann"), sign_in("bo"))
    expect ann.code("MKD /s/d") == 257
    ann.cut_off("STOR /s/d/f", "012345")
    expect bo.code("RMD /s/d") == 250 and ann.size("/s/d/f") is none
    expect bo.code("MKD /s/d") == 257 and ann.size("/s/d/f") == 5
    expect bo.code("MKD /s/d/f") == 257 and ann.size("/s/d/f") is none
    expect bo.code("RMD /s/d/f") == 250 and ann.size("/s/d/f") == 5

    send_sigterm()
    layouts.write_config([
      layouts.Mount { who: :ann, path: "/s/", folder: "s/", access: "read_only" },
      layouts.Mount { who: :ann, path: "/moved/", folder: "s/d/", access: "read_write" },
    ])
    start_server()
    later = sign_in("ann", "later")
    expect later.size("/s/d/f") is none and later.size("/moved/f") == 5
  })
}

test "a plain STOR takes the place of an unfinished upload, for good" with scenarios {
  with_shared_folder(() => {
    ann = sign_in("ann")
    ann.cut_off("STOR /s/f", "yesterday")
    _socket = ann.begin("STOR /again/f", "new")
    expect sign_in("ann", "twin").size("/s/f") == 2
    power_loss()
    start_server()
    expect sign_in("ann", "later").size("/s/f") is none and contents_of(".uploads").is_empty()
  })
}

test "a transfer that has lost its place may finish, but isn't kept if it breaks" with scenarios {
  with_shared_folder(() => {
    (ann, twin) = (sign_in("ann"), sign_in("ann", "twin"))
    earlier = ann.begin("STOR /in/f", "earlier")
    twin.cut_off("STOR /in/f", "later")
    send_on(earlier, " still")
    if each(true, false) {
      ann.reset(earlier)
      expect contents_of("in").is_empty()
    } else {
      Net.close(earlier)
      expect code_of(ann.receive()) == 226 and contents_of("in") == ["earlier still"]
    }

    expect ann.size("/in/f") == 4 and contents_of(".uploads") == ["late"]
  })
}

test "an unfinished upload survives a restart, even one that cuts its transfer off" with scenarios {
  with_shared_folder(() => {
    write_file("data/.uploads/5f0c2b7e91d4a3865f0c2b7e91d4a386", "left by a crash")
    ann = sign_in("ann")
    socket = ann.begin("STOR /in/f", "012345")
    match each("shutdown", "crash", "power cut", "during", "during the sync") {
      "shutdown" => {
        ann.reset(socket)
        send_sigterm()
      }
      "crash" => {
        ann.reset(socket)
        kill()
      }
      "power cut" => {
        ann.reset(socket)
        power_loss()
      }
      "during" => send_sigterm()
      else => {
        // The data ends in time, but the ten seconds are up before it's on the disk.
        set_disk_fault(:slow(3s))
        _ = tasks.all(
          () => send_sigterm(),
          () => {
            wait(8s)
            Net.close(socket)
          },
        )
        set_disk_fault(:ok)
      }
    }

    start_server()
    expect sign_in("ann", "later").size("/in/f") == 5
    expect contents_of(".uploads") == ["01234"] and contents_of("in").is_empty()
  })
}
