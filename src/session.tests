import file_details
import tasks
import server/scenarios { checkpoint, main_host, power_loss, read_file, write_bytes, write_file }
import ./helpers/client { code_of, read_to_end, sign_in }
import ./helpers/disk { whole_disk }
import ./helpers/servers { start_server, with_server, with_shared_folder }

test "a file or a folder is renamed, even into another attached folder" with scenarios {
  with_server(() => {
    write_file("data/home/ann/drafts/plan.tmp", "tea")
    ann = sign_in("ann")
    expect ann.code("CWD drafts") == 250
    expect ann.rename("plan.tmp", "plan") == 250
    expect ann.rename(".", "../project/final") == 250
    expect read_file("data/shared/project/final/plan") == "tea"
    expect ann.list("/") == ["/project", "/pub"]
  })
}

test "any line between RNFR and RNTO cancels the rename" with scenarios {
  with_server(() => {
    write_file("data/home/ann/old", "tea")
    ann = sign_in("ann")
    too_long = "NOOP {"x".repeat(9000)}"
    refused: [Str] = ["", "DANCE", too_long, "USER bo", "RNFR", "RNFR missing", "RNTO", "RNTO pub"]
    for between in refused + ["NOOP", "PWD", "CWD .", "TYPE I", "EPSV", "ABOR"] {
      expect ann.code("RNFR old") == 350
      _ = ann.code(between)
      expect ann.code("RNTO new") == 503
    }

    expect read_file("data/home/ann/old") == "tea"
  })
}

test "a line cancels the rename even if it's unreadable, or all three arrive together"
    with scenarios {
  with_server(() => {
    write_file("data/home/ann/old", "tea")
    _ = sign_in("ann")
    (between, expected): (List<u8>, List<Int>) = each(
      ([], [350, 250]),
      (concat(["\n"]), [350, 500, 503]),
      (concat([[0xff, 0xf4], "\r\n"]), [350, 500, 503]),
      (concat(["N", [0xff], "\r\n"]), [350, 501, 503]),
      (concat(["RETR\r\n"]), [350, 501, 503]),
      (concat(["LIST\r\n"]), [350, 425, 503]),
      (concat(["ABOR\r"]), [350, 226, 503]),
    )
    replies = write_bytes("ann", concat(["RNFR old\r\n", between, "RNTO new\r\n"]), 1s)
    expect replies.bytes().utf8_lossy().lines().map(line => code_of(line)) == expected
    expect (read_file("data/home/ann/new") == "tea") == between.is_empty()
  })
}

test "RNTO goes with the latest RNFR of its own session, once" with scenarios {
  with_server(() => {
    for name in ["a", "b"] { write_file("data/home/ann/{name}", name) }
    (ann, twin) = (sign_in("ann"), sign_in("ann", "twin"))
    expect ann.code("RNTO c") == 503
    expect ann.code("RNFR a") == 350 and ann.code("RNFR b") == 350
    expect twin.code("RNTO c") == 503
    expect ann.code("RNTO c") == 250
    expect ann.code("RNTO d") == 503
    expect ann.list("?") == ["a", "c"] and ann.fetch("RETR c") == "b"
  })
}

test "a rename can't replace a folder, or touch what's read-only or attached" with scenarios {
  with_server(() => {
    for path in ["home/ann/a", "home/ann/b", "home/ann/folder/c", "prices/list"] {
      write_file("data/{path}", path)
    }

    ann = sign_in("ann")
    for to in ["a", "folder", "missing/a", "b/a", "pub", "project", "pub/prices/a"] {
      expect ann.rename("a", to) == 550
    }

    for from in ["pub/prices/list", "pub", "project", "/", "missing"] {
      expect ann.code("RNFR {from}") == 550
    }

    expect ann.rename("folder", "folder/inner") == 550
    expect sign_in("bo").code("RNFR shared/project") == 550
    expect ann.list("") == ["a", "b", "folder", "project", "pub"]
    expect ann.fetch("RETR b") == "home/ann/b"
  })
}

test "a file replaces another, even in another attached folder" with scenarios {
  with_shared_folder(() => {
    ann = sign_in("ann")
    for day in ["day1", "day2"] {
      expect ann.upload("/orders.tmp", day) == 226
      expect ann.rename("/orders.tmp", "/orders.csv") == 250
      expect ann.fetch("RETR /orders.csv") == day and ann.code("SIZE /orders.tmp") == 550
    }

    expect ann.upload("/n", "new") == 226
    expect ann.rename("/n", "/s/a.csv") == 250
    expect sign_in("bo").fetch("RETR /s/a.csv") == "new"
  })
}

test "any other name that's taken is refused, and nothing changes" with scenarios {
  with_shared_folder(() => {
    ann = sign_in("ann")
    expect ann.upload("/orders.csv", "day2") == 226
    expect ann.code("MKD /d") == 257 and ann.code("MKD /e") == 257
    main_host().run_function(() => {
      {
        file_details.make_symlink("../s/b.csv", "data/ann/ln")
        file_details.make_symlink("nowhere", "data/ann/dangling")
        file_details.make_pipe("data/ann/pipe", 0o600)
        file_details.make_hard_link("data/ann/orders.csv", "data/ann/twin")
      } catch e {
        panic("{e}")
      }
    })

    before = whole_disk()
    for to in ["/d", "/ln", "/dangling", "/pipe", "/pub/p.csv", "/in/x", "/orders.csv", "/twin"] {
      expect ann.rename("/orders.csv", to) == 550
    }

    for to in ["/orders.csv", "/e", "/ln"] { expect ann.rename("/d", to) == 550 }
    expect ann.rename("/s/a.csv", "/again/a.csv") == 550
    expect whole_disk() == before
  })
}

test "nothing is replaced if a line came between RNFR and RNTO" with scenarios {
  with_shared_folder(() => {
    ann = sign_in("ann")
    expect ann.upload("/orders.csv", "day2") == 226 and ann.upload("/t", "x") == 226
    expect ["RNFR /t", "NOOP", "RNTO /orders.csv"].map(line => ann.code(line)) == [350, 200, 503]
    expect ann.fetch("RETR /orders.csv") == "day2" and ann.fetch("RETR /t") == "x"
  })
}

test "a download that's under way finishes with the contents that were replaced" with scenarios {
  with_shared_folder(() => {
    old_contents = "old ".repeat(250_000)  // too much to be sent until the client reads
    write_file("data/s/a.csv", old_contents)
    (ann, bo) = (sign_in("ann"), sign_in("bo"))
    socket = bo.open_data()
    expect bo.code("RETR /s/a.csv") == 150
    expect ann.upload("/n", "new") == 226 and ann.rename("/n", "/s/a.csv") == 250
    expect bo.receive() == ""
    expect read_to_end(socket) == old_contents and code_of(bo.receive()) == 226
  })
}

test "of two renames at once, from one name or of folders to one, just one happens" with scenarios {
  with_server(() => {
    (inside, from, to) = each(("/file", "b", "c"), ("/file", "a", "d"), ("", "a", "d"))
    for name in ["a", "b"] { write_file("data/shared/project/{name}{inside}", name) }
    (ann, bo) = (sign_in("ann"), sign_in("bo"))
    expect ann.code("RNFR project/a") == 350 and bo.code("RNFR shared/project/{from}") == 350
    (first, second) = simulate(only: [], () => {
      tasks.all(() => ann.code("RNTO project/c"), () => bo.code("RNTO shared/project/{to}"))
    })

    expect (first, second) is (250, 550) | (550, 250)
    contents = ann.list("project").map(path => ann.fetch("RETR {path}{inside}") else "gone")
    expect contents.sorted() == ["a", "b"]
  })
}

test "of two files that are renamed to one name at once, one replaces the other" with scenarios {
  with_shared_folder(() => {
    (ann, bo) = (sign_in("ann"), sign_in("bo"))
    expect ann.code("RNFR /s/a.csv") == 350 and bo.code("RNFR /s/b.csv") == 350
    codes = simulate(only: [], () => tasks.map([ann, bo], who => who.code("RNTO /s/c")))
    expect codes == [250, 250] and ann.list("/s") == ["/s/c"]
    expect ann.fetch("RETR /s/c") is some("s/a.csv" | "s/b.csv")
  })
}

test "a rename that was confirmed survives a power cut, whether or not it replaced a file"
    with scenarios {
  with_shared_folder(() => {
    var ann = sign_in("ann")
    expect ann.upload("/orders.csv", "day2") == 226 and ann.upload("/t", "x") == 226
    for (from, to) in [("/t", "/u"), ("/u", "/orders.csv"), ("/orders.csv", "/s/a.csv")] {
      expect ann.rename(from, to) == 250
      power_loss()
      start_server()
      ann = sign_in("ann", "after {to}")
      expect ann.fetch("RETR {to}") == "x" and ann.code("SIZE {from}") == 550
    }
  })
}

test "whatever fails, a replaced file is old or new, and new if the rename was confirmed"
    with scenarios {
  with_shared_folder(() => {
    ann = sign_in("ann")
    (to, stored) = each(("/orders.csv", "data/ann/orders.csv"), ("/s/a.csv", "data/s/a.csv"))
    expect ann.upload(to, "old") == 226 and ann.upload("/t", "the new one") == 226
    expect ann.code("RNFR /t") == 350
    reply = simulate(() => ann.ask("RNTO {to}", timeout: 1m))
    power_loss()
    (source, destination) = (read_file("data/ann/t"), read_file(stored))
    if reply.starts_with("250") {
      expect destination == "the new one" and source is none
    } else {
      expect destination == "the new one" or (destination == "old" and source == "the new one")
    }
  })
}

test "the old names of the folder commands do the same as the new ones" with scenarios {
  with_shared_folder(() => {
    ann = sign_in("ann")
    expect ann.ask("XMKD d") == "257 \"/d\" was created.\r\n"
    expect ann.code("XCWD d") == 250
    expect ann.ask("XPWD") == "257 \"/d\" is the current folder.\r\n"
    expect ann.code("XCUP") == 250 and ann.code("XRMD d") == 250
    expect ann.code("CWD d") == 550
  })
}

test "transfers of files, renames and removals are logged" with scenarios {
  with_shared_folder(() => {
    ann = sign_in("ann")
    since = checkpoint()
    expect ann.code("MKD /d") == 257 and ann.upload("/d/a", "tea") == 226
    expect ann.fetch("RETR /d/a") == "tea"
    expect ann.rename("/d/a", "/d/b") == 250 and ann.code("DELE /d/b") == 250
    expect ann.upload("/in/o", "order") == 226
    left = whole_disk().filter((_, contents) => contents == "order").keys()[0]
    expect since.log_lines() == [
      `"ann" uploaded /d/a`,
      `"ann" downloaded /d/a`,
      `"ann" renamed /d/a to /d/b`,
      `"ann" removed /d/b`,
      "\"ann\" left /in/o as {left.trim_prefix("data/in/").trim_suffix("/")}",
    ]
  })
}
