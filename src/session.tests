import tasks
import server/scenarios { power_loss, read_file, write_bytes, write_file }
import ./client { code_of, sign_in, with_server }
import ./layouts { with_shared_folder }

test "a file or a folder is renamed, even into another attached folder" with scenarios {
  with_server(() => {
    write_file("data/home/ann/drafts/plan.tmp", "tea")
    ann = sign_in("ann")
    expect ann.code("CWD drafts") == 250
    expect ann.rename("plan.tmp", "plan") == 250
    expect ann.rename(".", "../project/final") == 250
    expect read_file("data/shared/project/final/plan") == "tea"
    expect ann.list("/") == ["/project", "/pub"]
  })
}

test "any line between RNFR and RNTO cancels the rename" with scenarios {
  with_server(() => {
    write_file("data/home/ann/old", "tea")
    ann = sign_in("ann")
    too_long = "NOOP {"x".repeat(9000)}"
    refused: [Str] = ["", "DANCE", too_long, "USER bo", "RNFR", "RNFR missing", "RNTO", "RNTO pub"]
    for between in refused + ["NOOP", "PWD", "CWD .", "TYPE I", "EPSV", "ABOR"] {
      expect ann.code("RNFR old") == 350
      _ = ann.code(between)
      expect ann.code("RNTO new") == 503
    }

    expect read_file("data/home/ann/old") == "tea"
  })
}

test "a line cancels the rename even if it's unreadable, or all three arrive together"
    with scenarios {
  with_server(() => {
    write_file("data/home/ann/old", "tea")
    _ = sign_in("ann")
    (between, expected): (List<u8>, List<Int>) = each(
      ([], [350, 250]),
      (concat(["\n"]), [350, 500, 503]),
      (concat([[0xff, 0xf4], "\r\n"]), [350, 500, 503]),
      (concat(["N", [0xff], "\r\n"]), [350, 501, 503]),
      (concat(["RETR\r\n"]), [350, 501, 503]),
      (concat(["LIST\r\n"]), [350, 425, 503]),
      (concat(["ABOR\r"]), [350, 226, 503]),
    )
    replies = write_bytes("ann", concat(["RNFR old\r\n", between, "RNTO new\r\n"]), 1s)
    expect replies.bytes().utf8_lossy().lines().map(line => code_of(line)) == expected
    expect (read_file("data/home/ann/new") == "tea") == between.is_empty()
  })
}

test "RNTO goes with the latest RNFR of its own session, once" with scenarios {
  with_server(() => {
    for name in ["a", "b"] { write_file("data/home/ann/{name}", name) }
    (ann, twin) = (sign_in("ann"), sign_in("ann", "twin"))
    expect ann.code("RNTO c") == 503
    expect ann.code("RNFR a") == 350 and ann.code("RNFR b") == 350
    expect twin.code("RNTO c") == 503
    expect ann.code("RNTO c") == 250
    expect ann.code("RNTO d") == 503
    expect ann.list("?") == ["a", "c"] and ann.fetch("RETR c") == "b"
  })
}

test "a rename can't replace anything, or touch what's read-only or attached" with scenarios {
  with_server(() => {
    for path in ["home/ann/a", "home/ann/b", "home/ann/folder/c", "prices/list"] {
      write_file("data/{path}", path)
    }

    ann = sign_in("ann")
    for to in ["a", "b", "folder", "missing/a", "b/a", "pub", "project", "pub/prices/a"] {
      expect ann.rename("a", to) == 550
    }

    for from in ["pub/prices/list", "pub", "project", "/", "missing"] {
      expect ann.code("RNFR {from}") == 550
    }

    expect ann.rename("folder", "folder/inner") == 550
    expect sign_in("bo").code("RNFR shared/project") == 550
    expect ann.list("") == ["a", "b", "folder", "project", "pub"]
    expect ann.fetch("RETR b") == "home/ann/b"
  })
}

test "of two renames at once, to one name or from one, just one happens" with scenarios {
  with_server(() => {
    for name in ["a", "b"] { write_file("data/shared/project/{name}", name) }
    (ann, bo) = (sign_in("ann"), sign_in("bo"))
    (from, to) = each(("b", "c"), ("a", "d"))
    expect ann.code("RNFR project/a") == 350 and bo.code("RNFR shared/project/{from}") == 350
    (first, second) = simulate(only: [], () => {
      tasks.all(() => ann.code("RNTO project/c"), () => bo.code("RNTO shared/project/{to}"))
    })

    expect (first, second) is (250, 550) | (550, 250)
    contents = ann.list("project").map(path => ann.fetch("RETR {path}") else "gone")
    expect contents.sorted() == ["a", "b"]
  })
}

test "a rename that was confirmed survives a power cut" with scenarios {
  with_shared_folder(() => {
    ann = sign_in("ann")
    expect ann.upload("/t", "x") == 226
    expect ann.rename("/t", "/u") == 250
    power_loss()
    client.start_server()
    after = sign_in("ann", "after")
    expect after.fetch("RETR /u") == "x" and after.code("SIZE /t") == 550
  })
}
