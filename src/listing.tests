import server/scenarios { write_file }
import ./helpers/client { sign_in }
import ./helpers/servers { with_server, with_shared_folder }

test "a listing merges the disk's entries with the folders that are attached there" with scenarios {
  with_server(() => {
    write_file("data/home/ann/zebra.txt", "12345")
    write_file("data/home/ann/pub", "hidden by the fixed folder")
    write_file("data/home/ann/project/hidden", "")
    write_file("data/shared/project/plan", "")
    ann = sign_in("ann")
    expect ann.list("") == ["project", "pub", "zebra.txt"]
    expect ann.list("pub") == ["pub/inbox", "pub/prices"]
    expect ann.list("/project/") == ["/project/plan"]
    expect ann.fetch("LIST -la")?.lines().last_items(2) == [
      "drwxr-xr-x 1 ftp ftp            0 Mar 01 09:00 pub",
      "-rw-r--r-- 1 ftp ftp            5 Mar 01 09:00 zebra.txt",
    ]
  })
}

test "a tree with nothing attached at its root lists the way to its folders" with scenarios {
  with_server(() => { expect sign_in("bo").list("") == ["home", "pub", "shared"] })
}

test "a listing can be of one file, or of those that match a pattern" with scenarios {
  with_server(() => {
    for name in ["a.csv", "b.csv", "c.txt"] { write_file("data/prices/{name}", "") }
    ann = sign_in("ann")
    expect ann.list("pub/prices/c.txt") == ["pub/prices/c.txt"]
    expect ann.code("CWD pub") == 250
    expect ann.list("-1 prices/*.csv") == ["prices/a.csv", "prices/b.csv"]
    expect ann.list("prices/?.pdf").is_empty()
    for missing in ["prices/d.csv", "nowhere/*", "*/a.csv", "prices/c.txt/"] {
      expect ann.fetch("NLST {missing}") is none
    }
  })
}

test "a file that's named like a pattern is one match among the others" with scenarios {
  with_shared_folder(() => {
    expect sign_in("ann").upload("/s/*.csv", "odd") == 226
    bo = sign_in("bo")
    expect bo.list("/s/*.csv") == ["/s/*.csv", "/s/a.csv", "/s/b.csv"]
    expect bo.fetch("LIST /s/*.csv")?.lines().size == 3
    expect bo.code("DELE /s/*.csv") == 250
    expect bo.list("/s") == ["/s/a.csv", "/s/b.csv"]
  })
}

test "a folder that's named like a pattern is only listed with a slash after it" with scenarios {
  with_shared_folder(() => {
    (ann, bo) = (sign_in("ann"), sign_in("bo"))
    expect ann.code("MKD /s/*") == 257 and ann.upload("/s/*/z", "") == 226
    expect bo.list("/s/*") == ["/s/*", "/s/a.csv", "/s/b.csv"]
    expect bo.list("/s/*/") == ["/s/*/z"]
    expect bo.code("CWD /s/*") == 250 and bo.list("") == ["z"]
  })
}

test "a name or a pattern that begins with a dash isn't taken for flags" with scenarios {
  with_server(() => {
    for name in ["-old.csv", "keep.csv"] { write_file("data/home/ann/{name}", "") }
    expect sign_in("ann").list(each("-old*", "-old.csv", "-la -old*")) == ["-old.csv"]
  })
}

test "a listing selects the same with or without ./ in front, but for flags" with scenarios {
  with_server(() => {
    for name in ["-", "-.", "-a", "-é", "a", "a-", "--/a"] {
      write_file("data/home/ann/{name}", "")
    }

    ann = sign_in("ann")
    signs: List<Str> = ["", "-", "a", ".", "*", "/", "é"]
    first = each("-", "a", ".", "*", "é")
    for written in signs.flat_map(second => signs.map(third => "{first}{second}{third}")) {
      is_flags = written is "-a" | "-aa"
      expected = ann.fetch(if is_flags { "NLST ." } else { "NLST ./{written}" })
      listed = ann.fetch("NLST {written}")
      expect listed?.lines().map(line => "./{line}\r\n").join("") == expected
    }
  })
}

test "a listing is sorted by its names' bytes, and has those that begin with a dot" with scenarios {
  with_server(() => {
    for name in ["é", "q", ".profile", "Z", "pub.txt", "pu"] {
      write_file("data/home/ann/{name}", "")
    }

    expect sign_in("ann").list(each("", "-t", "*"))
      == [".profile", "Z", "project", "pu", "pub", "pub.txt", "q", "é"]
  })
}

test "a name on the disk can't add a line to a listing" with scenarios {
  with_server(() => {
    write_file("data/prices/a\r\nb", "")
    expect sign_in("ann").list("/pub/prices").is_empty()
  })
}
