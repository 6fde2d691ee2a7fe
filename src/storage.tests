import tasks
import server/scenarios {
  count_files_containing, kill, main_host, power_loss, read_file, set_disk_fault, start_command,
  wait, write_file,
}
import ./helpers/client { code_of, send_on, sign_in }
import ./helpers/disk { contents_of, whole_disk }
import ./helpers/servers { start_server, usual_mounts, with_config, with_server }

test "an upload is on the disk once it's confirmed, and replaces the old file" with scenarios {
  with_server(() => {
    ann = sign_in("ann")
    expect ann.upload("project/plan", "the first plan\n") == 226
    expect ann.upload("project/plan", "second\r\n") == 226
    expect ann.upload("empty", "") == 226
    expect sign_in("bo").fetch("RETR shared/project/plan") == "second\r\n"

    power_loss()
    expect read_file("data/shared/project/plan") == "second\r\n"
    expect read_file("data/home/ann/empty") == ""
  })
}

test "an upload needs a folder that's there and attached for writing" with scenarios {
  with_server(() => {
    write_file("data/prices/list", "old")
    write_file("data/home/bo/folder/file", "")
    bo = sign_in("bo")
    for path in ["pub/prices/list", "pub/new", "new", "home", "home/folder", "home/missing/new"] {
      expect bo.upload(path, "new") == 550
    }

    expect bo.upload("home/folder/file/new", "new") == 550
    expect count_files_containing("new") == 0
  })
}

test "a fixed folder takes uploads, though it wasn't on the disk" with scenarios {
  with_server(() => {
    ann = sign_in("ann")
    expect ann.upload("/pub/notes", "tea") == 226
    expect ann.list("/pub") == ["/pub/inbox", "/pub/notes", "/pub/prices"]
    expect read_file("data/home/ann/pub/notes") == "tea"
  })
}

test "an unfinished upload can't be seen, and a crash leaves nothing of it" with scenarios {
  with_server(() => {
    write_file("data/shared/project/plan", "old")
    ann = sign_in("ann")
    _socket = ann.begin("STOR project/plan", "half ".repeat(120_000))
    expect count_files_containing("half") == 1
    bo = sign_in("bo")
    expect bo.list("shared/project") == ["shared/project/plan"]
    expect bo.fetch("RETR shared/project/plan") == "old"

    has_crashed = each(true, false)
    if has_crashed {
      kill()
      start_server()
    } else {
      wait(61s)
      expect code_of(ann.receive()) == 426
    }

    expect count_files_containing("half") == contents_of(".uploads").size
    expect count_files_containing("half") == if has_crashed { 0 } else { 1 }
    expect read_file("data/shared/project/plan") == "old"
  })
}

test "a full disk refuses an upload, and keeps the old file" with scenarios {
  with_server(() => {
    ann = sign_in("ann")
    expect ann.upload("notes", "old") == 226
    set_disk_fault(:full)
    expect ann.upload("notes", "new") == 452
    expect ann.fetch("RETR notes") == "old"
    set_disk_fault(:ok)
    expect ann.upload("notes", "new") == 226
  })
}

test "uploads to one name at once leave one of them whole" with scenarios {
  with_server(() => {
    uploads = [
      (sign_in("ann"), "project/plan", "ann's"),
      (sign_in("bo"), "shared/project/plan", "bo"),
    ]
    codes =
      simulate(only: [], () => tasks.map(uploads, ((who, path, text)) => who.upload(path, text)))
    expect codes == [226, 226]
    expect read_file("data/shared/project/plan") is some("ann's" | "bo")
  })
}

test "of two uploads at once, the last to finish wins, whichever began first" with scenarios {
  with_server(() => {
    if each(true, false) { write_file("data/shared/project/plan", "old") }
    (ann, bo) = (sign_in("ann"), sign_in("bo"))
    clients = [ann, bo]
    sockets = [ann.begin("STOR project/plan", ""), bo.begin("STOR shared/project/plan", "")]
    for part in ["all of ", "this plan"] {
      for index, socket in sockets { send_on(socket, "{index}: {part}") }
    }

    for index in each([0, 1], [1, 0]) {
      expect clients[index].finish(sockets[index]) == 226
      expect read_file("data/shared/project/plan") == "{index}: all of {index}: this plan"
    }
  })
}

test "whatever fails, a file is old or new, and new if it was confirmed" with scenarios {
  with_server(() => {
    ann = sign_in("ann")
    expect ann.upload("notes", "old") == 226
    socket = ann.open_data()
    code = simulate(() => ann.try_send(socket, "STOR notes", "the new notes"))
    power_loss()
    saved = read_file("data/home/ann/notes")
    expect saved == "the new notes" or (saved == "old" and code != 226)
  })
}

test "a second server can't use the same data folder" with scenarios {
  with_server(() => { expect start_command("--port 8091").wait_for_exit(1s) == 3 })
}

test "the server doesn't start on a disk that ignores case" with scenarios {
  with_config(usual_mounts, () => {
    main_host().edit_disk(disk => { disk.ignores_case = true })
    expect start_command("").wait_for_exit(1s) == 2
  })
}

test "folders are made one at a time, and removed only when empty" with scenarios {
  with_server(() => {
    ann = sign_in("ann")
    expect ann.code("MKD a/b") == 550
    expect ann.ask("MKD a") == "257 \"/a\" was created.\r\n"
    expect ann.code("MKD a") == 550
    expect ann.upload("a/file", "tea") == 226
    expect ann.code("MKD a/file") == 550
    for refused in ["RMD a", "DELE a", "RMD a/file", "DELE a/missing"] {
      expect ann.code(refused) == 550
    }

    expect ann.code("DELE a/file") == 250
    expect ann.code("DELE a") == 550
    expect ann.code("RMD a") == 250
    expect ann.list("") == ["project", "pub"]
  })
}

test "whatever fails, a folder is there if it was confirmed, and leaves no draft" with scenarios {
  with_server(() => {
    ann = sign_in("ann")
    reply = simulate(() => ann.ask("MKD new", timeout: 1m))
    power_loss()
    start_server()
    disk = whole_disk()
    expect disk.get("data/home/ann/new/") == "folder" or not reply.starts_with("257")
    expect disk.keys().filter(path => path.starts_with("data/.uploads/")) == ["data/.uploads/"]
  })
}

test "of two partners who make one folder at once, just one is told that it was made"
    with scenarios {
  with_server(() => {
    (ann, bo) = (sign_in("ann"), sign_in("bo"))
    codes = simulate(only: [], () => {
      tasks.all(() => ann.code("MKD project/lock"), () => bo.code("MKD shared/project/lock"))
    })

    expect codes is (257, 550) | (550, 257)
  })
}

test "nothing is made or removed in a read-only folder" with scenarios {
  with_server(() => {
    write_file("data/prices/list", "old")
    ann = sign_in("ann")
    expect ann.code("CWD pub/prices") == 250
    for refused in ["MKD new", "DELE list", "RMD .", "RMD .."] { expect ann.code(refused) == 550 }
    expect ann.list("") == ["list"]
  })
}

test "nobody can remove a folder that's attached for someone else" with scenarios {
  with_server(() => {
    expect sign_in("bo").ask("RMD shared/project") == Refusal.fixed_folder.reply().encode()
    expect sign_in("ann").upload("project/plan", "tea") == 226
  })
}
