import io
import tasks
import server/scenarios {
  count_files_containing, kill, main_host, power_loss, read_file, wait, write_file,
}
import ./helpers/client { Client, sign_in }
import ./helpers/disk { contents_of, whole_disk }
import ./helpers/servers { Mount, start_server, with_config, with_server }

fn names_in_box() -> List<Text> {
  main_host().run_function(() => io.list_names("data/shared/in/box") catch e { panic("{e}") })
}

test "files that are left under one name are all kept, labeled with their senders" with scenarios {
  with_server(() => {
    senders = [
      (sign_in("ann"), "pub/inbox"),
      (sign_in("ann", "twin"), "pub/inbox"),
      (sign_in("bo"), "shared/in/box"),
    ]
    codes = simulate(only: [], () => {
      tasks.map(senders, ((who, box)) => who.upload("{box}/order.csv", "sent by {who.connection}"))
    })

    expect codes == [226, 226, 226]
    for (who, _) in senders {
      expect count_files_containing("sent by {who.connection}") == 1
    }

    left = names_in_box()
    expect left.all(name => name.starts_with("202703010900") and name.ends_with("-order.csv"))
    expect left.map(name => name.split('-').get(1) else "").sorted() == ["ann", "ann", "bo"]
  })
}

// Every reply to an attempt to find out about `name`, from inside the drop box.
fn probe(bo: Client, name: Str) -> List<Text> {
  var replies = List<Text>()
  for verb in ["SIZE", "MDTM", "RETR", "LIST", "NLST", "CWD", "DELE", "RMD", "MKD", "RNFR"] {
    _ = bo.open_port()
    replies.push(bo.ask("{verb} {name}"))
  }

  expect bo.code("RNFR /home/mine") == 350
  replies.push(bo.ask("RNTO {name}"))
  expect replies.all(reply => reply.starts_with("550"))
  for line in ["LIST", "NLST *", "LIST .."] { replies.push(bo.fetch(line) else "refused") }
  expect bo.upload("{name}/inner", "") == 550
  expect bo.upload(name, "") == 226
  replies
}

test "every reply is the same, whatever is in the drop box" with scenarios {
  with_server(() => {
    write_file("data/home/bo/mine", "")
    bo = sign_in("bo")
    expect bo.code("CWD shared/in/box") == 250
    when_empty = probe(bo, "order.csv")

    expect sign_in("ann").upload("pub/inbox/order.csv", "ann's order") == 226
    write_file("data/shared/in/box/order.csv", "put there by hand")
    write_file("data/shared/in/box/folder/inner", "put there by hand")
    for name in names_in_box() { expect probe(bo, name) == when_empty }
    expect bo.list("").is_empty()
    expect count_files_containing("ann's order") == 1
    expect count_files_containing("put there by hand") == 2
  })
}

test "a drop box can't be moved out from under its attachment" with scenarios {
  with_server(() => {
    bo = sign_in("bo")
    expect bo.rename(each("shared/in", "shared/in/box"), "shared/mine") == 550
  })
}

test "a name that's too long for its label is refused before the transfer" with scenarios {
  with_server(() => {
    bo = sign_in("bo")
    expect bo.upload("shared/in/box/{"x".repeat(220)}", "") == 226
    expect bo.upload("shared/in/box/{"x".repeat(221)}", "") == 553
  })
}

test "whatever fails, a file is left whole or not at all, and whole if it was confirmed"
    with scenarios {
  with_server(() => {
    ann = sign_in("ann")
    socket = ann.open_data()
    code = simulate(() => ann.try_send(socket, "STOR pub/inbox/order", "the whole order"))
    power_loss()
    left = names_in_box().map(name => read_file("data/shared/in/box/{name}") else "unreadable")
    expect left == ["the whole order"] or (left.is_empty() and code != 226)
  })
}

fn move_on_disk(from: Str, to: Str) {
  main_host().run_function(() => {
    io.Folder.open_to_edit("data").rename_new(from, to) catch e { panic("{e}") }
  })
}

test "an upload to a drop box that's gone is refused, and leaves no trace" with scenarios {
  mounts = [
    Mount { who: "ann", path: "/", folder: "ann/", access: "read_write" },
    Mount { who: "ann", path: "/in/", folder: "ann/in/", access: "drop_box" },
    Mount { who: "bo", path: "/in/", folder: "ann/in/", access: "drop_box" },
  ]
  with_config(mounts, () => {
    start_server()
    (ann, bo) = (sign_in("ann"), sign_in("bo"))
    bo.cut_off("STOR /in/part", "abcdef")
    expect bo.size("/in/part") == 5
    move_on_disk("ann/in", "away")
    (date, disk) = (ann.ask("MDTM /"), whole_disk())

    wait(2s)
    expect bo.upload("/in/x", "x") == 550 and bo.upload("/in/part", "x") == 550
    expect bo.send("APPE /in/part", "x") == 550 and bo.resume(2, "/in/part", "x") == 550
    expect bo.size("/in/part") is none
    expect whole_disk() == disk and ann.ask("MDTM /") == date

    move_on_disk("away", "ann/in")
    expect bo.size("/in/part") == 5 and bo.upload("/in/x", "x") == 226
    expect bo.send("APPE /in/part", "fgh") == 226
    expect contents_of("ann/in") == ["abcdefgh", "x"]
  })
}

test "a drop box that goes during an upload isn't made again until the next start" with scenarios {
  with_server(() => {
    ann = sign_in("ann")
    socket = ann.begin("STOR /pub/inbox/order", "tea")
    move_on_disk("shared/in", "away")
    expect ann.finish(socket) == 550 and not whole_disk().has("data/shared/in/")

    kill()
    start_server()
    expect sign_in("ann", "again").upload("/pub/inbox/order", "tea") == 226
  })
}
