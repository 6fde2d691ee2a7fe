import file_details
import server/scenarios { main_host, write_file }
import ./helpers/client { connect, sign_in }
import ./helpers/servers { with_server }

test "nothing can be seen before signing in" with scenarios {
  with_server(() => {
    guest = connect("guest")
    expect guest.code("USER ann") == 331
    for line in ["PWD", "CWD /pub", "CDUP", "SIZE a", "MDTM a"] { expect guest.code(line) == 530 }
  })
}

test "relative names start at the current folder, across attachments" with scenarios {
  with_server(() => {
    write_file("data/prices/2027/list.csv", "12345")
    write_file("data/home/ann/notes", "123")
    ann = sign_in("ann")
    expect ann.current_folder() == "/"
    expect ann.code("CWD pub/prices/2027") == 250
    expect ann.ask("SIZE list.csv") == "213 5\r\n"
    expect ann.ask("MDTM ./list.csv").starts_with("213 2027030109")
    expect ann.ask("SIZE ../../../notes") == "213 3\r\n"
    expect ann.code("CDUP") == 250
    expect ann.current_folder() == "/pub/prices"
  })
}

test "a refused CWD leaves the current folder as it was" with scenarios {
  with_server(() => {
    write_file("data/home/ann/notes", "123")
    ann = sign_in("ann")
    expect ann.code("CWD pub") == 250
    expect ann.code("CWD /notes") == 550
    expect ann.code("CWD /notes/deeper") == 550
    expect ann.code("CWD missing") == 550
    expect ann.code("CWD") == 501
    expect ann.code("SIZE prices") == 550
    expect ann.current_folder() == "/pub"
  })
}

test "a quote in the current folder's name is doubled" with scenarios {
  with_server(() => {
    write_file(`data/home/ann/a "b"/c`, "")
    ann = sign_in("ann")
    expect ann.code(`CWD a "b"`) == 250
    expect ann.ask("PWD").starts_with(`257 "/a ""b""" `)
  })
}

test "no path reaches another partner's home or the server's files" with scenarios {
  with_server(() => {
    write_file("data/home/bo/secret", "123")
    ann = sign_in("ann")
    for path in ["../bo/secret", "/../../home/bo/secret", "/project/../../../../partners.json"] {
      expect ann.code("SIZE {path}") == 550
    }

    expect ann.code("CDUP") == 250
    expect ann.current_folder() == "/"
  })
}

test "a symbolic link leads nowhere" with scenarios {
  with_server(() => {
    write_file("data/home/bo/secret", "123")
    main_host().run_function(() => {
      {
        file_details.make_symlink("../bo", "data/home/ann/door")
        file_details.make_symlink("../bo/secret", "data/home/ann/window")
      } catch e {
        panic("{e}")
      }
    })

    ann = sign_in("ann")
    for line in ["CWD door", "SIZE door/secret", "SIZE window"] { expect ann.code(line) == 550 }
  })
}

test "an attachment hides what the outer folder has under its name" with scenarios {
  with_server(() => {
    write_file("data/home/ann/project/hidden", "123")
    write_file("data/home/ann/pub", "a file")
    ann = sign_in("ann")
    expect ann.code("SIZE project/hidden") == 550
    expect ann.code("SIZE pub") == 550
    expect ann.code("CWD pub") == 250
  })
}
