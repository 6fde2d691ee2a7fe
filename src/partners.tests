import server/scenarios { read_file, start_command, write_file }
import ./client { sign_in }
import ./main

fn ann_with(path: Str, folder: Str) -> PartnerEntry {
  PartnerEntry {
    name: "ann",
    password_hash: "$argon2id$",
    folders: [FolderEntry { path, folder, access: :read_only }],
  }
}

fn problem_with(partners: [PartnerEntry]) -> Text? {
  _ = of_config(Config { partners: copy partners }) catch e { return "{e}" }
  none
}

expect problem_with([ann_with("/", "home/ann")]) is none

expect problem_with([ann_with("/a", "a"), ann_with("/b", "b")]) is some(problem)
  and problem.contains("listed twice")

test "a folder has to be plainly below the data folder" {
  folder = each("", ".", "..", "../x", "a/../../x", "/etc", "a//b", "a/", ".uploads")
  expect problem_with([ann_with("/", folder)]) is some(problem) and problem.contains("the folder")
}

test "a path has to be absolute and plainly spelled" {
  path = each("", "a", "/a/", "/a/../b", "/..", "/a\nb")
  expect problem_with([ann_with(path, "a")]) is some(problem) and problem.contains("the path")
}

test "a partner's folders can't share a path, or show one of their drop boxes" {
  (path, folder, expected) = each(
    ("/in", "other", "has two folders at /in"),
    ("/all", "shared", "could see into the drop box /in through /all"),
  )
  var ann = ann_with(path, folder)
  ann.folders.push(FolderEntry { path: "/in", folder: "shared/box", access: :drop_box })
  expect problem_with([ann]) is some(problem) and problem.contains(expected)
}

test "the server doesn't start with a damaged hash, and says whose it is" with scenarios {
  scenarios.run(main.main, autostart: false, () => {
    client.write_config()
    config = read_file("partners.json") else panic("it was just written")
    hash = config.split('"').filter(part => part.starts_with("$argon2"))[1]
    damaged: Text = each(hash[..hash.size - each(1, 4, 10)], "{hash} ", "$argon2")
    write_file("partners.json", config.replace(hash, damaged))
    server = start_command("--port 8090")
    expect server.wait_for_exit(1s) == 2 and server.stdout() == ""
    expect server.stderr().contains("the partner bo ")
    expect not server.stderr().contains("argon2")
      and not server.stderr().contains(hash.last_bytes(20).first_bytes(10))

    write_file("partners.json", config)
    client.start_server()
    _ = sign_in("bo")
  })
}
