import server/scenarios { read_file, start_command, write_file }
import ./helpers/client { sign_in }
import ./helpers/servers { hash_of, start_server, usual_mounts, with_config }
import ./main

const sample_hash =
  "$argon2id$v=19$m=7168,t=5,p=1$75C/Xyd5zqXx3lmag8Obww$Q5e5Sm08TzPFpLe7qXyTrWw1/CsEFcn3WvM2WMW84Xo"

fn ann_with(path: Str, folder: Str) -> PartnerEntry {
  PartnerEntry {
    name: "ann",
    password_hash: sample_hash,
    folders: [FolderEntry { path, folder, access: :read_only }],
  }
}

fn problem_with(partners: [PartnerEntry]) -> Text? {
  _ = of_config(Config { partners: copy partners }) catch e { return "{e}" }
  none
}

expect problem_with([ann_with("/", "home/ann")]) is none

expect problem_with([ann_with("/a", "a"), ann_with("/b", "b")]) is some(problem)
  and problem.contains("listed twice")

test "a folder has to be plainly below the data folder" {
  folder = each("", ".", "..", "../x", "a/../../x", "/etc", "a//b", "a/", ".uploads")
  expect problem_with([ann_with("/", folder)]) is some(problem) and problem.contains("the folder")
}

test "a path has to be absolute and plainly spelled" {
  path = each("", "a", "/a/", "/a/../b", "/..", "/a\nb")
  expect problem_with([ann_with(path, "a")]) is some(problem) and problem.contains("the path")
}

test "a partner's folders can't share a path, or show one of their drop boxes" {
  (path, folder, expected) = each(
    ("/in", "other", "has two folders at /in"),
    ("/all", "shared", "could see into the drop box /in through /all"),
  )
  var ann = ann_with(path, folder)
  ann.folders.push(FolderEntry { path: "/in", folder: "shared/box", access: :drop_box })
  expect problem_with([ann]) is some(problem) and problem.contains(expected)
}

test "the server doesn't start with a damaged hash, and says whose it is" with scenarios {
  with_config(usual_mounts, () => {
    config = read_file("partners.json") else panic("it was just written")
    hash = config.split('"').filter(part => part.starts_with("$argon2"))[1]
    damaged: Text = each(hash[..hash.size - each(1, 4, 10)], "{hash} ", "$argon2")
    write_file("partners.json", config.replace(hash, damaged))
    server = start_command("--port 8090")
    expect server.wait_for_exit(1s) == 2 and server.stdout() == ""
    expect server.stderr().contains("the partner bo ")
    expect not server.stderr().contains("argon2")
      and not server.stderr().contains(hash.last_bytes(20).first_bytes(10))

    write_file("partners.json", config)
    start_server()
    _ = sign_in("bo")
  })
}

// Goes through the JSON, since a message could also come from reading that.
fn problem_with_hash(hash: Str) -> Text? {
  ann = json.object()
    .put("name", "ann")
    .put("password_hash", hash)
    .put("folders", List<Text>())
    .finish()
  problem_with(json.decode<Config>("\{\"partners\": [{ann}]}").partners) catch e { "{e}" }
}

test "whatever `hash` prints is accepted" with scenarios {
  scenarios.run(main.main, autostart: false, () => {
    for index in 0..100 { expect problem_with_hash(hash_of("partner {index}")) is none }
  })
}

test "a hash that's cut, or has a character too few, too many or out of place, is refused" {
  var damaged = List<Text>()
  for at in 0..=sample_hash.size {
    (start, rest) = (sample_hash[..at], sample_hash[at..])
    for extra in ["A", "1", "=", "$", " ", "\n", "é"] { damaged.push("{start}{extra}{rest}") }
    if rest.is_empty() { continue }
    damaged.append([copy start, copy rest[1..], "{start}{rest[1..]}"])
    for wrong in ["-", "_", ".", " ", "\n", "é"] { damaged.push("{start}{wrong}{rest[1..]}") }
  }

  // The message is always the same, so it can't show any of the hash.
  message = problem_with_hash("") else panic("an empty hash was accepted")
  for hash in damaged { expect (hash, problem_with_hash(hash)) == (hash, message) }
  expect message.contains("the partner ann ")
}
