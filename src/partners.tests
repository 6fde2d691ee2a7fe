fn ann_with(path: Str, folder: Str) -> PartnerEntry {
  PartnerEntry {
    name: "ann",
    password_hash: "$argon2id$",
    folders: [FolderEntry { path, folder, access: :read_only }],
  }
}

fn problem_with(partners: [PartnerEntry]) -> Text? {
  _ = of_config(Config { partners: copy partners }) catch e { return "{e}" }
  none
}

expect problem_with([ann_with("/", "home/ann")]) is none

expect problem_with([ann_with("/a", "a"), ann_with("/b", "b")]) is some(problem)
  and problem.contains("listed twice")

test "a folder has to be plainly below the data folder" {
  folder = each("", ".", "..", "../x", "a/../../x", "/etc", "a//b", "a/", ".uploads")
  expect problem_with([ann_with("/", folder)]) is some(problem) and problem.contains("the folder")
}

test "a path has to be absolute and plainly spelled" {
  path = each("", "a", "/a/", "/a/../b", "/..", "/a\nb")
  expect problem_with([ann_with(path, "a")]) is some(problem) and problem.contains("the path")
}

test "a partner's folders can't share a path, or show one of their drop boxes" {
  (path, folder, expected) = each(
    ("/in", "other", "has two folders at /in"),
    ("/all", "shared", "could see into the drop box /in through /all"),
  )
  var ann = ann_with(path, folder)
  ann.folders.push(FolderEntry { path: "/in", folder: "shared/box", access: :drop_box })
  expect problem_with([ann]) is some(problem) and problem.contains(expected)
}
