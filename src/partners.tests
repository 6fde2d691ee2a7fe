fn ann_with(path: Str, folder: Str) -> PartnerEntry {
  PartnerEntry {
    name: "ann",
    password_hash: "$argon2id$",
    folders: [FolderEntry { path, folder, access: :read_only }],
  }
}

fn problem_with(partners: [PartnerEntry]) -> Text? {
  _ = of_config(Config { partners: copy partners }) catch e { return "{e}" }
  none
}

expect problem_with([ann_with("/", "home/ann")]) is none

expect problem_with([ann_with("/a", "a"), ann_with("/b", "b")]) is some(problem)
  and problem.contains("listed twice")

test "a folder has to be plainly below the data folder" {
  folder = each("", ".", "..", "../x", "a/../../x", "/etc", "a//b", "a/", ".uploads")
  expect problem_with([ann_with("/", folder)]) is some(problem) and problem.contains("the folder")
}

test "a path has to be absolute and plainly spelled" {
  path = each("", "a", "/a/", "/a/../b", "/..", "/a\nb")
  expect problem_with([ann_with(path, "a")]) is some(problem) and problem.contains("the path")
}
