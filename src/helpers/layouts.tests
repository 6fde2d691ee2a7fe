// Random configs for two partners, with disks and paths to match. They all use the same few names,
// so attachments often overlap, both in a tree and on the disk.
import random { Rng }
import ./servers { Mount }

pub type Who = ann | bo

// "ab" would be taken for a part of "a" by anything that compared paths as text.
const mount_paths: List<Text> = ["/", "/a/", "/b/", "/ab/", "/a/a/", "/a/b/", "/b/a/", "/a/b/a/"]
const folders: List<Text> = ["a/", "b/", "ab/", "a/a/", "a/b/", "b/a/", "a/b/a/"]
const accesses: List<Text> = ["read_only", "read_write", "read_write", "drop_box"]
pub const path_names: List<Text> = ["a", "b", "ab", "f", "new"]

pub fn pick<T: Copy>(edit rng: Rng, choices: [T]) -> T { choices[rng.below(choices.size)] }

// Adds to `first`, and leaves out whatever the server should refuse to start with.
pub fn random_mounts(edit rng: Rng, first: [Mount] = []) -> List<Mount> {
  var mounts = copy first
  for _ in 0..rng.between(4, 16) {
    mount = Mount {
      who: pick(edit rng, Who.all).name,
      path: pick(edit rng, mount_paths),
      folder: pick(edit rng, folders),
      access: pick(edit rng, accesses),
    }

    if not mounts.any(other => clashes(mount, other)) { mounts.push(mount) }
  }

  rng.shuffle(edit mounts)
  mounts
}

fn clashes(one: Mount, other: Mount) -> Bool {
  one.who == other.who and (one.path == other.path or reveals(one, other) or reveals(other, one))
}

fn reveals(window: Mount, box: Mount) -> Bool {
  if box.access != "drop_box" or window.access == "drop_box" { return false }
  window.folder.starts_with(box.folder)
    or (box.folder.strip_prefix(window.folder) is some(below) and box.path != window.path + below)
}

// Files for some of the folders, whether they're attached or not. A file may have the name of a
// folder in someone's tree, unless that folder is needed on the disk.
pub fn random_files(edit rng: Rng, mounts: [Mount]) -> List<Text> {
  var files = List<Text>()
  for folder in folders + ["outside/"] {
    if files.any(file => folder.starts_with("{file}/")) { continue }
    for name in ["f", pick(edit rng, ["a", "b", "ab"])] {
      is_needed = mounts.any(each => each.folder.starts_with("{folder}{name}/"))
      if not is_needed and rng.chance(0.7) { files.push("{folder}{name}") }
    }
  }

  files
}

// A path that starts at one of the partner's attachments, or else is usually relative.
pub fn random_path(edit rng: Rng, mounts: [Mount], who: Who) -> Text {
  starts = mounts.filter(each => each.who == who.name).map(each => each.path) + ["/", "../../"]
  var path = if rng.chance(0.3) { "" } else { pick(edit rng, starts) }
  if rng.chance(0.3) { path.add("{pick(edit rng, path_names + [".", ".."])}/") }
  path + pick(edit rng, path_names + ["f", ".."])
}
