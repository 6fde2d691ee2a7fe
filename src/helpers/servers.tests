// Configures and starts the server for a scene, which runs the real main on a simulated network,
// disk and clock.
import json { Json }
import server/scenarios { becomes_true, checkpoint, run_command, start, write_file }
import ../main

// One folder in a partner's tree. Both the path and the folder end with a slash.
pub data Mount { who: Text, path: Text, folder: Text, access: Text }

// Each partner has a home and the price lists, and they share a project. Both have a drop box,
// which for bo lies over a part of a folder that he can write to.
pub const usual_mounts: List<Mount> = [
  Mount { who: "ann", path: "/", folder: "home/ann/", access: "read_write" },
  Mount { who: "ann", path: "/pub/prices/", folder: "prices/", access: "read_only" },
  Mount { who: "ann", path: "/pub/inbox/", folder: "shared/in/box/", access: "drop_box" },
  Mount { who: "ann", path: "/project/", folder: "shared/project/", access: "read_write" },
  Mount { who: "bo", path: "/home/", folder: "home/bo/", access: "read_write" },
  Mount { who: "bo", path: "/pub/prices/", folder: "prices/", access: "read_only" },
  Mount { who: "bo", path: "/shared/in/box/", folder: "shared/in/box/", access: "drop_box" },
  Mount { who: "bo", path: "/shared/", folder: "shared/", access: "read_write" },
]

// A plainer config, in which the partners share /s and the drop box /in. Ann also has /s at /again.
const shared_folder_mounts: List<Mount> = [
  Mount { who: "ann", path: "/", folder: "ann/", access: "read_write" },
  Mount { who: "ann", path: "/s/", folder: "s/", access: "read_write" },
  Mount { who: "ann", path: "/again/", folder: "s/", access: "read_write" },
  Mount { who: "ann", path: "/pub/", folder: "pub/", access: "read_only" },
  Mount { who: "ann", path: "/in/", folder: "in/", access: "drop_box" },
  Mount { who: "bo", path: "/", folder: "bo/", access: "read_write" },
  Mount { who: "bo", path: "/s/", folder: "s/", access: "read_write" },
  Mount { who: "bo", path: "/in/", folder: "in/", access: "drop_box" },
]

pub fn password_of(partner: Str) -> Text { "the secret of {partner}" }

pub fn hash_of(partner: Str) -> Text {
  run_command("hash", input: "{password_of(partner)}\n").stdout.trim()
}

// The config as README.md describes it. These aren't the server's own types, so that a field
// that's renamed there fails the tests.
data ConfigJson is Json { partners: List<PartnerJson> }
data PartnerJson is Json { name: Text, password_hash: Text, folders: List<FolderJson> }
data FolderJson is Json { path: Text, folder: Text, access: Text }

// It lists ann and bo even if they have no folders, and then whoever else has one.
pub fn write_config(mounts: [Mount]) {
  var listed: List<Text> = ["ann", "bo"]
  for mount in mounts { listed.push_unique(mount.who) }
  partners = listed.map(name => {
    folders = mounts.filter(each => each.who == name).map(each => FolderJson {
      path: "/{each.path.trim_chars("/")}",
      folder: each.folder.trim_suffix("/"),
      access: each.access,
    })

    PartnerJson { name, password_hash: hash_of(name), folders }
  })

  write_file("partners.json", json.encode(ConfigJson { partners }))
}

// `start` doesn't wait for the server to set up its folders.
pub fn start_server(flags: List<Text> = []) {
  since = checkpoint()
  start(["--port", "8090"] + flags)
  expect becomes_true(5s, () => since.output().contains("listening"))
}

// The scene has to start the server itself.
pub fn with_config(mounts: [Mount], scene: fn()) {
  scenarios.run(main.main, autostart: false, () => {
    write_config(mounts)
    scene()
  })
}

pub fn with_server(flags: List<Text> = [], scene: fn()) {
  with_config(usual_mounts, () => {
    start_server(flags)
    scene()
  })
}

// /s holds a.csv and b.csv, and /pub holds p.csv.
pub fn start_with_shared_folder() {
  write_config(shared_folder_mounts)
  for file in ["s/a.csv", "s/b.csv", "pub/p.csv"] { write_file("data/{file}", file) }
  start_server()
}

pub fn with_shared_folder(scene: fn()) {
  scenarios.run(main.main, autostart: false, () => {
    start_with_shared_folder()
    scene()
  })
}
