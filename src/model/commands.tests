// Runs generated commands on the server and on the model, on one config and on random ones.
import random
import server/scenarios { write_file }
import ../helpers/client { Client, sign_in }
import ../helpers/disk { remove_folder, whole_disk }
import ../helpers/layouts { Who, pick, random_files, random_mounts, random_path }
import ../helpers/servers { start_server, usual_mounts, with_config, with_server }
import ./driver { check_both }
import ./rules { Model, Verb }

// Few enough that commands often meet, with some on each side of every attachment.
table Spelling | written: Str {
  file         | "a"
  folder       | "d"
  inner        | "d/a"
  unused       | "b"
  star         | "*"
  in_star      | "*/?"
  up           | ".."
  escape       | "../../../home/bo/a"
  public       | "/pub"
  in_public    | "/pub/a"
  price        | "/pub/prices/a"
  ann_project  | "/project"
  ann_plan     | "/project/./a"
  ann_drop     | "/pub/inbox/a"
  bo_home      | "/home/d/.."
  bo_project   | "/shared/project"
  bo_plan      | "/shared//project/a"
  above_drop   | "/shared/in"
  bo_drop      | "/shared/in/box/a"
}

// A whole rename is a step too, since RNFR and RNTO would seldom meet by chance.
type Step = single(Who, Verb, Spelling) | rename(Who, Spelling, Spelling)
type Steps = List<Step> where it.size <= 45

fn compare(steps: [Step]) {
  with_server(() => {
    for folder in ["home/ann", "home/bo", "prices", "shared/project", "shared/in/box"] {
      for file in ["{folder}/a", "{folder}/d/a"] { write_file("data/{file}", file) }
    }

    var model = Model { mounts: usual_mounts, disk: whole_disk() }
    clients = [sign_in("ann"), sign_in("bo")]
    for index, step in steps {
      commands: List<(Who, Verb, Spelling)> = match step {
        :single(who, verb, path) => [(who, verb, path)]
        :rename(who, from, to) => [(who, :rnfr, from), (who, :rnto, to)]
      }

      for (who, verb, path) in commands {
        check_both(edit model, clients[Int(who)], who, verb, path.written, "upload {index}")
      }
    }
  })
}

test "the server agrees with a plain model" (steps: Steps) with scenarios {
  set_time_limit(120s)
  compare(steps)
}

test "the server agrees with the model on every command at every path" with scenarios {
  set_time_limit(120s)
  (who, verb) = (each(Who.all), each(Verb.all))
  compare(Spelling.all.map(path => match verb {
    :rnfr => Step.rename(who, path, :unused)
    :rnto => Step.rename(who, if who is :ann { :ann_plan } else { :bo_plan }, path)
    else => Step.single(who, verb, path)
  }))
}

// Runs random commands on a random config, and then looks at all that each partner can see. With
// `loses_folders`, attached folders are now and then removed from the disk.
fn compare_on_random_config(seed: u64, loses_folders: Bool = false) {
  var rng = random.new(seed)
  mounts = random_mounts(edit rng)
  files = random_files(edit rng, mounts)
  var commands = List<(Who, Verb, Text)>()
  for _ in 0..220 {
    (who, verb) = (pick(edit rng, Who.all), pick(edit rng, Verb.all))
    commands.push((who, verb, random_path(edit rng, mounts, who)))
    if verb is :rnfr {
      commands.push((who, :rnto, random_path(edit rng, mounts, who)))
    }
  }

  with_config(mounts, () => {
    for file in files { write_file("data/{file}", file) }
    start_server()
    var model = Model { mounts, disk: whole_disk() }
    clients = [sign_in("ann"), sign_in("bo")]
    for index, (who, verb, path) in commands {
      if loses_folders and rng.chance(0.05) { lose(edit model, pick(edit rng, mounts).folder) }
      check_both(edit model, clients[Int(who)], who, verb, path, "upload {index}")
    }

    for who in Who.all { check_all_below(edit model, clients[Int(who)], who, "/") }
  })
}

fn lose(edit model: Model, folder: Str) {
  if model.disk.has("data/{folder}") { remove_folder(folder.trim_suffix("/")) }
  model.lose(folder)
}

fn check_all_below(edit model: Model, client: Client, who: Who, folder: Str) {
  check_both(edit model, client, who, :nlst, folder, "")
  for name in model.listed(who, folder) {
    if model.seen(who, "{folder}{name}/") == "folder" {
      check_all_below(edit model, client, who, "{folder}{name}/")
    } else {
      check_both(edit model, client, who, :retr, "{folder}{name}", "")
    }
  }
}

test "the server agrees with the model on forty configs" with scenarios {
  set_time_limit(120s)
  compare_on_random_config(u64(each(0..40)))
}

test "the server agrees with the model while attached folders go missing" with scenarios {
  set_time_limit(120s)
  compare_on_random_config(u64(each(0..20)), loses_folders: true)
}

test "the server agrees with the model on any config" (seed: u64) with scenarios {
  set_time_limit(120s)
  compare_on_random_config(seed)
}
