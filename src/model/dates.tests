// Compares every folder's date, on random configs with random dates.
import random
import server/scenarios { write_file }
import ../helpers/client { sign_in }
import ../helpers/date_checks { expect_date, start_and_wait }
import ../helpers/disk { remove_folder, set_date, whole_disk }
import ../helpers/layouts { Who, random_files, random_mounts }
import ../helpers/servers { with_config }
import ./rules { Model }

// Some folders are removed, and the rest get dates on both sides of the start, with some ties.
// The scene is given the model, and the `changed` and `started` that its dates need.
pub fn with_random_dates(seed: u64, scene: fn(Model, Map<Text, Text>, Text)) {
  var rng = random.new(seed)
  mounts = random_mounts(edit rng)
  files = random_files(edit rng, mounts)
  with_config(mounts, () => {
    for file in files { write_file("data/{file}", file) }
    started = start_and_wait()
    for mount in mounts {
      if rng.chance(0.1) and whole_disk().has("data/{mount.folder}") {
        remove_folder(mount.folder.trim_suffix("/"))
      }
    }

    model = Model { mounts, disk: whole_disk() }
    var changed = Map<Text, Text>()
    for at, contents in model.disk {
      if contents == "folder" and at.strip_prefix("data/") is some(folder) and folder != "" {
        year = rng.between(2015, 2030)
        set_date(folder.trim_suffix("/"), "{year}-05-06T07:08:09Z")
        changed[at] = "{year}0506070809"
      }
    }

    scene(model, changed, started)
  })
}

fn compare_dates(seed: u64) {
  with_random_dates(seed, (model, changed, started) => {
    for who in Who.all {
      client = sign_in(who.name)
      for path in model.folders_from(who, "/") {
        written = "/{path.trim_chars("/")}"
        expect_date(client, [written], model.date(who, path, changed, started))

        // Whatever the model says, it's no earlier than an attached folder that it leads to.
        for mount in model.mounts.filter(
          each => each.who == who.name and each.path.starts_with(path)
        ) {
          expect client.ask("MDTM {written}") >= client.ask("MDTM {mount.path}")
        }
      }
    }
  })
}

test "every folder has the model's date on sixty configs" with scenarios {
  set_time_limit(120s)
  compare_dates(u64(each(0..60)))
}

test "every folder has the model's date on any config" (seed: u64) with scenarios {
  set_time_limit(120s)
  compare_dates(seed)
}
