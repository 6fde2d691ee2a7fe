// Compares the listings for every short pattern.
import server/scenarios { write_file }
import ../helpers/client { sign_in }
import ../helpers/disk { whole_disk }
import ../helpers/servers { usual_mounts, with_server }
import ./driver { run_on_server }
import ./rules { Model }

// Every name of one to three characters, of which at least one is a wildcard.
fn short_patterns() -> List<Text> {
  signs: List<Str> = ["", "a", "é", "*", "?"]
  written =
    signs.flat_map(first => signs.flat_map(second => signs.map(third => "{first}{second}{third}")))
  Set.of(written.filter(name => name.has('*') or name.has('?'))).keys()
}

test "a pattern lists what the model does, when every pattern is also a name" with scenarios {
  set_time_limit(120s)
  with_server(() => {
    ending = each("", "/inner")  // They're all files, or all folders.
    for name in short_patterns() + ["a", "é", "aé", "aaa"] {
      write_file("data/home/ann/{name}{ending}", "")
    }

    var model = Model { mounts: usual_mounts, disk: whole_disk() }
    ann = sign_in("ann")
    (before, after) = each(("", ""), ("/", ""), ("", "/"), ("", "/*"))
    for pattern in short_patterns() {
      written = "{before}{pattern}{after}"
      expect run_on_server(ann, :nlst, written, "") == model.run(:ann, :nlst, written, "", "")
    }
  })
}
