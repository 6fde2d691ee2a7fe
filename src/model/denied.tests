// Compares listings and dates while the server is denied a folder.
import server/scenarios
import ../helpers/client { sign_in }
import ../helpers/date_checks { expect_date }
import ../helpers/disk { deny }
import ../helpers/layouts { Who }
import ./dates { with_random_dates }

// The server is denied one folder on the disk, so it can't read that, or date what's inside.
fn compare_with_denied_folder(seed: u64, denied: Str) {
  with_random_dates(seed, (model, changed, started) => {
    if not changed.has(denied) { return }
    deny(denied.trim_prefix("data/").trim_suffix("/"))
    known = changed.filter((at, _) => at == denied or not at.starts_with(denied))
    for who in Who.all {
      client = sign_in(who.name)
      for path in model.folders_from(who, "/") {
        if model.location(who, path, ["read_only", "read_write"])?.starts_with(denied) == true {
          _ = client.open_port()
          expect client.code("LIST {path}") == 451
          continue
        }

        expect client.fetch("NLST {path}*") == model.matching(who, path, "*")
        for name in model.listed(who, path) {
          inner = "{path}{name}/"
          if model.seen(who, inner) != "folder" { continue }
          expect_date(client, ["{path}{name}"], model.date(who, inner, known, started))
        }
      }
    }
  })
}

test "a folder that the server is denied stops no listing outside it" with scenarios {
  set_time_limit(120s)
  compare_with_denied_folder(u64(each(0..30)), each("data/a/", "data/b/", "data/a/b/"))
}
