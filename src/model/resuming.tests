// Compares uploads that are cut off and continued.
import random
import server/scenarios
import ../helpers/client { sign_in }
import ../helpers/disk { whole_disk }
import ../helpers/layouts { Who, pick }
import ../helpers/servers { usual_mounts, with_server }
import ./driver { check_both }
import ./rules { Model, Verb }

// The places are so few that the commands often meet.
fn compare_resuming(seed: u64) {
  var rng = random.new(seed)
  paths: List<List<Text>> = [
    ["/project/a", "/project/d", "/project/d/a", "/pub/inbox/a", "/pub/a", "/pub/prices/a"],
    ["/shared/project/a", "/shared/project/d", "/shared/project/d/a", "/shared/in/box/a"],
  ]
  verbs = Verb.all[..] + [Verb.cut_stor, :cut_stor, :cut_stor, :cut_appe, :appe, :dele, :rnfr]
  with_server(() => {
    var model = Model { mounts: usual_mounts, disk: whole_disk() }
    clients = [sign_in("ann"), sign_in("bo")]
    for index in 0..200 {
      (who, verb) = (pick(edit rng, Who.all), pick(edit rng, verbs))
      (client, path) = (clients[Int(who)], pick(edit rng, paths[Int(who)]))
      if verb is :appe | :cut_appe and rng.chance(0.8) {
        check_both(edit model, client, who, :size, path, "")
      }

      if rng.chance(0.4) {
        offset = rng.below(6)
        expect client.code("REST {offset}") == 350
        model.restart(who, offset)
      }

      check_both(edit model, client, who, verb, path, "{index}abcde".first_bytes(rng.below(8)))
      if verb is :rnfr {
        check_both(edit model, client, who, :rnto, pick(edit rng, paths[Int(who)]), "")
      }
    }
  })
}

test "the server agrees with the model on twenty runs of resuming" with scenarios {
  set_time_limit(120s)
  compare_resuming(u64(each(0..20)))
}
