// Makes two changes at once on the server, and in each order on the model.
import net
import tasks
import server/scenarios { write_file }
import ../helpers/client { Client, sign_in }
import ../helpers/disk { whole_disk }
import ../helpers/layouts { Who }
import ../helpers/servers { usual_mounts, with_server }
import ./driver { outcome_of, run_on_server }
import ./rules { Model, Verb }

// Changes in the folder that ann and bo share, which holds just `file`, `other` and the empty
// `folder`.
table Change    | verb: Verb | path: Str    | source: Str {
  make          | :mkd       | "new"        | ""
  make_inside   | :mkd       | "folder/new" | ""
  remove_folder | :rmd       | "folder"     | ""
  remove_file   | :dele      | "file"       | ""
  move_folder   | :rnto      | "new"        | "folder"
  move_file     | :rnto      | "new"        | "file"
  move_inside   | :rnto      | "folder/new" | "file"
  move_onto     | :rnto      | "other"      | "file"
  move_back     | :rnto      | "file"       | "other"
  upload        | :stor      | "new"        | ""
  upload_inside | :stor      | "folder/new" | ""
  replace       | :stor      | "file"       | ""
}

// Does all of a change but its last step, which is the one that takes effect. Returns an upload's
// data connection.
fn begin(edit model: Model, client: Client, who: Who, project: Str, change: Change) -> net.Conn? {
  expect client.code("CWD {project}") == 250 and model.run(who, :cwd, project, "", "") == "done"
  if change.verb is :rnto {
    expect client.code("RNFR {change.source}") == 350
    expect model.run(who, :rnfr, change.source, "", "") == "done"
  }

  if change.verb is :stor { client.begin("STOR {change.path}", who.name) } else { none }
}

fn finish(client: Client, change: Change, upload: net.Conn?, delay: Duration) -> Text {
  if upload is some(socket) { return outcome_of(client.finish(socket)) }
  _ = tasks.sleep(delay)
  run_on_server(client, change.verb, change.path, "")
}

test "two changes at once end as if one had come after the other" with scenarios {
  set_time_limit(120s)
  with_server(() => {
    for name in ["file", "other"] { write_file("data/shared/project/{name}", "old {name}") }
    (ann, bo) = (sign_in("ann"), sign_in("bo"))
    expect ann.code("MKD project/folder") == 257
    var model = Model { mounts: usual_mounts, disk: whole_disk() }
    first = each(Change.all)
    changes = [first, each(Change.all[Int(first)..])]  // The partners have the same rights here.
    hers = begin(edit model, ann, :ann, "/project", changes[0])
    his = begin(edit model, bo, :bo, "/shared/project", changes[1])

    // The server waits this long after an upload's end, in case its client hangs up.
    delay = if changes.any(change => change.verb is :stor) { 20ms } else { 0s }
    (anns, bos) = simulate(only: [], () => {
      tasks.all(
        () => finish(ann, changes[0], hers, delay),
        () => finish(bo, changes[1], his, delay),
      )
    })

    orders: List<List<Who>> = [[:ann, :bo], [:bo, :ann]]
    allowed = orders.map(order => {
      var after = copy model
      var outcomes: List<Text> = ["", ""]
      for who in order {
        change = changes[Int(who)]
        outcomes[Int(who)] = after.run(who, change.verb, change.path, who.name, "")
      }

      (outcomes, after.disk)
    })

    expect allowed.has(([anns, bos], whole_disk()))
  })
}
