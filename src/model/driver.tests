// Runs the model's commands on the server, and compares the two.
import ../helpers/client { Client, send_on }
import ../helpers/disk { whole_disk }
import ../helpers/layouts { Who }
import ./rules { Model, Verb, name_of, parent_of }

pub fn run_on_server(client: Client, verb: Verb, written: Str, contents: Str) -> Text {
  line = "{verb.name} {written}"
  code = match verb {
    :nlst => return client.fetch(line) else "refused"
    :retr => {
      port = client.open_port()
      first = client.code(line)
      if first == 150 { return client.collect(port) }
      first
    }
    :size => return client.size(written).map(size => "{size}") else "refused"
    :stor | :appe => client.send(line, contents)
    :cut_stor | :cut_appe => {
      socket = client.open_data()
      first = client.code(line.trim_prefix("cut_"))
      if first != 150 { return outcome_of(first) }
      send_on(socket, contents)
      client.reset(socket)
      426
    }
    else => client.code(line)
  }

  outcome_of(code)
}

pub fn outcome_of(code: Int) -> Text {
  match code {
    226 | 250 | 257 | 350 => "done"
    503 | 550 => "refused"
    else => "code {code}"
  }
}

// Runs one command on both, and compares the outcomes and then the whole disks.
pub fn check_both(
  edit model: Model,
  client: Client,
  who: Who,
  verb: Verb,
  written: Str,
  contents: Str,
) {
  outcome = run_on_server(client, verb, written, contents)
  var disk = whole_disk()
  drafts = disk.filter((at, _) => parent_of(at) == "data/.uploads/")
  disk.retain((at, _) => not drafts.has(at))

  // A label has a time and a random number, so the model has to be told it.
  added = disk.keys().filter(at => not model.disk.has(at)).map(at => copy name_of(at))
  label = added.first_where(name => name.contains("-{who.name}-"))?.cut_last('-').0 else "no label"
  expect outcome == model.run(who, verb, written, contents, label)
  expect disk == model.disk
  expect drafts.values().sorted() == model.unfinished.values().sorted()
}
