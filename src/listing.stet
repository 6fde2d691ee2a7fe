// What LIST and NLST select, and the lines that they send.
import glob
import ./commands { ListStyle }
import ./folder_dates { date_of }
import ./names { Name }
import ./replies { Refusal }
import ./storage { Entry, Item }
import ./time_formats { date_column }
import ./view { SeenEntry, View }

const entries_per_write = 100

// What's ready to be sent. Only LIST shows dates, so only it can fail for want of one.
pub type Listing = names(prefix: Text, entries: List<SeenEntry>) | details(List<Entry>)

pub fn prepare(view: View, current: [Name], written: Str, style: ListStyle) -> Listing
    fails Refusal {
  Selection { folder, prefix, entries } = select(view, current, written)
  match style {
    :names => :names(prefix, entries)
    :details => :details(with_details(view, folder, entries))
  }
}

// `prefix` is the folder as the client wrote it, so that it can pass a line of NLST to RETR.
data Selection { folder: List<Name>, prefix: Text, entries: List<SeenEntry> }

// `written` ends in a pattern such as *.csv, or else names a folder or a file.
fn select(view: View, current: [Name], written: Str) -> Selection fails Refusal {
  // **Patterns.** A pattern selects just the entries of its folder that match it, whatever else is
  // there.
  spec name_at = (written.find_last('/') else -1) + 1
  spec pattern = written[name_at..]
  claim if succeeds and (pattern.has('*') or pattern.has('?')) {
    any View.entries(_, listed) returned seen {
      listed == names.resolve(current, written[..name_at])
        and result.folder == listed
        and result.entries == seen.filter(entry => glob.matches_wildcard(pattern, entry.name.bytes))
    }
  }

  path = names.resolve(current, written)  // A pattern has to be a valid name too.
  name_start = (written.find_last('/') else -1) + 1
  (parent, last) = (written[..name_start], written[name_start..])
  if last.has('*') or last.has('?') {
    folder = names.resolve(current, parent)
    view.check_folder(folder)
    var entries = view.entries(folder)
    entries.retain(entry => glob.matches_wildcard(last, entry.name.bytes))
    return Selection { folder, prefix: parent, entries }
  }

  found = view.existing(path)
  if found.is_folder() {
    prefix = if last.is_empty() { copy written } else { "{written}/" }
    return Selection { folder: path, prefix, entries: view.entries(path) }
  }

  // A slash or a dot after a file's name says that it's a folder.
  name = Name.of(last) else fail :not_a_folder
  Selection {
    folder: names.resolve(current, parent),
    prefix: parent,
    entries: [SeenEntry { name, seen: found }],
  }
}

// Gives each fixed folder the date that MDTM does. Anything else has it from the disk.
fn with_details(view: View, folder: [Name], take entries: List<SeenEntry>) -> List<Entry>
    fails Refusal {
  claim if succeeds { result.size == entries.size }
  claim if succeeds {
    every at, entry in result {
      entry.name == entries[at].name and match entries[at].seen {
        :stored(item) => entry.item == item
        :fixed_folder => any date_of(_, path) returned date {
          path == folder + [entry.name] and entry.item.modified == date
        }
      }
    }
  }

  var detailed = List<Entry>()
  detailed.reserve(entries.size)
  for entry in take entries {
    item = match entry.seen {
      :stored(stored) => stored
      :fixed_folder => Item {
        kind: :folder,
        size: 0,
        modified: date_of(view, folder + [entry.name]),
      }
    }

    detailed.push(Entry { name: take entry.name, item })
  }

  detailed
}

pub fn Listing.each_chunk(self, now: Moment, send: fn([u8]) fails Refusal) fails Refusal {
  match self {
    :names(prefix, entries) => for chunk in entries.chunks(entries_per_write) {
      var lines = ""
      for entry in chunk { lines.add("{prefix}{entry.name}\r\n") }
      send(lines)
    }
    :details(entries) => for chunk in entries.chunks(entries_per_write) {
      var lines = ""
      for entry in chunk { add_details(edit lines, entry, now) }
      send(lines)
    }
  }
}

// Clients expect the columns of `ls -l`. The disk's own modes and owners aren't shown.
fn add_details(edit lines: Text, entry: Entry, now: Moment) {
  mode = if entry.item.kind is :folder { "drwxr-xr-x" } else { "-rw-r--r--" }
  size = "{entry.item.size}".pad_start(12)
  lines.add("{mode} 1 ftp ftp {size} {date_column(entry.item.modified, now)} {entry.name}\r\n")
}
