// What LIST and NLST select, and the lines that they send.
import glob
import ./commands { ListStyle }
import ./folder_dates { date_of }
import ./names { Name }
import ./replies { Refusal }
import ./storage { Entry }
import ./time_formats { date_column }
import ./view { View }

// `prefix` is the folder as the client wrote it, so that it can pass a line of NLST to RETR.
pub data Listing { folder: List<Name>, prefix: Text, entries: List<Entry> }

// `written` ends in a pattern such as *.csv, or else names a folder or a file.
pub fn select(view: View, current: [Name], written: Str) -> Listing fails Refusal {
  // **Patterns.** A pattern selects just the entries of its folder that match it, whatever else is
  // there.
  spec name_at = (written.find_last('/') else -1) + 1
  spec pattern = written[name_at..]
  claim if succeeds and (pattern.has('*') or pattern.has('?')) {
    any View.entries(_, listed) returned seen {
      listed == names.resolve(current, written[..name_at])
        and result.folder == listed
        and result.entries == seen.filter(entry => glob.matches_wildcard(pattern, entry.name.bytes))
    }
  }

  path = names.resolve(current, written)  // A pattern has to be a valid name too.
  name_start = (written.find_last('/') else -1) + 1
  (parent, last) = (written[..name_start], written[name_start..])
  if last.has('*') or last.has('?') {
    folder = names.resolve(current, parent)
    view.check_folder(folder)
    var entries = view.entries(folder)
    entries.retain(entry => glob.matches_wildcard(last, entry.name.bytes))
    return Listing { folder, prefix: parent, entries }
  }

  item = view.existing(path)
  if item.kind is :folder {
    prefix = if last.is_empty() { copy written } else { "{written}/" }
    return Listing { folder: path, prefix, entries: view.entries(path) }
  }

  // A slash or a dot after a file's name says that it's a folder.
  name = Name.of(last) else fail :not_a_folder
  Listing {
    folder: names.resolve(current, parent),
    prefix: parent,
    entries: [Entry { name, item }],
  }
}

// Gives each fixed folder the date that MDTM does. Anything else already has it.
pub fn Listing.date_fixed_folders(edit self, view: View) fails Refusal {
  claim @entries.size == (old @entries).size
  claim if succeeds {
    every at, entry in @entries {
      entry.name == (old @entries)[at].name
        and if view.tree.fixes(@folder + [entry.name]) {
          any date_of(_, path) returned date {
            path == @folder + [entry.name] and entry.item.modified == date
          }
        } else {
          entry == (old @entries)[at]
        }
    }
  }

  fixed = view.tree.fixed_names(@folder)
  for edit entry in @entries {
    if fixed.has(entry.name) {
      entry.item.modified = date_of(view, @folder[..] + [entry.name])
    }
  }
}

pub fn Listing.line(self, entry: Entry, style: ListStyle, now: Moment) -> Text {
  match style {
    :names => "{@prefix}{entry.name}\r\n"
    :details => {
      // Clients expect the columns of `ls -l`. The disk's own modes and owners aren't shown.
      mode = if entry.item.kind is :folder { "drwxr-xr-x" } else { "-rw-r--r--" }
      size = "{entry.item.size}".pad_start(12)
      "{mode} 1 ftp ftp {size} {date_column(entry.item.modified, now)} {entry.name}\r\n"
    }
  }
}
