// What a partner sees: their tree, laid over what's on the disk.
import ./names { Name }
import ./replies { Refusal }
import ./storage { Entry, Item, Storage }
import ./tree { Tree }

pub data View { tree: read Tree, storage: read Storage }

// Stands for a fixed folder, without a look at the disk. The date to show for it is `View.date`'s.
fn View.placeholder(self) -> Item {
  Item { kind: :folder, size: 0, modified: @storage.opened_at }
}

// **Longest match.** What's seen at a path is what the disk had where its longest match leads. In a
// drop box, or with no match, the disk has no say.
spec fn View.sees(self, path: [Name], seen: Item?) -> Bool {
  if @tree.is_visible(path) {
    any Storage.item(_, permit) returned stored {
      @tree.shows(path, permit.location) and @is_shown_as(path, stored, seen)
    }
  } else {
    @is_shown_as(path, none, seen)
  }
}

// A fixed folder is always seen as a folder, and anything else as it's stored.
spec fn View.is_shown_as(self, path: [Name], stored: Item?, seen: Item?) -> Bool {
  is_stored_folder = stored is some(item) and item.kind is :folder
  if @tree.fixes(path) and not is_stored_folder { seen == @placeholder() } else { seen == stored }
}

// Returns none if the partner can see nothing at `path`.
pub fn View.item(self, path: [Name]) -> Item? fails Refusal {
  claim if succeeds { @sees(path, result) }
  claim before Storage.item(_, permit) { @tree.shows(path, permit.location) }
  claim if fails { Storage.item failed _ }

  stored = @stored_item(path)
  if @tree.is_fixed(path) and stored?.kind != :folder { @placeholder() } else { stored }
}

fn View.stored_item(self, path: [Name]) -> Item? fails Refusal {
  permit = @tree.permit(:look, path) catch _ { return none }
  @storage.item(permit)
}

// Returns what's in a folder, sorted by name. A fixed folder hides whatever has its name on the
// disk.
pub fn View.entries(self, folder: [Name]) -> List<Entry> fails Refusal {
  claim before Storage.entries(_, permit) { @tree.shows(folder, permit.location) }

  // The disk is only asked about this folder, so trouble with one that's attached in it can't stop
  // the listing.
  claim before Storage.item(_, permit) { @tree.shows(folder, permit.location) }

  // Nothing is listed but the fixed folders, with nothing from the disk, and what the disk lists
  // under other names. So a drop box's entry in the folder around it is never shown.
  claim if succeeds {
    every entry in result {
      if @tree.fixes(folder + [entry.name]) {
        entry.item == @placeholder()
      } else {
        any Storage.entries returned stored { stored.has(entry) }
      }
    }
  }

  // None of those is left out.
  claim if succeeds {
    every name: Name {
      if @tree.fixes(folder + [name]) {
        any entry in result { entry.name == name }
      }
    }
  }

  claim if succeeds {
    every Storage.entries returned stored {
      every entry in stored { @tree.fixes(folder + [entry.name]) or result.has(entry) }
    }
  }

  claim if succeeds and @tree.is_visible(folder) {
    any Storage.item(_, permit) returned stored {
      @tree.shows(folder, permit.location)
        and (stored?.kind != :folder or Storage.entries returned _)
    }
  }

  // Only a fixed folder is listed without being read, so one that's gone never passes for empty.
  claim if succeeds and not @tree.fixes(folder) { Storage.entries returned _ }

  var entries = List<Entry>()
  if @stored_item(folder)?.kind == :folder {
    entries = @storage.entries(@tree.permit(:look, folder))
  } else if not @tree.is_fixed(folder) {
    fail :not_found  // It may have moved since the caller saw it.
  }

  fixed = @tree.fixed_names(folder)
  entries.retain(entry => not fixed.has(entry.name))
  for name in fixed {
    at = entries.partition_point(entry => entry.name < name)
    entries.insert(at, Entry { name, item: @placeholder() })
  }

  entries
}

pub fn View.existing(self, path: [Name]) -> Item fails Refusal { @item(path) else fail :not_found }

pub fn View.file(self, path: [Name]) -> Item fails Refusal {
  item = @existing(path)
  if item.kind is not :file { fail :not_a_file }
  item
}

pub fn View.check_folder(self, path: [Name]) fails Refusal {
  if @existing(path).kind is not :folder { fail :not_a_folder }
}

// The date of a file or a folder. A fixed folder's depends on the attached folders that it leads
// to.
pub fn View.date(self, path: [Name]) -> Moment fails Refusal {
  claim if succeeds and not @tree.fixes(path) {
    any View.item(_, asked) returned some(item) { asked == path and result == item.modified }
  }

  // A fixed folder's date comes from its own and those of all the attached folders that it leads
  // to, and from no others.
  claim if succeeds and @tree.fixes(path) {
    any newest(folders, started) returned date {
      date == result
        and started == @storage.opened_at
        and (every folder in folders { @has_own_date(folder) and @counts_for(path, folder.path) })
        and (any folder in folders { folder.path == path })
        and every each in @tree.attachments {
          if path.is_prefix_of(each.path) {
            any folder in folders { folder.path == each.path }
          }
        }
    }
  }

  if not @tree.is_fixed(path) { return @existing(path).modified }
  var folders: List<OwnDate> = [@own_date(path)]
  for done, attachment in @tree.attachments {
    invariant every folder in folders { @has_own_date(folder) and @counts_for(path, folder.path) }
    invariant every each in @tree.attachments[..done] {
      if path.is_prefix_of(each.path) {
        any folder in folders { folder.path == each.path }
      }
    }

    if leads_to(path, attachment.path) { folders.push(@own_date(attachment.path)) }
  }

  newest(folders, @storage.opened_at)
}

data OwnDate { path: List<Name>, date: Moment? }

spec fn View.counts_for(self, path: [Name], other: [Name]) -> Bool {
  other == path or any each in @tree.attachments { each.path == other and path.is_prefix_of(other) }
}

// It's what the disk had where the longest match leads. In a drop box, or with no match, there's
// none.
spec fn View.has_own_date(self, folder: OwnDate) -> Bool {
  if @tree.is_visible(folder.path) {
    any Storage.folder_date(_, permit) returned date {
      @tree.shows(folder.path, permit.location) and folder.date == date
    }
  } else {
    folder.date is none
  }
}

// A drop box has none, since its last change would tell of a new file.
fn View.own_date(self, path: [Name]) -> OwnDate fails Refusal {
  claim if succeeds { result.path == path and @has_own_date(result) }
  claim before Storage.folder_date(_, permit) { @tree.shows(path, permit.location) }

  permit = @tree.permit(:look, path) catch _ { return OwnDate { path, date: none } }
  OwnDate { path, date: @storage.folder_date(permit) }
}

fn leads_to(outer: [Name], inner: [Name]) -> Bool {
  inner.size > outer.size and inner.starts_with(outer)
}

spec fn has_no_date(folders: [OwnDate], folder: OwnDate) -> Bool {
  folder.date is none and every other in folders {
    if folder.path.is_prefix_of(other.path) { other.path == folder.path }
  }
}

// The date of a folder, given its own and those of the attached folders that it leads to. One with
// no date of its own takes those below it, and `started` only if there are none.
fn newest(folders: [OwnDate], started: Moment) -> Moment {
  proved require not folders.is_empty()
  claim never panics
  claim every folder in folders {
    if folder.date is some(date) { date <= result }
  }

  claim every folder in folders {
    if has_no_date(folders, folder) { started <= result }
  }

  // No date is made up, and the start is only used for want of another.
  claim any folder in folders {
    folder.date == result or (has_no_date(folders, folder) and result == started)
  }

  dates = folders.filter_map(folder => {
    if folder.date is none and not folders.any(other => leads_to(folder.path, other.path)) {
      started
    } else {
      folder.date
    }
  })

  spec deepest = folders.max_by(folder => folder.path.size)
  prove deepest is some(last)
    and folders.has(last)
    and not folders.any(other => leads_to(last.path, other.path))
  dates.max() else panic("the deepest folder always has a date")
}

// **Never earlier.** A folder is never dated earlier than an attached folder that it leads to,
// while the disk stays the same.
pub proof fn is_never_earlier(
  outer: [OwnDate],
  inner: [OwnDate],
  attached: [Name],
  started: Moment,
) {
  require any folder in inner { folder.path == attached }
  require every folder: OwnDate {
    inner.has(folder) == (outer.has(folder) and attached.is_prefix_of(folder.path))
  }

  claim newest(inner, started) <= newest(outer, started)
}
