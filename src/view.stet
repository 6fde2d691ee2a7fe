// What a partner sees: their tree, laid over what's on the disk.
import ./names { Name }
import ./replies { Refusal }
import ./storage { Entry, Item, Storage }
import ./tree { Tree }

pub data View { tree: read Tree, storage: read Storage }

// A fixed folder is a folder whatever is on the disk, and takes nothing from there. Its date has to
// be worked out, by folder_dates.stet.
pub type Seen = fixed_folder | stored(Item)

pub data SeenEntry { name: Name, seen: Seen }

pub fn Seen.is_folder(self) -> Bool { self is :fixed_folder | :stored(Item { kind: :folder, .. }) }

// **Longest match.** What's seen at a path is what the disk had where its longest match leads. In a
// drop box, or with no match, the disk has no say.
spec fn View.sees(self, path: [Name], seen: Seen?) -> Bool {
  if @tree.is_visible(path) {
    any Storage.item(_, permit) returned stored {
      @tree.shows(path, permit.location) and @is_shown_as(path, stored, seen)
    }
  } else {
    @is_shown_as(path, none, seen)
  }
}

// A fixed folder is always seen as a folder, and anything else as it's stored.
spec fn View.is_shown_as(self, path: [Name], stored: Item?, seen: Seen?) -> Bool {
  if @tree.fixes(path) {
    seen == :fixed_folder
  } else if stored is some(item) {
    seen == :stored(item)
  } else {
    seen is none
  }
}

// Returns none if the partner can see nothing at `path`.
pub fn View.item(self, path: [Name]) -> Seen? fails Refusal {
  claim if succeeds { @sees(path, result) }
  claim before Storage.item(_, permit) { @tree.shows(path, permit.location) }
  claim if fails { Storage.item failed _ }

  // Even a fixed folder is looked for, so that one that's out of the server's reach is refused.
  stored = @stored_item(path)
  if @tree.is_fixed(path) { :fixed_folder } else { :stored(try stored) }
}

fn View.stored_item(self, path: [Name]) -> Item? fails Refusal {
  permit = @tree.permit(:look, path) catch _ { return none }
  @storage.item(permit)
}

// Returns what's in a folder, sorted by name. A fixed folder hides whatever has its name on the
// disk.
pub fn View.entries(self, folder: [Name]) -> List<SeenEntry> fails Refusal {
  claim before Storage.entries(_, permit) { @tree.shows(folder, permit.location) }

  // The disk is only asked about this folder, so trouble with one that's attached in it can't stop
  // the listing.
  claim before Storage.item(_, permit) { @tree.shows(folder, permit.location) }

  // Nothing is listed but the fixed folders, with nothing from the disk, and what the disk lists
  // under other names. So a drop box's entry in the folder around it is never shown.
  claim if succeeds {
    every entry in result {
      if @tree.fixes(folder + [entry.name]) {
        entry.seen is :fixed_folder
      } else {
        entry.seen is :stored(item)
          and any Storage.entries returned stored { stored.has(Entry { name: entry.name, item }) }
      }
    }
  }

  // None of those is left out.
  claim if succeeds {
    every name: Name {
      if @tree.fixes(folder + [name]) {
        any entry in result { entry.name == name }
      }
    }
  }

  claim if succeeds {
    every Storage.entries returned stored {
      every entry in stored {
        @tree.fixes(folder + [entry.name]) or result.has(as_seen(entry))
      }
    }
  }

  claim if succeeds and @tree.is_visible(folder) {
    any Storage.item(_, permit) returned stored {
      @tree.shows(folder, permit.location)
        and (stored?.kind != :folder or Storage.entries returned _)
    }
  }

  // Only a fixed folder is listed without being read, so one that's gone never passes for empty.
  claim if succeeds and not @tree.fixes(folder) { Storage.entries returned _ }

  var stored = List<Entry>()
  if @stored_item(folder)?.kind == :folder {
    stored = @storage.entries(@tree.permit(:look, folder))
  } else if not @tree.is_fixed(folder) {
    fail :not_found  // It may have moved since the caller saw it.
  }

  fixed = @tree.fixed_names(folder)
  var entries = unhidden(stored, fixed)
  for name in fixed {
    at = entries.partition_point(entry => entry.name < name)
    entries.insert(at, SeenEntry { name, seen: :fixed_folder })
  }

  entries
}

spec fn as_seen(entry: Entry) -> SeenEntry {
  SeenEntry { name: entry.name, seen: :stored(entry.item) }
}

// The stored entries whose names no fixed folder has. It moves them, since there may be a million.
fn unhidden(take stored: List<Entry>, fixed: Set<Name>) -> List<SeenEntry> {
  claim every entry in stored { fixed.has(entry.name) or result.has(as_seen(entry)) }
  claim every entry in result {
    not fixed.has(entry.name)
      and entry.seen is :stored(item)
      and stored.has(Entry { name: entry.name, item })
  }

  var entries = List<SeenEntry>()
  entries.reserve(stored.size + fixed.size)
  for entry in take stored {
    if not fixed.has(entry.name) {
      entries.push(SeenEntry { seen: :stored(entry.item), name: take entry.name })
    }
  }

  entries
}

pub fn View.existing(self, path: [Name]) -> Seen fails Refusal { @item(path) else fail :not_found }

pub fn View.file(self, path: [Name]) -> Item fails Refusal {
  match @existing(path) {
    :stored(item) if item.kind is :file => item
    :stored(_) | :fixed_folder => fail :not_a_file
  }
}

pub fn View.check_folder(self, path: [Name]) fails Refusal {
  if not @existing(path).is_folder() { fail :not_a_folder }
}
