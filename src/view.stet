// What a partner sees: their tree, laid over what's on the disk.
import ./names { Name }
import ./replies { Refusal }
import ./storage { Entry, Item, Storage }
import ./tree { Tree }

pub data View { tree: read Tree, storage: read Storage }

// Stands for a fixed folder, without a look at the disk. folder_dates.stet has the date to show.
fn View.placeholder(self) -> Item {
  Item { kind: :folder, size: 0, modified: @storage.opened_at }
}

// **Longest match.** What's seen at a path is what the disk had where its longest match leads. In a
// drop box, or with no match, the disk has no say.
spec fn View.sees(self, path: [Name], seen: Item?) -> Bool {
  if @tree.is_visible(path) {
    any Storage.item(_, permit) returned stored {
      @tree.shows(path, permit.location) and @is_shown_as(path, stored, seen)
    }
  } else {
    @is_shown_as(path, none, seen)
  }
}

// A fixed folder is always seen as a folder, and anything else as it's stored.
spec fn View.is_shown_as(self, path: [Name], stored: Item?, seen: Item?) -> Bool {
  is_stored_folder = stored is some(item) and item.kind is :folder
  if @tree.fixes(path) and not is_stored_folder { seen == @placeholder() } else { seen == stored }
}

// Returns none if the partner can see nothing at `path`.
pub fn View.item(self, path: [Name]) -> Item? fails Refusal {
  claim if succeeds { @sees(path, result) }
  claim before Storage.item(_, permit) { @tree.shows(path, permit.location) }
  claim if fails { Storage.item failed _ }

  stored = @stored_item(path)
  if @tree.is_fixed(path) and stored?.kind != :folder { @placeholder() } else { stored }
}

fn View.stored_item(self, path: [Name]) -> Item? fails Refusal {
  permit = @tree.permit(:look, path) catch _ { return none }
  @storage.item(permit)
}

// Returns what's in a folder, sorted by name. A fixed folder hides whatever has its name on the
// disk.
pub fn View.entries(self, folder: [Name]) -> List<Entry> fails Refusal {
  claim before Storage.entries(_, permit) { @tree.shows(folder, permit.location) }

  // The disk is only asked about this folder, so trouble with one that's attached in it can't stop
  // the listing.
  claim before Storage.item(_, permit) { @tree.shows(folder, permit.location) }

  // Nothing is listed but the fixed folders, with nothing from the disk, and what the disk lists
  // under other names. So a drop box's entry in the folder around it is never shown.
  claim if succeeds {
    every entry in result {
      if @tree.fixes(folder + [entry.name]) {
        entry.item == @placeholder()
      } else {
        any Storage.entries returned stored { stored.has(entry) }
      }
    }
  }

  // None of those is left out.
  claim if succeeds {
    every name: Name {
      if @tree.fixes(folder + [name]) {
        any entry in result { entry.name == name }
      }
    }
  }

  claim if succeeds {
    every Storage.entries returned stored {
      every entry in stored { @tree.fixes(folder + [entry.name]) or result.has(entry) }
    }
  }

  claim if succeeds and @tree.is_visible(folder) {
    any Storage.item(_, permit) returned stored {
      @tree.shows(folder, permit.location)
        and (stored?.kind != :folder or Storage.entries returned _)
    }
  }

  // Only a fixed folder is listed without being read, so one that's gone never passes for empty.
  claim if succeeds and not @tree.fixes(folder) { Storage.entries returned _ }

  var entries = List<Entry>()
  if @stored_item(folder)?.kind == :folder {
    entries = @storage.entries(@tree.permit(:look, folder))
  } else if not @tree.is_fixed(folder) {
    fail :not_found  // It may have moved since the caller saw it.
  }

  fixed = @tree.fixed_names(folder)
  entries.retain(entry => not fixed.has(entry.name))
  for name in fixed {
    at = entries.partition_point(entry => entry.name < name)
    entries.insert(at, Entry { name, item: @placeholder() })
  }

  entries
}

pub fn View.existing(self, path: [Name]) -> Item fails Refusal { @item(path) else fail :not_found }

pub fn View.file(self, path: [Name]) -> Item fails Refusal {
  item = @existing(path)
  if item.kind is not :file { fail :not_a_file }
  item
}

pub fn View.check_folder(self, path: [Name]) fails Refusal {
  if @existing(path).kind is not :folder { fail :not_a_folder }
}
