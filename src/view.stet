// What a partner sees: their tree, laid over what's on the disk.
import ./names { Name }
import ./replies { Refusal }
import ./storage { Entry, Item, Storage }
import ./tree { Tree }

pub data View { tree: read Tree, storage: read Storage }

// Returns none if the partner can see nothing at `path`.
pub fn View.item(self, path: [Name]) -> Item? fails Refusal {
  stored = @stored_item(path)
  if @tree.is_fixed(path) and stored?.kind != :folder {
    return Item { kind: :folder, size: 0, modified: Moment.epoch() }
  }

  stored
}

fn View.stored_item(self, path: [Name]) -> Item? fails Refusal {
  permit = @tree.permit(:look, path) catch _ { return none }
  @storage.item(permit)
}

// Returns what's in a folder, sorted by name. A fixed folder hides whatever has its name on the
// disk.
pub fn View.entries(self, folder: [Name]) -> List<Entry> fails Refusal {
  var entries = List<Entry>()
  if @stored_item(folder)?.kind == :folder {
    entries = @storage.entries(@tree.permit(:look, folder))
  }

  for name in @tree.fixed_names(folder) {
    at = entries.partition_point(entry => entry.name < name)
    fixed = Entry { name, item: @existing(folder + [name]) }
    if entries.get(at)?.name == name { entries[at] = fixed } else { entries.insert(at, fixed) }
  }

  entries
}

pub fn View.existing(self, path: [Name]) -> Item fails Refusal { @item(path) else fail :not_found }

pub fn View.file(self, path: [Name]) -> Item fails Refusal {
  item = @existing(path)
  if item.kind is not :file { fail :not_a_file }
  item
}

pub fn View.check_folder(self, path: [Name]) fails Refusal {
  if @existing(path).kind is not :folder { fail :not_a_folder }
}
