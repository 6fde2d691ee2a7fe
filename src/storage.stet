// The data folder. Each call takes a permit from a partner's tree, and acts only at its location.
// An io.Folder follows no symbolic link, so a link can't lead out of an attached folder.
import io
import ./names { Name }
import ./replies { Refusal }
import ./tree { Permit }

pub type Storage { root: io.Folder }

// Creates the data folder and the attached folders, if they're missing.
pub fn open(data: Path, attached: [List<Name>]) -> Storage {
  root = io.Folder.open_or_create(data)
  for folder in attached {
    location = names.relative(folder)
    if root.stat(location)?.kind != :folder { root.make_folders(location) }
  }

  Storage { root }
}

pub type Kind = file | folder

pub data Item { kind: Kind, size: Int, modified: Moment }

pub data Entry { name: Name, item: Item }

// Links, pipes and devices are treated as if they weren't there.
fn item_of(stat: io.Stat) -> Item? {
  modified = stat.modified.moment()
  match stat.kind {
    :file => Item { kind: :file, size: stat.size, modified }
    :folder => Item { kind: :folder, size: 0, modified }
    :link | :pipe | :socket | :char_device | :block_device | :unknown => none
  }
}

pub fn Storage.item(self, permit: Permit) -> Item? fails Refusal {
  proved require permit.action is :look

  stat = @root.stat(location_of(permit)) catch e {
    if e.reason is :link { return none }
    fail refusal_for(e)
  }

  item_of(try stat)
}

// Leaves out a name that no client could send back.
pub fn Storage.entries(self, permit: Permit) -> List<Entry> fails Refusal {
  proved require permit.action is :look

  listed = @root.list(location_of(permit)) catch e { fail refusal_for(e) }
  listed.filter_map(entry => Entry { name: try Name.of(entry.name), item: try item_of(entry.stat) })
}

// A file that's open for reading. It keeps its contents even if an upload then replaces it.
pub type Download { file: io.File }

pub fn Storage.download(self, permit: Permit) -> Download fails Refusal {
  proved require permit.action is :look

  Download { file: @root.open(location_of(permit)) catch e { fail refusal_for(e) } }
}

pub fn Download.each_chunk(self, send: fn([u8]) fails Refusal) fails Refusal {
  @file.read_with(chunk => send(chunk)) catch io.Error(e) { fail refusal_for(e) }
}

fn location_of(permit: Permit) -> Text { names.relative(permit.location) }

// What's wrong with the server goes to the log, and the partner never sees a location.
fn refusal_for(error: io.Error) -> Refusal {
  match error.reason {
    :missing | :not_folder | :link | :not_file => :not_found
    :invalid => :bad_name
    :canceled => :broken_transfer
    else => {
      Log.line("disk: {error}")
      :disk_failed
    }
  }
}
