// Looking at files and folders, and downloading.
part of storage

pub type Kind = file | folder

pub data Item { kind: Kind, size: Int, modified: Moment }

pub data Entry { name: Name, item: Item }

// Links, pipes and devices are treated as if they weren't there.
fn item_of(stat: io.Stat) -> Item? {
  modified = stat.modified.moment()
  match stat.kind {
    :file => Item { kind: :file, size: stat.size, modified }
    :folder => Item { kind: :folder, size: 0, modified }
    :link | :pipe | :socket | :char_device | :block_device | :unknown => none
  }
}

fn kind_of(found: io.Stat?) -> Kind {
  stat = found else fail Refusal.not_found
  item_of(stat)?.kind else fail Refusal.not_found
}

pub fn Storage.item(self, permit: Permit) -> Item? fails Refusal {
  proved require permit.action is :look

  stat = @stat(permit) catch e {
    if e.reason is :link { return none }
    fail refusal_for(e)
  }

  item_of(try stat)
}

// When the folder at the permit's location last changed, or none if there's no folder. One that the
// server is denied has no date either, so that it can't stop the folders above it from being
// listed.
pub fn Storage.folder_date(self, permit: Permit) -> Moment? fails Refusal {
  proved require permit.action is :look

  stat = @stat(permit) catch e {
    if e.reason is :link | :denied { return none }
    fail refusal_for(e)
  }

  item = try item_of(try stat)
  if item.kind is :folder { item.modified } else { none }
}

// Returns them sorted by name, and leaves out a name that no client could send back.
pub fn Storage.entries(self, permit: Permit) -> List<Entry> fails Refusal {
  proved require permit.action is :look
  claim never uses files except [io.Folder.list]
  claim before io.Folder.list(folder, path) { @is_at(folder, path, permit.location) }

  listed = with_hold_on(permit.location, () => @root.list(location_of(permit))) catch e {
    fail refusal_for(e)
  }

  var entries = List<Entry>()
  for entry in take listed {
    if not tasks.yield_now() { fail :broken_transfer }  // A huge folder mustn't hold up others.
    item = item_of(entry.stat) else continue
    entries.push(Entry { name: Name.of(entry.name) else continue, item })
  }

  entries
}

// A file that's open for reading. It keeps its contents even if an upload then replaces it.
pub type Download { file: io.File, offset: Size }

pub fn Storage.download(self, permit: Permit, offset: Int) -> Download fails Refusal {
  proved require permit.action is :look
  claim never uses files except [io.Folder.open, io.File.size]
  claim before io.Folder.open(folder, path) { @is_at(folder, path, permit.location) }

  {
    file = with_hold_on(folder_around(permit.location), () => @root.open(location_of(permit)))
    if offset > file.size() { fail Refusal.beyond_end }
    Download { file, offset }
  } catch io.Error(e) {
    fail refusal_for(e)
  }
}

pub fn Download.each_chunk(self, send: fn([u8]) fails Refusal) fails Refusal {
  claim never uses files except [io.File.read_with]

  @file.read_with(at: @offset, chunk => send(chunk)) catch io.Error(e) { fail refusal_for(e) }
}
