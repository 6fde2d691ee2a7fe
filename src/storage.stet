// The data folder. Each call takes a permit from a partner's tree, and acts only at its location.
// An io.Folder follows no symbolic link, so a link can't lead out of an attached folder.
//
// talk.stet lists the functions that may touch the disk. Each of them claims which calls it makes,
// and where. Each call on a partner's folder is made under a hold, so that the folder stays there.
part unfinished

import codec
import io
import sha256
import tasks
import server/config
import ./dates { timestamp }
import ./ledger { Place, Resume, Upload, Uploads }
import ./locks { Need, with_hold, with_hold_on, with_replace_lock, with_upload_lock }
import ./names { Name }
import ./replies { Refusal }
import ./tree { Permit }

// Uploads wait here until they're whole, and new folders until they have a name. No partner can
// have this folder attached.
const drafts_name = ".uploads"

pub type Storage {
  root: io.Folder,
  drafts: io.Folder,
  lock: io.Lock,
  pinned: Set<Text>,  // the locations of everyone's attached folders, and of the folders above them
  pub readonly opened_at: Moment,  // when the server started
}

// Whether a call on `folder` that's given `path` acts at `location` below the data folder.
spec fn Storage.is_at(self, folder: io.Folder, path: Str, location: [Name]) -> Bool {
  identical(folder, @root) and names.spells(path, location)
}

// Whether a rename on `folder` starts and ends among the drafts, so that no partner sees it.
pub spec fn Storage.stays_in_drafts(self, folder: io.Folder, into: read io.Folder?) -> Bool {
  identical(folder, @drafts) and into is none
}

spec fn parent_of(permit: Permit) -> [Name] { permit.location[..max(permit.location.size - 1, 0)] }

// Creates the data folder and the attached folders, if they're missing.
pub fn open(data: Path, attached: [List<Name>]) -> Storage {
  // **Attached folders stay.** Each is pinned, with those above it, and nothing that's pinned is
  // removed or renamed.
  claim if succeeds {
    every folder in attached {
      every depth in 1..=folder.size { result.pinned.has(names.relative(folder[..depth])) }
    }
  }

  opened_at = Clock.now()
  root = io.Folder.open_or_create(data)
  root.make_folders(drafts_name)

  // On such a disk, /INBOX would get past whatever is attached at /inbox.
  if root.exists(drafts_name.upper_ascii()) {
    fail config.exit_error(2, "the data folder is on a disk that ignores the case of names")
  }

  drafts = root.subfolder(drafts_name)
  lock = drafts.lock(0s) catch io.Error { reason: :busy, .. } {
    fail config.exit_error(3, "another server is using the data folder")
  }

  recover(drafts)

  var pinned = Set<Text>()
  for folder in attached {
    if not is_folder(root, folder) { root.make_folders(names.relative(folder)) }
    for depth in 1..=folder.size { _ = pinned.add(names.relative(folder[..depth])) }
  }

  Storage { root, drafts, lock, pinned, opened_at }
}

fn is_folder(root: io.Folder, location: [Name]) -> Bool {
  claim never uses files except [io.Folder.stat]
  claim before io.Folder.stat(folder, path) {
    identical(folder, root) and names.spells(path, location)
  }

  root.stat(names.relative(location))?.kind == :folder
}

pub type Kind = file | folder

pub data Item { kind: Kind, size: Int, modified: Moment }

pub data Entry { name: Name, item: Item }

// Links, pipes and devices are treated as if they weren't there.
fn item_of(stat: io.Stat) -> Item? {
  modified = stat.modified.moment()
  match stat.kind {
    :file => Item { kind: :file, size: stat.size, modified }
    :folder => Item { kind: :folder, size: 0, modified }
    :link | :pipe | :socket | :char_device | :block_device | :unknown => none
  }
}

pub fn Storage.item(self, permit: Permit) -> Item? fails Refusal {
  proved require permit.action is :look

  stat = @stat(permit) catch e {
    if e.reason is :link { return none }
    fail refusal_for(e)
  }

  item_of(try stat)
}

// When the folder at the permit's location last changed, or none if there's no folder. One that the
// server is denied has no date either, so that it can't stop the folders above it from being
// listed.
pub fn Storage.folder_date(self, permit: Permit) -> Moment? fails Refusal {
  proved require permit.action is :look

  stat = @stat(permit) catch e {
    if e.reason is :link | :denied { return none }
    fail refusal_for(e)
  }

  item = try item_of(try stat)
  if item.kind is :folder { item.modified } else { none }
}

// Returns them sorted by name, and leaves out a name that no client could send back.
pub fn Storage.entries(self, permit: Permit) -> List<Entry> fails Refusal {
  proved require permit.action is :look
  claim never uses files except [io.Folder.list]
  claim before io.Folder.list(folder, path) { @is_at(folder, path, permit.location) }

  listed = with_hold_on(permit.location, () => @root.list(location_of(permit))) catch e {
    fail refusal_for(e)
  }

  var entries = List<Entry>()
  for entry in take listed {
    if not tasks.yield_now() { fail :broken_transfer }  // A huge folder mustn't hold up others.
    item = item_of(entry.stat) else continue
    entries.push(Entry { name: Name.of(entry.name) else continue, item })
  }

  entries
}

// A file that's open for reading. It keeps its contents even if an upload then replaces it.
pub type Download { file: io.File, offset: Size }

pub fn Storage.download(self, permit: Permit, offset: Int) -> Download fails Refusal {
  proved require permit.action is :look
  claim never uses files except [io.Folder.open, io.File.size]
  claim before io.Folder.open(folder, path) { @is_at(folder, path, permit.location) }

  {
    file = with_hold_on(folder_around(permit.location), () => @root.open(location_of(permit)))
    if offset > file.size() { fail Refusal.beyond_end }
    Download { file, offset }
  } catch io.Error(e) {
    fail refusal_for(e)
  }
}

pub fn Download.each_chunk(self, send: fn([u8]) fails Refusal) fails Refusal {
  claim never uses files except [io.File.read_with]

  @file.read_with(at: @offset, chunk => send(chunk)) catch io.Error(e) { fail refusal_for(e) }
}

// A file that's being uploaded, where no partner can see it.
pub unique type Draft { file: io.File, place: Place, name: Text }
  cleanup Uploads.release(place, name)

pub spec fn Draft.is_in(self, file: io.File) -> Bool { identical(@file, file) }

pub fn Draft.add(self, bytes: [u8]) fails Refusal {
  claim never uses files except [io.File.add]
  claim if succeeds {
    any io.File.add(file, added) returned _ { @is_in(file) and added == bytes }
  }

  @file.add(bytes) catch e { fail @refused_by_disk(e) }
  Uploads.count(@place, @name, bytes.size)
}

// Whether another session is waiting to continue this upload.
pub fn Draft.is_wanted(self) -> Bool {
  Uploads.get(@place) is some(upload) and upload.is_running_in(@name) and upload.is_wanted
}

// A shutdown doesn't interrupt the sync, since the draft may yet be kept.
fn Draft.sync(self) fails Refusal {
  tasks.uncanceled(forever, () => @file.sync()) catch e { fail @refused_by_disk(e) }
}

// An upload that the disk refused isn't kept.
fn Draft.refused_by_disk(self, error: io.Error) -> Refusal {
  if error.reason is not :canceled { Uploads.release(@place, @name) }
  refusal_for(error)
}

// An upload that may go ahead. Only `Storage.accept` makes one.
pub check Accepted {
  pub permit: Permit,
  sender: Text,
  place: Place,
  parent: Parent,
  pub unfinished: Upload?,  // what could be continued, unless a finished file comes first
}

// Decides whether `sender` may upload at the permit's location, and changes nothing. STOR, APPE and
// SIZE all ask here, so that they're refused alike.
pub fn Storage.accept(self, permit: Permit, sender: Str, is_resumed: Bool) -> Accepted
    fails Refusal {
  proved require permit.action is not :look
  claim never uses files except [Storage.stat, Storage.check_parent]
  claim if succeeds { result.permit == permit }

  is_left = permit.action is :leave
  if is_left and not has_room_for_label(permit, sender) { fail :bad_name }
  if not is_left { @check_unpinned(permit) }
  {
    parent = @check_parent(permit, must_be_readable: is_resumed)

    // What's left in a drop box gets a new name. Any other upload may only replace a file.
    existing = if is_left { none } else { @stat(permit) }
    if existing is some(stat) and stat.kind is not :file { fail Refusal.name_taken }
    place = place_of(sender, permit)
    unfinished = if existing is none { current_at(place) } else { none }
    Accepted { permit, sender, place, parent, unfinished }
  } catch io.Error(e) {
    fail refusal_for(e)
  }
}

// Saves the bytes that `fill` adds, after any that `resume` takes up, in place of any file that's
// there.
pub fn Storage.save<E>(self, upload: Accepted, resume: Resume?, fill: fn(Draft) fails E)
    fails E | Refusal {
  proved require upload.permit.action is :change
  claim never uses files except [
    Storage.make_parent,
    Storage.with_draft,
    Draft.add,
    io.Folder.rename,
  ]
  claim before Storage.with_draft(_, destination) { destination.location == upload.permit.location }
  claim before io.Folder.rename(folder, _, path, _, into) {
    identical(folder, @drafts)
      and into is some(target)
      and @is_at(target, path, upload.permit.location)
  }

  destination = Destination { location: upload.permit.location, place: upload.place }
  {
    if upload.parent is :missing { @make_parent(upload.permit) }
    @with_draft(
      destination,
      resume,
      draft => fill(draft),
      name => @drafts.rename(name, destination.path(), into: @root),
    )
  } catch io.Error(e) {
    fail refusal_for(e)
  }
}

// Saves the bytes that `fill` adds in a drop box, and returns the file's name there. The name is
// always new, so the outcome says nothing about what others have left.
pub fn Storage.leave<E>(self, upload: Accepted, resume: Resume?, fill: fn(Draft) fails E) -> Name
    fails E | Refusal {
  proved require upload.permit.action is :leave
  claim never uses files except [Storage.with_draft, Draft.add, io.Folder.rename_new]

  // **No date tells.** It makes no folder, which would move the date of the one around it.
  claim io.Folder.make_folders never called
  claim before Storage.with_draft(_, destination) {
    any name: Name { destination.location == parent_of(upload.permit) + [name] }
  }

  claim before io.Folder.rename_new(folder, _, path, _, into) {
    identical(folder, @drafts)
      and if into is some(target) {
        any name: Name { @is_at(target, path, parent_of(upload.permit) + [name]) }
      }
  }

  unique_name = labeled_name(upload)
  location = folder_around(upload.permit.location) + [unique_name]
  destination = Destination { location, place: upload.place }
  @with_draft(
    destination,
    resume,
    draft => fill(draft),
    name => @drafts.rename_new(name, destination.path(), into: @root),
  ) catch io.Error(e) {
    fail refusal_for(e)
  }

  unique_name
}

const label_random_bytes = 8

fn labeled_name(upload: Accepted) -> Name {
  random = codec.hex(Random.bytes(label_random_bytes))
  Name.of("{timestamp(Clock.now())}-{upload.sender}-{random}-{chosen_name(upload.permit)}")
    else panic("a name is only accepted if it has room for its label")
}

fn has_room_for_label(permit: Permit, sender: Str) -> Bool {
  label_size = "YYYYMMDDHHMMSS-{sender}-".size + 2 * label_random_bytes + "-".size
  label_size + chosen_name(permit).size <= names.max_name_bytes
}

fn chosen_name(permit: Permit) -> Str { permit.location[permit.location.size - 1] }

// Where a draft goes: to `location` once it's whole, or to `place` in the ledger if it breaks off.
data Destination { location: List<Name>, place: Place }

fn Destination.path(self) -> Text { names.relative(@location) }

// Calls `publish` with the name of a draft, once that's whole and durable. One that's broken off is
// kept as an unfinished upload. If anything else fails, it's removed.
fn Storage.with_draft<E>(
  self,
  destination: Destination,
  resume: Resume?,
  fill: fn(Draft) fails E,
  publish: fn(Str) fails io.Error,
) fails E | io.Error | Refusal {
  claim never uses files except [
    io.Folder.create_new,
    io.Folder.open_to_write,
    io.File.resize,
    io.File.sync,
    io.Folder.rename_new,
    io.Folder.remove,
    fill,
    publish,
  ]
  claim before io.Folder.create_new(folder, _, replacing) {
    identical(folder, @drafts)
      and replacing is some(path)
      and names.spells(path, destination.location)
  } except [fill, publish]

  claim before io.Folder.remove(folder, _) { identical(folder, @drafts) } except [fill, publish]
  claim before io.Folder.open_to_write(folder) { identical(folder, @drafts) } except [fill, publish]
  claim before io.Folder.rename_new(folder, _, _, _, into) {
    @stays_in_drafts(folder, into)
  } except [fill, publish]

  draft = if resume is some(point) {
    @take_up(destination.place, point)
  } else {
    @start_afresh(destination)
  }

  {
    fill(draft)
    draft.sync()
    if tasks.is_canceled() or draft.is_wanted() { fail Refusal.broken_transfer }
  } catch e {
    @set_aside(draft)
    fail e
  }

  with_hold_on(folder_around(destination.location), () => publish(draft.name)) catch e {
    @discard(draft.name)
    fail e
  }
}

// The folder starts as a draft, because `make_folders` succeeds even if someone else has just taken
// the name, and `rename_new` doesn't.
pub fn Storage.make_folder(self, permit: Permit) fails Refusal {
  proved require permit.action is :change
  claim never uses files except [
    Storage.check_parent,
    Storage.make_parent,
    io.Folder.make_folders,
    io.Folder.rename_new,
    Storage.discard,
  ]
  claim before io.Folder.make_folders(folder, path) {
    identical(folder, @drafts) or @is_at(folder, path, parent_of(permit))
  }

  claim before io.Folder.rename_new(folder, name, path, _, into) {
    identical(folder, @drafts)
      and last io.Folder.make_folders(_, made) returned _
      and made == name
      and into is some(target)
      and @is_at(target, path, permit.location)
  }

  @check_unpinned(permit)
  location = location_of(permit)
  name = draft_name()
  {
    if @check_parent(permit) is :missing { @make_parent(permit) }
    with_hold_on(folder_around(permit.location), () => {
      with_replace_lock(:shared, () => {
        @drafts.make_folders(name, durable: false)
        @drafts.rename_new(name, location, into: @root)
      })
    })
  } catch io.Error(e) {
    @discard(name)
    fail refusal_for(e)
  }
}

fn draft_name() -> Text { codec.hex(Random.bytes(16)) }

fn Storage.discard(self, draft: Str) {
  claim never uses files except [io.Folder.remove]
  claim before io.Folder.remove(folder, _) { identical(folder, @drafts) }

  @drafts.remove(draft, durable: false) catch e { Log.line("disk: {e}") }
}

// Removes a file or an empty folder.
pub fn Storage.remove(self, permit: Permit, kind: Kind) fails Refusal {
  proved require permit.action is :change
  claim never uses files except [io.Folder.stat, io.Folder.remove]
  claim before io.Folder.stat(folder, path) { @is_at(folder, path, permit.location) }
  claim before io.Folder.remove(folder, path) { @is_at(folder, path, permit.location) }
  claim before io.Folder.remove(_, path) { not @pinned.has(path) }

  @check_unpinned(permit)
  location = location_of(permit)

  // The look shares the hold, since removing what has moved away would pass for a success.
  with_hold_on(folder_around(permit.location), () => {
    if kind_of(@root.stat(location)) != kind {
      fail if kind is :file { Refusal.not_a_file } else { Refusal.not_a_folder }
    }

    @root.remove(location)
  }) catch io.Error(e) {
    fail refusal_for(e)
  }
}

// Fails unless there's something at the permit's location that could be renamed.
pub fn Storage.check_movable(self, permit: Permit) fails Refusal {
  proved require permit.action is :change

  @check_unpinned(permit)
  _ = kind_of(@stat(permit)) catch io.Error(e) { fail refusal_for(e) }
}

// A file may replace another file. Any other name that's taken is refused.
pub fn Storage.rename(self, from: Permit, to: Permit) fails Refusal {
  proved require from.action is :change and to.action is :change
  claim never uses files except [
    Storage.stat,
    Storage.check_parent,
    Storage.make_parent,
    io.Folder.rename_new,
    Storage.replace_file,
  ]
  claim never uses io.Folder.rename except [Storage.replace_file]
  claim before io.Folder.rename_new(_, source) { not @pinned.has(source) }
  claim before io.Folder.rename_new(folder, source, destination, _, into) {
    @is_at(folder, source, from.location)
      and @is_at(folder, destination, to.location)
      and into is none
  }

  claim before io.Folder.rename(_, source, destination) {
    not @pinned.has(source) and not @pinned.has(destination)
  }

  claim before io.Folder.rename(folder, source, destination, _, into) {
    @is_at(folder, source, from.location)
      and @is_at(folder, destination, to.location)
      and into is none
  }

  // It's only confirmed once it would survive a power cut.
  claim before io.Folder.rename_new(_, _, _, durable) { durable }
  claim before io.Folder.rename(_, _, _, durable) { durable }
  claim if succeeds {
    io.Folder.rename_new returned _ or io.Folder.rename returned _
  }

  @check_movable(from)
  @check_unpinned(to)
  if to.location == from.location { fail :name_taken }
  if to.location.starts_with(from.location) { fail :into_itself }
  {
    if @check_parent(to) is :missing { @make_parent(to) }

    // Even a file counts as moved, since a folder could take its name while this waits.
    need = Need {
      folders: [folder_around(from.location), folder_around(to.location)],
      moved: from.location,
    }

    with_hold(need, () => @move(from, to))
  } catch io.Error(e) {
    fail refusal_for(e)
  }
}

fn Storage.move(self, from: Permit, to: Permit) {
  proved require from.action is :change and to.action is :change

  with_replace_lock(
    :shared,
    () => @root.rename_new(location_of(from), location_of(to)),
  ) catch io.Error { reason: :exists, .. } {
    with_replace_lock(:exclusive, () => @replace_file(from, to))
  }
}

fn Storage.replace_file(self, from: Permit, to: Permit) {
  proved require from.action is :change and to.action is :change

  claim never uses files except [io.Folder.stat, io.Folder.rename]
  claim before io.Folder.stat(folder, path) {
    @is_at(folder, path, from.location) or @is_at(folder, path, to.location)
  }

  // **Only a file is replaced.** It has just seen an ordinary file at the source, and another one,
  // or nothing, at the destination.
  claim before io.Folder.rename(_, source, destination) {
    any io.Folder.stat(_, path) returned some(moved) {
      path == source and moved.kind is :file and any io.Folder.stat(_, other) returned found {
        other == destination
          and (found is none
            or found is some(replaced)
              and replaced.kind is :file
              and not replaced.is_same_file(moved))
      }
    }
  }

  moved = @root.stat(location_of(from)) else fail Refusal.not_found
  if moved.kind is not :file { fail Refusal.name_taken }

  // The name may be free again by now. Given two hard links to one file, the system would report a
  // rename and do nothing.
  if @root.stat(location_of(to)) is some(replaced)
      and (replaced.kind is not :file or replaced.is_same_file(moved)) {
    fail Refusal.name_taken
  }

  @root.rename(location_of(from), location_of(to))
}

// A permit to leave a file never looks at the name that the partner chose.
fn Storage.stat(self, permit: Permit) -> io.Stat? {
  proved require permit.action is not :leave
  claim never uses files except [io.Folder.stat]
  claim before io.Folder.stat(folder, path) { @is_at(folder, path, permit.location) }

  with_hold_on(folder_around(permit.location), () => @root.stat(location_of(permit)))
}

fn kind_of(found: io.Stat?) -> Kind {
  stat = found else fail Refusal.not_found
  item_of(stat)?.kind else fail Refusal.not_found
}

// A partner who can write to a folder still can't take away one inside it that others have
// attached.
fn Storage.check_unpinned(self, permit: Permit) fails Refusal {
  if @pinned.has(location_of(permit)) { fail :fixed_folder }
}

// The folder around a location that's about to be written.
type Parent = present | missing

// Fails unless the permit's location is in a folder that's on the disk, or one that may be made.
fn Storage.check_parent(self, permit: Permit, must_be_readable: Bool = false) -> Parent {
  proved require permit.action is not :look
  claim never uses files except [io.Folder.subfolder]
  claim before io.Folder.subfolder(folder, path) { @is_at(folder, path, parent_of(permit)) }

  // Unlike `stat`, this tells a folder that's missing from one that has a file in its way.
  parent = folder_around(permit.location)
  _ = with_hold_on(parent, () => @root.subfolder(names.relative(parent))) catch e {
    if e.reason is :missing and permit.may_make_parent { return :missing }

    // The server may be allowed to write where it can't read. If it isn't, the write fails.
    if e.reason is :denied and not must_be_readable { return :present }
    fail e
  }

  :present
}

// Makes the folder that `check_parent` found missing, and any above it.
fn Storage.make_parent(self, permit: Permit) {
  proved require permit.action is :change
  claim never uses files except [io.Folder.make_folders]
  claim before io.Folder.make_folders(folder, path) { @is_at(folder, path, parent_of(permit)) }

  parent = folder_around(permit.location)
  with_hold_on(parent, () => {
    with_replace_lock(:shared, () => @root.make_folders(names.relative(parent)))
  })
}

fn location_of(permit: Permit) -> Text { names.relative(permit.location) }

fn folder_around(location: [Name]) -> [Name] {
  if location.is_empty() { [] } else { location[..location.size - 1] }
}

// What's wrong with the server goes to the log, and the partner never sees a location.
fn refusal_for(error: io.Error) -> Refusal {
  match error.reason {
    :missing | :not_folder | :link | :not_file => :not_found
    :invalid => :bad_name
    :exists | :is_folder => :name_taken
    :not_empty => :not_empty
    :canceled => :broken_transfer
    else => {
      Log.line("disk: {error}")
      if error.reason is :full { :disk_full } else { :disk_failed }
    }
  }
}
