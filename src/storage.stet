// The data folder. Each call takes a permit from a partner's tree, and acts only at its location.
// An io.Folder follows no symbolic link, so a link can't lead out of an attached folder.
//
// talk.stet lists the functions that may touch the disk. Each of them claims which calls it makes,
// and where. Each call on a partner's folder is made under a hold, so that the folder stays there.
// locks.stet explains that, and the other two locks.
part storage/reading, storage/changes, storage/renames
part storage/uploads, storage/drafts, storage/unfinished

import codec
import io
import sha256
import tasks
import server/config
import ./labels
import ./ledger { Place, Resume, Upload, Uploads }
import ./locks { Need, with_hold, with_hold_on, with_replace_lock, with_upload_lock }
import ./names { Name }
import ./replies { Refusal }
import ./tree { Permit }

// Uploads wait here until they're whole, and new folders until they have a name. No partner can
// have this folder attached.
const drafts_name = ".uploads"

pub type Storage {
  root: io.Folder,
  drafts: io.Folder,
  lock: io.Lock,
  pinned: Set<Text>,  // the locations of everyone's attached folders, and of the folders above them
  pub readonly opened_at: Moment,  // when the server started
}

// Whether a call on `folder` that's given `path` acts at `location` below the data folder.
spec fn Storage.is_at(self, folder: io.Folder, path: Str, location: [Name]) -> Bool {
  identical(folder, @root) and names.spells(path, location)
}

// Whether a rename on `folder` starts and ends among the drafts, so that no partner sees it.
pub spec fn Storage.stays_in_drafts(self, folder: io.Folder, into: read io.Folder?) -> Bool {
  identical(folder, @drafts) and into is none
}

spec fn parent_of(permit: Permit) -> [Name] { permit.location[..max(permit.location.size - 1, 0)] }

// Creates the data folder and the attached folders, if they're missing.
pub fn open(data: Path, attached: [List<Name>]) -> Storage {
  // **Attached folders stay.** Each is pinned, with those above it, and nothing that's pinned is
  // removed or renamed.
  claim if succeeds {
    every folder in attached {
      every depth in 1..=folder.size { result.pinned.has(names.relative(folder[..depth])) }
    }
  }

  opened_at = Clock.now()
  root = io.Folder.open_or_create(data)
  root.make_folders(drafts_name)

  // On such a disk, /INBOX would get past whatever is attached at /inbox.
  if root.exists(drafts_name.upper_ascii()) {
    fail config.exit_error(2, "the data folder is on a disk that ignores the case of names")
  }

  drafts = root.subfolder(drafts_name)
  lock = drafts.lock(0s) catch io.Error { reason: :busy, .. } {
    fail config.exit_error(3, "another server is using the data folder")
  }

  recover(drafts)

  var pinned = Set<Text>()
  for folder in attached {
    if not is_folder(root, folder) { root.make_folders(names.relative(folder)) }
    for depth in 1..=folder.size { _ = pinned.add(names.relative(folder[..depth])) }
  }

  Storage { root, drafts, lock, pinned, opened_at }
}

fn is_folder(root: io.Folder, location: [Name]) -> Bool {
  claim never uses files except [io.Folder.stat]
  claim before io.Folder.stat(folder, path) {
    identical(folder, root) and names.spells(path, location)
  }

  root.stat(names.relative(location))?.kind == :folder
}

// A permit to leave a file never looks at the name that the partner chose.
fn Storage.stat(self, permit: Permit) -> io.Stat? {
  proved require permit.action is not :leave
  claim never uses files except [io.Folder.stat]
  claim before io.Folder.stat(folder, path) { @is_at(folder, path, permit.location) }

  with_hold_on(folder_around(permit.location), () => @root.stat(location_of(permit)))
}

fn location_of(permit: Permit) -> Text { names.relative(permit.location) }

fn folder_around(location: [Name]) -> [Name] {
  if location.is_empty() { [] } else { location[..location.size - 1] }
}

// What's wrong with the server goes to the log, and the partner never sees a location.
fn refusal_for(error: io.Error) -> Refusal {
  match error.reason {
    :missing | :not_folder | :link | :not_file => :not_found
    :invalid => :bad_name
    :exists | :is_folder => :name_taken
    :not_empty => :not_empty
    :canceled => :broken_transfer
    else => {
      Log.line("disk: {error}")
      if error.reason is :full { :disk_full } else { :disk_failed }
    }
  }
}
