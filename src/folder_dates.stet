// The date that MDTM and LIST give a folder. An ordinary folder has the one on the disk. A fixed
// one takes the newest of its own and those of the attached folders that it leads to.
import ./names { Name }
import ./replies { Refusal }
import ./storage { Storage }
import ./view { View }

// The date of a file or a folder.
pub fn date_of(view: View, path: [Name]) -> Moment fails Refusal {
  claim if succeeds and not view.tree.fixes(path) {
    any View.item(_, asked) returned some(:stored(item)) {
      asked == path and result == item.modified
    }
  }

  // A fixed folder's date comes from its own and those of all the attached folders that it leads
  // to, and from no others.
  claim if succeeds and view.tree.fixes(path) {
    any newest(folders, started) returned date {
      date == result
        and started == view.storage.opened_at
        and (every folder in folders {
          has_own_date(view, folder) and counts_for(view, path, folder.path)
        })
        and (any folder in folders { folder.path == path })
        and every each in view.tree.attachments {
          if path.is_prefix_of(each.path) {
            any folder in folders { folder.path == each.path }
          }
        }
    }
  }

  if not view.tree.is_fixed(path) and view.existing(path) is :stored(item) { return item.modified }
  var folders: List<OwnDate> = [own_date(view, path)]
  for done, attachment in view.tree.attachments {
    invariant every folder in folders {
      has_own_date(view, folder) and counts_for(view, path, folder.path)
    }

    invariant every each in view.tree.attachments[..done] {
      if path.is_prefix_of(each.path) {
        any folder in folders { folder.path == each.path }
      }
    }

    if leads_to(path, attachment.path) { folders.push(own_date(view, attachment.path)) }
  }

  newest(folders, view.storage.opened_at)
}

data OwnDate { path: List<Name>, date: Moment? }

spec fn counts_for(view: View, path: [Name], other: [Name]) -> Bool {
  other == path
    or any each in view.tree.attachments { each.path == other and path.is_prefix_of(other) }
}

// It's what the disk had where the longest match leads. In a drop box, or with no match, there's
// none.
spec fn has_own_date(view: View, folder: OwnDate) -> Bool {
  if view.tree.is_visible(folder.path) {
    any Storage.folder_date(_, permit) returned date {
      view.tree.shows(folder.path, permit.location) and folder.date == date
    }
  } else {
    folder.date is none
  }
}

// A drop box has none, since its last change would tell of a new file.
fn own_date(view: View, path: [Name]) -> OwnDate fails Refusal {
  claim if succeeds { result.path == path and has_own_date(view, result) }
  claim before Storage.folder_date(_, permit) { view.tree.shows(path, permit.location) }

  permit = view.tree.permit(:look, path) catch _ { return OwnDate { path, date: none } }
  OwnDate { path, date: view.storage.folder_date(permit) }
}

fn leads_to(outer: [Name], inner: [Name]) -> Bool {
  inner.size > outer.size and inner.starts_with(outer)
}

spec fn has_no_date(folders: [OwnDate], folder: OwnDate) -> Bool {
  folder.date is none and every other in folders {
    if folder.path.is_prefix_of(other.path) { other.path == folder.path }
  }
}

// The date of a folder, given its own and those of the attached folders that it leads to. One with
// no date of its own takes those below it, and `started` only if there are none.
fn newest(folders: [OwnDate], started: Moment) -> Moment {
  proved require not folders.is_empty()
  claim never panics
  claim every folder in folders {
    if folder.date is some(date) { date <= result }
  }

  claim every folder in folders {
    if has_no_date(folders, folder) { started <= result }
  }

  // No date is made up, and the start is only used for want of another.
  claim any folder in folders {
    folder.date == result or (has_no_date(folders, folder) and result == started)
  }

  dates = folders.filter_map(folder => {
    if folder.date is none and not folders.any(other => leads_to(folder.path, other.path)) {
      started
    } else {
      folder.date
    }
  })

  spec deepest = folders.max_by(folder => folder.path.size)
  prove deepest is some(last)
    and folders.has(last)
    and not folders.any(other => leads_to(last.path, other.path))
  dates.max() else panic("the deepest folder always has a date")
}

// **Never earlier.** A folder is never dated earlier than an attached folder that it leads to,
// while the disk stays the same.
pub proof fn is_never_earlier(
  outer: [OwnDate],
  inner: [OwnDate],
  attached: [Name],
  started: Moment,
) {
  require any folder in inner { folder.path == attached }
  require every folder: OwnDate {
    inner.has(folder) == (outer.has(folder) and attached.is_prefix_of(folder.path))
  }

  claim newest(inner, started) <= newest(outer, started)
}
