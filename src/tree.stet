// A partner's tree: which folder on the disk is behind each path, and what they may do there.
import json { Json }
import ./names { Name }
import ./replies { Refusal }

pub type Access = read_only | read_write | drop_box
pub Access is Json

// `look` is to list, measure or download. `change` is to create, replace, remove or rename. `leave`
// is to add a file under a name that the server makes up.
pub type Action = look | change | leave

table allows(access: Access, action: Action) -> Bool {
  :read_only  | :look            => true
  :read_write | :look or :change => true
  :drop_box   | :leave           => true
  _           | _                => false
}

// The table in words, since the claims on `Tree.permit` use it too.
claim every access: Access {
  allows(access, :look) == (access is not :drop_box)
    and allows(access, :change) == (access is :read_write)
    and allows(access, :leave) == (access is :drop_box)
}

// Shows `folder`, which is below the data folder, at `path` in a partner's tree.
pub data Attachment { path: List<Name>, folder: List<Name>, access: Access }

pub type Tree { pub readonly attachments: List<Attachment> }
  // No two folders are attached at one path, so the longest match is never a tie.
  claim every first in @attachments {
    every second in @attachments {
      if first.path == second.path { first == second }
    }
  }

  // There's no way into a drop box through another of the tree's folders.
  claim every box in @attachments {
    every other in @attachments { not exposes(other, box) }
  }

// A folder may hold a drop box only if the box is attached just where it would be seen in that
// folder, and so covers itself.
fn exposes(other: Attachment, box: Attachment) -> Bool {
  if box.access is not :drop_box or other.access is :drop_box { return false }
  if other.folder.starts_with(box.folder) { return true }
  below = box.folder.strip_prefix(other.folder) else return false
  box.path.strip_prefix(other.path) != below
}

pub type Conflict = same_path(List<Name>) | exposed_drop_box(box: List<Name>, through: List<Name>)

pub fn Tree.new(attachments: [Attachment]) -> Tree fails Conflict {
  claim if succeeds { result.attachments == attachments }

  for first in attachments {
    if attachments.any(second => first.path == second.path and first != second) {
      fail :same_path(first.path)
    }

    if attachments.first_where(other => exposes(other, first)) is some(exposing) {
      fail :exposed_drop_box(first.path, exposing.path)
    }
  }

  Tree { attachments: copy attachments }
}

// Permission to do one thing at one location below the data folder. Only `Tree.permit` makes one,
// and since it's a check, it can't be kept where another session would find it.
pub check Permit {
  pub action: Action,
  pub location: List<Name>,
  pub may_make_parent: Bool,  // A writable fixed folder may not be on the disk yet.
} where action is :look or not location.is_empty(), action is :change or not may_make_parent

pub spec fn Tree.is_longest_match(self, attachment: Attachment, path: [Name]) -> Bool {
  attachment.path.is_prefix_of(path) and every other in @attachments {
    if other.path.is_prefix_of(path) { other.path.size <= attachment.path.size }
  }
}

// Whether the longest match for `path` is a folder that may be looked into.
pub spec fn Tree.is_visible(self, path: [Name]) -> Bool {
  any attachment in @attachments {
    @is_longest_match(attachment, path) and attachment.access is not :drop_box
  }
}

// Whether that folder shows `location` at `path`.
pub spec fn Tree.shows(self, path: [Name], location: [Name]) -> Bool {
  any attachment in @attachments {
    @is_longest_match(attachment, path)
      and attachment.access is not :drop_box
      and location == attachment.folder + path[attachment.path.size..]
  }
}

pub fn Tree.permit(self, action: Action, path: [Name]) -> Permit fails Refusal {
  claim if succeeds { result.action == action }

  // **Own tree.** A path only ever leads into a folder that's attached to this tree.
  claim if succeeds {
    any attachment in @attachments { result.location.starts_with(attachment.folder) }
  }

  // **No match.** A path that no attachment matches is refused. Any other has a longest match, so
  // the claims below leave no path out.
  claim if every attachment in @attachments { not path.starts_with(attachment.path) } { fails }
  claim if succeeds {
    any attachment in @attachments { @is_longest_match(attachment, path) }
  }

  // Whatever is written is strictly inside a folder that's attached for that kind of writing. So
  // the folder that holds it is the partner's too.
  claim if succeeds and action is not :look {
    any attachment in @attachments {
      attachment.access == (if action is :change { Access.read_write } else { Access.drop_box })
        and result.location.starts_with(attachment.folder)
        and result.location.size > attachment.folder.size
    }
  }

  // **Longest match.** The attachment with the longest matching path says where a path leads, and
  // what's allowed there.
  claim every attachment in @attachments {
    if @is_longest_match(attachment, path) {
      succeeds
        == (allows(attachment.access, action)
          and (action is :look or not @is_fixed(path))
          and (action is not :leave or path.size == attachment.path.size + 1))
    }
  }

  claim every attachment in @attachments {
    if succeeds and @is_longest_match(attachment, path) {
      result.location == attachment.folder + path[attachment.path.size..]
    }
  }

  // **Read-only.** Nothing but looking is allowed through a folder that's attached for reading.
  claim every attachment in @attachments {
    if succeeds and attachment.access is :read_only and @is_longest_match(attachment, path) {
      action is :look
    }
  }

  // **Drop boxes.** By no path can a partner look at or change what's in one of their drop boxes,
  // or move a folder that holds it to where it would be uncovered.
  claim every box in @attachments {
    if succeeds and box.access is :drop_box and action is not :leave {
      not result.location.starts_with(box.folder)
    }
  }

  claim every box in @attachments {
    if succeeds and box.access is :drop_box and action is :change {
      not box.folder.starts_with(result.location)
    }
  }

  attachment = @deciding(path) else fail if action is :look { :not_found } else { :denied }
  if not allows(attachment.access, action) { fail :denied }
  if action is not :look and @is_fixed(path) { fail :fixed_folder }
  if action is :leave and path.size != attachment.path.size + 1 { fail :denied }
  Permit {
    action,
    location: attachment.folder + path[attachment.path.size..],
    may_make_parent: action is :change and @is_fixed(path[..path.size - 1]),
  }
}

pub fn Tree.is_in_drop_box(self, path: [Name]) -> Bool {
  claim result
    == any box in @attachments { box.access is :drop_box and @is_longest_match(box, path) }

  @deciding(path)?.access == :drop_box
}

fn Tree.deciding(self, path: [Name]) -> Attachment? {
  @attachments.filter(each => path.starts_with(each.path)).max_by(each => each.path.size)
}

// Whether `path` is the root, or something is attached at it or below it.
pub spec fn Tree.fixes(self, path: [Name]) -> Bool {
  path.is_empty() or any each in @attachments { path.is_prefix_of(each.path) }
}

// Whether the administrator made this path a folder, by attaching something at it or below it. It's
// then a folder whatever is on the disk, and the partner can't move or remove it.
pub fn Tree.is_fixed(self, path: [Name]) -> Bool {
  claim result == @fixes(path)

  path.is_empty() or @attachments.any(each => each.path.starts_with(path))
}

// A name that isn't fixed is decided by the same attachment as its folder. So what the disk lists
// in a folder is what the partner finds by those names.
pub proof fn Tree.names_follow_their_folder(self, folder: [Name], location: [Name], name: Name) {
  require not @fixes(folder + [name]), @shows(folder, location)
  claim @shows(folder + [name], location + [name])
}

// The names of the fixed folders that are directly in `path`.
pub fn Tree.fixed_names(self, path: [Name]) -> Set<Name> {
  claim every name: Name { result.has(name) == @fixes(path + [name]) }

  var found = Set<Name>()
  for attachment in @attachments {
    if attachment.path.strip_prefix(path)?.first() is some(name) { _ = found.add(name) }
  }

  found
}
