// A partner's tree: which folder on the disk is behind each path, and what they may do there.
import json { Json }
import ./names { Name }
import ./replies { Refusal }

pub type Access = read_only | read_write
pub Access is Json

// `look` is to list, measure or download. `change` is to create, replace, remove or rename.
pub type Action = look | change

table allows(access: Access, action: Action) -> Bool {
  :read_only  | :look            => true
  :read_write | :look or :change => true
  _           | _                => false
}

// Shows `folder`, which is below the data folder, at `path` in a partner's tree.
pub data Attachment { path: List<Name>, folder: List<Name>, access: Access }

pub type Tree { pub readonly attachments: List<Attachment> }
  // No two folders are attached at one path, so the longest match is never a tie.
  claim every first in @attachments {
    every second in @attachments {
      if first.path == second.path { first == second }
    }
  }

pub type Conflict = same_path(List<Name>)

pub fn Tree.new(attachments: [Attachment]) -> Tree fails Conflict {
  claim if succeeds { result.attachments == attachments }

  for first in attachments {
    if attachments.any(second => first.path == second.path and first != second) {
      fail :same_path(first.path)
    }
  }

  Tree { attachments: copy attachments }
}

// Leave to do one thing at one location below the data folder. Only `Tree.permit` makes one.
pub type Permit {
  pub readonly action: Action,
  pub readonly location: List<Name>,
  pub readonly is_in_fixed_folder: Bool,  // If so, that folder may not be on the disk yet.
}

spec fn Tree.is_longest_match(self, attachment: Attachment, path: [Name]) -> Bool {
  path.starts_with(attachment.path) and every other in @attachments {
    if path.starts_with(other.path) { other.path.size <= attachment.path.size }
  }
}

pub fn Tree.permit(self, action: Action, path: [Name]) -> Permit fails Refusal {
  claim if succeeds { result.action == action }

  // **Own tree.** A path only ever leads into a folder that's attached to this tree.
  claim if succeeds {
    any attachment in @attachments { result.location.starts_with(attachment.folder) }
  }

  // **Longest match.** The attachment with the longest matching path says where a path leads, and
  // what's allowed there.
  claim every attachment in @attachments {
    if @is_longest_match(attachment, path) {
      succeeds == (allows(attachment.access, action) and (action is :look or not @is_fixed(path)))
    }
  }

  claim every attachment in @attachments {
    if succeeds and @is_longest_match(attachment, path) {
      result.location == attachment.folder + path[attachment.path.size..]
    }
  }

  // **Read-only.** Changes are only made through a folder that's attached for writing.
  claim every attachment in @attachments {
    if succeeds and action is :change and @is_longest_match(attachment, path) {
      attachment.access is :read_write
    }
  }

  attachment = @deciding(path) else fail if action is :look { :not_found } else { :denied }
  if not allows(attachment.access, action) { fail :denied }
  if action is not :look and @is_fixed(path) { fail :fixed_folder }
  Permit {
    action,
    location: attachment.folder + path[attachment.path.size..],
    is_in_fixed_folder: not path.is_empty() and @is_fixed(path[..path.size - 1]),
  }
}

fn Tree.deciding(self, path: [Name]) -> Attachment? {
  @attachments.filter(each => path.starts_with(each.path)).max_by(each => each.path.size)
}

// Whether the administrator made this path a folder, by attaching something at it or below it. It's
// then a folder whatever is on the disk, and the partner can't move or remove it.
pub fn Tree.is_fixed(self, path: [Name]) -> Bool {
  claim result == (path.is_empty() or any each in @attachments { each.path.starts_with(path) })

  path.is_empty() or @attachments.any(each => each.path.starts_with(path))
}

// The names of the fixed folders that are directly in `path`.
pub fn Tree.fixed_names(self, path: [Name]) -> Set<Name> {
  var found = Set<Name>()
  for attachment in @attachments {
    if attachment.path.strip_prefix(path)?.first() is some(name) { _ = found.add(name) }
  }

  found
}
