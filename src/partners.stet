// The administrator's file, which lists the partners and the folders that are attached for each.
import codec
import json { Json }
import settings
import ./names { Name }
import ./tree { Access, Attachment, Tree }

const max_partner_name_bytes = 64

// A partner's name is safe in a log and in a file's name.
pub type PartnerName = Text
  where is_partner_name(it),
    "must be 1 to 64 lower-case letters, digits, dots, hyphens and underscores"

fn is_partner_name(text: Str) -> Bool {
  1 <= text.size <= max_partner_name_bytes
    and text.bytes.all(byte => byte is 'a'..='z' | '0'..='9' | '.' | '_' | '-')
}

// `hash` prints these settings, a salt, a dollar sign and a digest.
const hash_settings = "$argon2id$v=19$m=7168,t=5,p=1$"
const salt_bytes = 16
const digest_bytes = 32

pub type PasswordHash = Text where is_password_hash(it)

fn is_password_hash(text: Str) -> Bool {
  rest = text.strip_prefix(hash_settings) else return false
  (salt, some(digest)) = rest.cut('$') else return false
  decoded_size(salt) == salt_bytes and decoded_size(digest) == digest_bytes
}

fn decoded_size(base64: Str) -> Int? {
  codec.from_base64_exact(base64, codec.Base64Options { url: false, padded: false })?.size
}

data FolderEntry is Json { path: Text, folder: Text, access: Access }

data PartnerEntry is Json {
  name: PartnerName,
  password_hash: Text,  // It's checked later, so that the message can name the partner.
  folders: List<FolderEntry>,
}

data Config is Json { partners: List<PartnerEntry> }

pub type Partner {
  pub readonly name: PartnerName,
  pub readonly password_hash: PasswordHash,
  pub readonly tree: Tree,
}
  // No tree holds the whole data folder, or a hidden one such as that of the unfinished uploads.
  claim every attachment in @tree.attachments {
    attachment.folder.first() is some(top) and not top.starts_with(".")
  }

pub type Partners = Map<Text, Partner>

pub fn load(file: Path) -> Partners { of_config(settings.json_file<Config>(file)) }

// Every folder that's attached for anyone. A shared one is listed more than once.
pub fn attached_folders(partners: Partners) -> List<List<Name>> {
  claim every _, partner in partners {
    every each in partner.tree.attachments { result.has(each.folder) }
  }

  partners.values().flat_map(partner => partner.tree.attachments.map(each => each.folder))
}

// Whether `attachment` is just what the administrator wrote.
spec fn FolderEntry.describes(self, attachment: Attachment) -> Bool {
  @path.starts_with("/")
    and names.spells(@path.bytes[1..], attachment.path)
    and names.spells(@folder, attachment.folder)
    and attachment.access == @access
}

spec fn PartnerEntry.describes(self, partner: Partner) -> Bool {
  attachments = partner.tree.attachments
  partner.name == @name
    and partner.password_hash == @password_hash
    and attachments.size == @folders.size
    and every index, folder in @folders { folder.describes(attachments[index]) }
}

fn of_config(config: Config) -> Partners {
  // Everyone who's listed, and nobody else, has their own hash and exactly their own folders.
  claim if succeeds {
    every entry in config.partners {
      result.get(entry.name) is some(partner) and entry.describes(partner)
    }
  }

  claim if succeeds {
    every name, _ in result {
      any entry in config.partners { entry.name == name }
    }
  }

  var partners = Partners()
  for entry in config.partners {
    if partners.has(entry.name) { fail invalid(entry, "is listed twice") }
    password_hash = PasswordHash.of(entry.password_hash)
      else fail invalid(entry, "has a password_hash that isn't just what `hash` printed")
    attachments = entry.folders.map(folder => attachment_of(entry, folder))
    tree = Tree.new(attachments) catch conflict {
      fail match conflict {
        :same_path(path) => invalid(entry, "has two folders at {names.absolute(path)}")
        :exposed_drop_box(box, through) => invalid(
          entry,
          "could see into the drop box {names.absolute(box)} through {names.absolute(through)}",
        )
      }
    }

    partners[entry.name] = Partner { name: entry.name, password_hash, tree }
  }

  partners
}

fn attachment_of(partner: PartnerEntry, entry: FolderEntry) -> Attachment {
  claim if succeeds { entry.describes(result) }

  path = path_in_tree(entry.path)
    else fail invalid(partner, "has the path {entry.path}, which should be like / or /a/b")
  folder = folder_below_data(entry.folder)
    else fail invalid(partner, "has the folder {entry.folder}, which should be like a or a/b")
  Attachment { path, folder, access: entry.access }
}

// Only the plain spelling is accepted, since "a/../b" is more likely a mistake than a wish.
fn path_in_tree(written: Str) -> List<Name>? {
  path = names.resolve([], written) catch _ { return none }
  if names.absolute(path) == written { path } else { none }
}

// The data folder itself can't be attached, and its hidden names are the server's own.
fn folder_below_data(written: Str) -> List<Name>? {
  if written.is_empty() or written.starts_with(".") { none } else { path_in_tree("/{written}") }
}

fn invalid(partner: PartnerEntry, problem: LogLine) -> settings.Invalid {
  settings.invalid("--config", "the partner {partner.name} {problem}")
}
