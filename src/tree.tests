fn path_of(written: Str) -> List<Name> { names.resolve([], written) }

fn attach(path: Str, folder: Str, access: Access) -> Attachment {
  Attachment { path: path_of(path), folder: path_of(folder), access }
}

fn Tree.location(self, action: Action, path: Str) -> Text {
  names.relative(@permit(action, path_of(path)).location)
}

fn overlapping() -> List<Attachment> {
  [
    attach("/", "home/ann", :read_write),
    attach("/pub/prices", "prices", :read_only),
    attach("/pub/prices/mine", "quotes/ann", :read_write),
  ]
}

test "the longest match decides, whatever the order of the attachments" {
  tree = Tree.new(each(overlapping(), overlapping().reversed()))
  expect tree.location(:look, "/") == "home/ann"
  expect tree.location(:change, "/pub/notes") == "home/ann/pub/notes"
  expect tree.location(:look, "/pub/prices/2027") == "prices/2027"
  expect tree.location(:change, "/pub/prices/2027") fails Refusal.denied
  expect tree.location(:change, "/pub/prices/mine/a") == "quotes/ann/a"
}

test "paths match by whole names" {
  tree = Tree.new(overlapping())
  expect tree.location(:change, "/pub/prices-old/a") == "home/ann/pub/prices-old/a"
}

test "an attached folder and those above it are fixed" {
  tree = Tree.new(overlapping())
  expect tree.location(:change, each("/", "/pub", "/pub/prices/mine")) fails Refusal.fixed_folder
  expect tree.fixed_names([]).keys() == path_of("pub")
  expect tree.fixed_names(path_of("/pub/prices/mine")).is_empty()
}

test "a path that nothing matches leads nowhere" {
  tree = Tree.new([attach("/a/b", "b", :read_write)])
  expect tree.location(:look, "/c") fails Refusal.not_found
  expect tree.location(:change, "/a/c") fails Refusal.denied
  expect Tree.new([]).is_fixed([])
}

test "two folders can't be attached at one path" {
  twins = [attach("/a", "one", :read_only), attach("/a/", "two", :read_only)]
  expect Tree.new(twins) fails :same_path(_)
}

test "a tree is refused if a drop box could be seen through another folder" {
  box = attach("/in/box", "shared/in/box", :drop_box)
  expect Tree.new([box, attach("/", "shared", :read_write)]).attachments.size == 2
  expect Tree.new([box, attach("/again", "shared/in/box", :drop_box)]).attachments.size == 2
  folder = each("shared", "shared/in", "shared/in/box", "shared/in/box/old")
  expect Tree.new([box, attach("/other", folder, :read_only)]) fails :exposed_drop_box(_, _)
}
