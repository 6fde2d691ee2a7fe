// A file that's left in a drop box gets a label before its name: the time, the sender and a random
// number. So it never replaces another.
import codec
import ./names { Name }
import ./time_formats { timestamp }

const random_bytes = 8

pub fn has_room(sender: Str, chosen: Name) -> Bool {
  "YYYYMMDDHHMMSS-{sender}--{chosen}".size + 2 * random_bytes <= names.max_name_bytes
}

pub fn new_name(sender: Str, chosen: Name) -> Name {
  Name.of("{timestamp(Clock.now())}-{sender}-{codec.hex(Random.bytes(random_bytes))}-{chosen}")
    else panic("a name is only accepted if it has room for its label")
}

test "a name has room for its label just when the two fit in 255 bytes" {
  sender = each("a", "x".repeat(64))
  longest = "y".repeat(222 - sender.size)
  expect has_room(sender, longest) and new_name(sender, longest).size == 255
  expect not has_room(sender, "{longest}y")
}
