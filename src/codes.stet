// An invitation's code, such as k7qm-2x9d-ht4b. It's short enough to type on a child's tablet.

// This leaves out the characters that are easily taken for one another, such as 0 and o.
const alphabet = "23456789abcdefghjkmnpqrstuvwxyz"

pub fn random() -> Text { "{random_group()}-{random_group()}-{random_group()}" }

fn random_group() -> Text {
  var group = ""
  for _ in 0..4 { group.push_char(Char(alphabet[Random.below(alphabet.size)])) }
  group
}

// Codes are looked up in this form, so that capitals, hyphens and spaces don't matter.
pub fn normalized(typed: Str) -> Text { typed.lower_ascii().replace("-", "").replace(" ", "") }

expect normalized(" K7QM 2x9d-HT4B") == "k7qm2x9dht4b"
