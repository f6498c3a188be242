// How a step names a field. `loft.depth` is a field of an object, and `walls[].depth` is that field
// in every item of a list. A backslash makes the next character part of a name.

pub type Name = Text where not it.is_empty(), "can't be empty"
pub type Hop = member(Name) | each_item

// The way from a record's top to a field.
pub data Field { hops: List<Hop> } where hops.first() is some(:member(_))

pub Field is Shown, FromText {
  misfit = "must be a field, such as depth, loft.depth or walls[].depth"

  fn text(self) -> Text {
    var text = ""
    for hop in @hops {
      text = match hop {
        :member(name) => member_place(text, name)
        :each_item => "{text}[]"
      }
    }

    text
  }

  fn read(text: Str) -> Field? {
    var hops = List<Hop>(), rest = text
    loop {
      (name, after) = try split_name(rest)
      hops.push(:member(name))
      rest = after
      while rest.strip_prefix("[]") is some(shorter) {
        hops.push(:each_item)
        rest = shorter
      }

      if rest.is_empty() { return Field { hops } }
      rest = try rest.strip_prefix(".")
    }
  }
}

// Spells the place of an object's member. The record itself is at "".
pub fn member_place(parent: Str, name: Str) -> Text {
  claim result == place_of_member(parent, name)

  var place = if parent.is_empty() { "" } else { "{parent}." }
  for char in name.chars {
    invariant place + escaped(_rest) == place_of_member(parent, name)

    if is_punctuation(char) or char == '\\' { place.push('\\') }
    place.push_char(char)
  }

  place
}

// Spells one name as it's typed, with a backslash before each `.`, `[`, `]` or `\` in it.
pub fn spell_name(name: Str) -> Text { member_place("", name) }

fn is_punctuation(char: Char) -> Bool { char is '.' | '[' | ']' }

// Returns the name that the text begins with, and what follows it.
fn split_name(text: Str) -> (Name, Str)? {
  var name = "", end = 0, is_escaped = false
  for char in text.chars {
    if not is_escaped and is_punctuation(char) { break }
    is_escaped = not is_escaped and char == '\\'
    if not is_escaped { name.push_char(char) }
    end += char.utf8_size()
  }

  if is_escaped { return none }
  (try Name.of(name), text[end..])
}

pub spec fn place_of_member(parent: [u8], name: [u8]) -> [u8] {
  if parent.is_empty() { escaped(name) } else { parent + "." + escaped(name) }
}

spec fn escaped(name: [u8]) -> [u8] {
  name.flat_map(byte => if byte is '.' | '[' | ']' | '\\' { ['\\', byte] } else { [byte] })
}
