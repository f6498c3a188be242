// A survey record, its name, and the JSON that it's typed, printed and stored as.
import json { Json, Tree }

// How deep a record's fields may nest and still be read as JSON.
pub const max_levels = 100

// An id is the name of a file, which has at most 255 bytes with its ".json".
pub type Id = Text
  where is_id(it), "must be 1 to 250 letters, digits, '-', '_' or '.', and not begin with '.'"

// How many steps a record has been through, which is also the number of the last one.
pub type Version = Int where it >= 0

// The version and the fields are one value in one file, so neither is ever saved without the other.
pub data Record { version: Version, fields: Tree }
  where fields is :object(_), "must have an object as its fields"

pub Record is Json { is_saved = true }

fn is_id(text: Str) -> Bool {
  1 <= text.size <= 250
    and not text.starts_with(".")
    and text.bytes.all(byte => byte.is_letter() or byte.is_digit() or byte is '-' | '_' | '.')
}

// Reading is strict, since a repeated or unknown name would be lost when the record is next saved.
pub fn parse(text: [u8]) -> Record {
  json.decode_strict<Record>(text) catch e {
    // The record itself is one more level.
    if e.path != "fields" or not is_text_deeper_than(text, max_levels + 1) { fail e }
    fail json.Error { path: "", reason: "the fields are nested over {max_levels} levels deep" }
  }
}

// Of a Tree with too many levels, decoding only says that it isn't valid, so this parses it again.
pub fn is_text_deeper_than(text: [u8], levels: Int) -> Bool {
  options = json.Options { max_depth: levels, allow_duplicates: true }
  _ = json.parse_with(text, options) catch e { return e.cause is :too_deep }
  false
}

// JSON is written whatever its size, but is only read within these limits.
pub fn Record.is_readable(self) -> Bool { @fields.is_within(json.max_size, max_levels) }

// Of a record that isn't readable, this says whether its depth is to blame.
pub fn Record.exceeds_max_levels(self) -> Bool { is_tree_deeper_than(@fields, max_levels) }

fn is_tree_deeper_than(value: Tree, levels: Size) -> Bool {
  inside = match value {
    :list(items) => items[..]
    :object(members) => members.values[..]
    else => return false
  }

  levels == 0 or inside.any(item => is_tree_deeper_than(item, levels - 1))
}

pub fn Record.line(self) -> Text { "{json.encode(self)}\n" }
