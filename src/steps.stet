// A schema step, and the ways that a record may not fit it.
import json { Json, Tree }
import ./fields { Field, Hop, Name, member_place, place_of_member, spell_name }
import ./lengths { Conversion, Unit }
import ./records { max_levels }
import ./replacements { Replacements }

part steps/applying, steps/searching, steps/specification, steps/wording

pub type Change =
  | rename(to: Name)
  | default(value: Tree)
  | remove
  | convert(Conversion)
  | replace(Replacements)
  | nest(Nesting)

// Where a field moves to: the object beside it, and its name in there.
pub data Nesting { object: Name, name: Name }

// With `if_present`, the step passes over a place where the field is missing, or where what would
// hold it is missing or null. A conversion then passes over a null length too.
pub data Step { field: Field, change: Change, if_present: Bool = false }
  where flaw(field, change) is none, "isn't a step that can be applied"

pub Step is Json

// Where and why a record's data doesn't fit a step.
pub data Misfit { place: Text, reason: Reason }

pub type Reason =
  | missing
  | wrong_kind(expected: Text, found: Text)
  | name_taken(Name)
  | nested_name_taken(Nesting)
  | not_an_object(name: Name, found: Text)
  | inexact(length: Text)
  | too_long

pub const no_remedies = Replacements.empty()
pub const value_too_deep = "the value would be nested too deeply"

// Says why a change could never be made to a field.
pub fn flaw(field: Field, change: Change) -> Str? {
  if change is :convert(conversion) {
    return if conversion.from == conversion.to { "the two units are the same" } else { none }
  }

  if change is :replace(replacements) {
    return if replacements.pairs.is_empty() { "there are no values to replace" } else { none }
  }

  some(:member(name)) = field.hops.last() else return "the field has to end in a name, not in []"
  match change {
    :rename(to) if to == name => "the field already has that name"
    :nest(to) if to.object == name => "the object can't have the field's own name"
    :default(value) if not can_be_stored(value, field) => value_too_deep
    else => none
  }
}

fn can_be_stored(value: Tree, field: Field) -> Bool {
  field.hops.size <= max_levels and value.is_within(json.max_size, max_levels - field.hops.size)
}

pub fn Step.converts_from(self) -> Unit? {
  if @change is :convert(conversion) { conversion.from } else { none }
}
