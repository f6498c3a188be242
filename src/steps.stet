// A schema step, and what it does to a record's fields.
import json { Json, Tree }
import ./fields { Field, Hop, Name, member_place }

pub type Change = rename(to: Name)

// With `if_present`, the step passes over a place where the field is missing, or where what would
// hold it is missing or null.
pub data Step { field: Field, change: Change, if_present: Bool = false }
  where flaw(field, change) is none, "isn't a step that can be applied"

pub Step is Json

// Where and why a record's data doesn't fit a step.
pub data Misfit { place: Text, reason: Reason }

pub type Reason = missing | wrong_kind(expected: Text, found: Text) | name_taken(Name)

pub Step is Shown {
  fn text(self) -> Text {
    action = match @change {
      :rename(to) => "rename {@field} to {to}"
    }

    if @if_present { "{action}, if present" } else { action }
  }
}

pub Misfit is Shown {
  fn text(self) -> Text {
    match @reason {
      :missing => "{@place} is missing"
      :wrong_kind(expected, found) => "{@place} is {found}, not {expected}"
      :name_taken(name) => "{@place} can't be renamed, since {name} is already there"
    }
  }
}

// Says why a change could never be made to a field.
pub fn flaw(field: Field, change: Change) -> Str? {
  some(:member(name)) = field.hops.last() else return "the field has to end in a name, not in []"
  if change is :rename(to) and to == name { "the field already has that name" } else { none }
}

// Returns the fields as they are after this step, or fails with the first Misfit.
pub fn Step.apply(self, take fields: Tree) -> Tree {
  @apply_below(edit fields, "", @field.hops)
  fields
}

// Follows the remaining hops down from `value`, which is at `place`.
fn Step.apply_below(self, edit value: Tree, place: Str, hops: [Hop]) {
  if @if_present and value is :null { return }
  match hops[0] {
    :each_item => {
      :list(items) = edit value else fail wrong_kind(place, "a list", value)
      for index, edit item in items { @apply_below(edit item, "{place}[{index}]", hops[1..]) }
    }
    :member(name) => {
      if value is not :object(_) { fail wrong_kind(place, "an object", value) }
      inner_place = member_place(place, name)
      if value.get(name) is none {
        if not @if_present { fail Misfit { place: inner_place, reason: :missing } }
      } else if hops.size == 1 and @change is :rename(to) {
        rename(edit value, name, to, inner_place)
      } else {
        _ = value.edit_at([name], inner => @apply_below(edit inner, inner_place, hops[1..]))
      }
    }
  }
}

fn rename(edit object: Tree, name: Str, to: Name, place: Str) {
  if object.get(to) is not none { fail Misfit { place, reason: :name_taken(to) } }
  value = object.remove(name) else fail Misfit { place, reason: :missing }
  _ = object.put(to, value)
}

fn wrong_kind(place: Str, expected: Str, value: Tree) -> Misfit {
  found = match value {
    :object(_) => "an object"
    :list(_) => "a list"
    :text(_) => "the text {value.json()}"
    :null | :bool(_) | :number(_) => value.json()
  }

  Misfit { place, reason: :wrong_kind(expected, found) }
}
