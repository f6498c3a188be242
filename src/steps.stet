// A schema step, and what it does to a record's fields.
import json { Json, Tree }
import ./fields { Field, Hop, Name, member_place, place_of_member }
import ./lengths { Conversion, Unit }
import ./records { max_levels }
import ./replacements { Replacements }

pub type Change =
  | rename(to: Name)
  | default(value: Tree)
  | remove
  | convert(Conversion)
  | replace(Replacements)
  | nest(Nesting)

// Where a field moves to: the object beside it, and its name in there.
pub data Nesting { object: Name, name: Name }

// With `if_present`, the step passes over a place where the field is missing, or where what would
// hold it is missing or null. A conversion then passes over a null length too.
pub data Step { field: Field, change: Change, if_present: Bool = false }
  where flaw(field, change) is none, "isn't a step that can be applied"

pub Step is Json

// Where and why a record's data doesn't fit a step.
pub data Misfit { place: Text, reason: Reason }

pub type Reason =
  | missing
  | wrong_kind(expected: Text, found: Text)
  | name_taken(Name)
  | nested_name_taken(Nesting)
  | not_an_object(name: Name, found: Text)
  | inexact(length: Text)
  | too_long

pub Step is Shown {
  fn text(self) -> Text { @spelled(max_pairs: none) }
}

// How a step is named beside a record that doesn't fit it. `list` does that for every record.
pub fn Step.summary(self) -> Text { @spelled(max_pairs: 3) }

fn Step.spelled(self, max_pairs: Size?) -> Text {
  action = match @change {
    :rename(to) => "rename {@field} to {member_place("", to)}"
    :default(value) => "default {@field} to {value.json()}"
    :remove => "remove {@field}"
    :convert(conversion) => "convert {@field} {conversion}"
    :replace(replacements) => {
      pairs = replacements.pairs
      shown = pairs.first_items(max_pairs else pairs.size)
      var parts = shown.map(pair => "{pair.from.json()} with {pair.to.json()}")
      if shown.size < pairs.size { parts.push("and {pairs.size - shown.size} more") }
      "replace {@field}: {parts.join(", ")}"
    }
    :nest(to) => "nest {@field} in {member_place("", to.object)} as {member_place("", to.name)}"
  }

  if @if_present { "{action}, if present" } else { action }
}

pub Misfit is Shown {
  fn text(self) -> Text {
    match @reason {
      :missing => "{@place} is missing"
      :wrong_kind(expected, found) => "{@place} is {found}, not {expected}"
      :name_taken(name) =>
        "{@place} can't be renamed, since {member_place("", name)} is already there"
      :nested_name_taken(to) => {
        taken = member_place(member_place("", to.object), to.name)
        "{@place} can't be nested, since {taken} is already there"
      }
      :not_an_object(name, found) =>
        "{@place} can't be nested, since {member_place("", name)} is {found}, not an object"
      :inexact(length) => "{@place} is {length}, which can't be converted without rounding"
      :too_long => "{@place} has more than {lengths.max_digits} digits, or an exponent beyond that"
    }
  }
}

pub const no_remedies = Replacements.empty()
pub const value_too_deep = "the value would be nested too deeply"

// Says why a change could never be made to a field.
pub fn flaw(field: Field, change: Change) -> Str? {
  if change is :convert(conversion) {
    return if conversion.from == conversion.to { "the two units are the same" } else { none }
  }

  if change is :replace(replacements) {
    return if replacements.pairs.is_empty() { "there are no values to replace" } else { none }
  }

  some(:member(name)) = field.hops.last() else return "the field has to end in a name, not in []"
  match change {
    :rename(to) if to == name => "the field already has that name"
    :nest(to) if to.object == name => "the object can't have the field's own name"
    :default(value) if not can_be_stored(value, field) => value_too_deep
    else => none
  }
}

fn can_be_stored(value: Tree, field: Field) -> Bool {
  field.hops.size <= max_levels and value.is_within(json.max_size, max_levels - field.hops.size)
}

pub fn Step.converts_from(self) -> Unit? {
  if @change is :convert(conversion) { conversion.from } else { none }
}

// Returns the fields as they are after this step, or fails with the first Misfit. Where a
// conversion finds a length that doesn't fit, it goes on with the NEW of a remedy that matches it.
pub fn Step.apply(self, take fields: Tree, remedies: Replacements) -> Tree {
  claim if succeeds { @keeps_the_rest(old fields, result, @field.hops, remedies) }
  claim succeeds == @fits(old fields, @field.hops, remedies)
  claim if fails misfit {
    @is_first_misfit(misfit, old fields, "", @field.hops, remedies)
  }

  // Fields that fit without the remedies still fit, and each length is converted as it was stored.
  claim if @fits(old fields, @field.hops, no_remedies) {
    succeeds and @keeps_the_rest(old fields, result, @field.hops, no_remedies)
  }

  spec stored = fields
  prove if @fits(stored, @field.hops, no_remedies) { @fits(stored, @field.hops, remedies) } by {
    remedies_are_unused(self, stored, stored, @field.hops, remedies)
  }

  @apply_below(edit fields, "", @field.hops, remedies)
  prove if @fits(stored, @field.hops, no_remedies) {
    @keeps_the_rest(stored, fields, @field.hops, no_remedies)
  } by {
    remedies_are_unused(self, stored, fields, @field.hops, remedies)
  }

  fields
}

// Follows the remaining hops down from `value`, which is at `place`.
fn Step.apply_below(self, edit value: Tree, place: Str, hops: [Hop], remedies: Replacements) {
  proved require hops.is_empty() or hops.last() == @field.hops.last()
  claim if succeeds { @keeps_the_rest(old value, value, hops, remedies) }
  claim succeeds == @fits(old value, hops, remedies)
  claim if fails misfit { @is_first_misfit(misfit, old value, place, hops, remedies) }

  if hops.is_empty() and @change is :replace(replacements) {
    if replacements.find(value) is some(pair) { value = pair.to }
    return
  }

  hop = hops.first() else return @convert_with_remedies(edit value, place, remedies)
  if @if_present and value is :null { return }
  match hop {
    :each_item => {
      :list(items) = edit value else fail wrong_kind(place, "a list", value)
      for index, edit item in items {
        @apply_below(edit item, "{place}[{index}]", hops[1..], remedies)
      }
    }
    :member(name) => {
      if value is not :object(_) { fail wrong_kind(place, "an object", value) }
      @apply_to_member(edit value, name, member_place(place, name), hops[1..], remedies)
    }
  }
}

// `place` is the member's, and `below` leads on from it to the field.
fn Step.apply_to_member(
  self,
  edit object: Tree,
  name: Str,
  place: Str,
  below: [Hop],
  remedies: Replacements,
) {
  require object is :object(_)

  // The way ends at the field's own name, which a nest's OBJECT never has.
  proved require if below.is_empty() {
    @field.hops.last() is some(:member(own)) and own == name
  } else {
    below.last() == @field.hops.last()
  }

  claim if succeeds {
    @keeps_other_members(old object, object, name, below, remedies)
  }

  claim succeeds == @member_fits(old object, name, below, remedies)
  claim if fails misfit {
    @is_member_misfit(misfit, old object, name, place, below, remedies)
  }

  is_field = below.is_empty()
  match @change {
    :default(value) if is_field => if object.get(name) is none { _ = object.put(name, value) }
    _ if object.get(name) is none => if not @if_present { fail Misfit { place, reason: :missing } }
    :rename(to) if is_field => rename(edit object, name, to, place)
    :nest(to) if is_field => nest(edit object, name, to, place)
    :remove if is_field => _ = object.remove(name)
    else => _ = object.edit_at([name], inner => @apply_below(edit inner, place, below, remedies))
  }
}

fn rename(edit object: Tree, name: Str, to: Name, place: Str) {
  if object.get(to) is not none { fail Misfit { place, reason: :name_taken(to) } }
  value = object.remove(name) else panic("the caller found this member")
  _ = object.put(to, value)
}

fn nest(edit holder: Tree, name: Str, to: Nesting, place: Str) {
  var value = holder.remove(name) else panic("the caller found this member")
  if holder.get(to.object) is none { _ = holder.put(to.object, json.from_members([])) }
  _ = holder.edit_at([to.object], object => {
    if object is not :object(_) {
      fail Misfit { place, reason: :not_an_object(to.object, describe(object)) }
    }

    if object.get(to.name) is not none { fail Misfit { place, reason: :nested_name_taken(to) } }
    object.put(to.name, replace(edit value, :null))  // A closure would otherwise copy the value.
  })
}

// A remedy is only looked for once the stored length has failed.
fn Step.convert_with_remedies(self, edit value: Tree, place: Str, remedies: Replacements) {
  @convert(edit value, place) catch misfit {
    value = remedies.find(value)?.to else fail misfit
    @convert(edit value, place)
  }
}

// Whether a value fits this conversion as a length, with no remedy.
pub fn Step.accepts(self, value: Tree) -> Bool {
  require @change is :convert(_)
  claim result == @length_fits(value)

  var trial = copy value
  @convert(edit trial, "") catch _ { return false }
  true
}

fn Step.convert(self, edit value: Tree, place: Str) {
  :convert(conversion) = @change else panic("only a conversion reaches a length")
  if @if_present and value is :null { return }
  :number(length) = value else fail wrong_kind(place, "a number", value)
  converted = conversion.apply(length) catch refusal {
    match refusal {
      :inexact => fail Misfit { place, reason: :inexact(length.source) }
      :too_long => fail Misfit { place, reason: :too_long }
    }
  }

  value = :number(converted)
}

// Whether this is a step with `if_present` that has nothing to work on in these fields. They may
// still not fit it, if an object or a list on the way to its field is something else.
pub fn Step.finds_nothing(self, fields: Tree) -> Bool {
  claim result == (@if_present and not @has_work(fields, @field.hops))
  claim if result and @fits(fields, @field.hops, no_remedies) { @is_idle(fields, @field.hops) }

  // The other steps can find their field and change nothing, as a conversion of 0 does.
  claim if @if_present and @change is :rename(_) | :remove | :nest(_) {
    result or not @is_idle(fields, @field.hops)
  }

  @if_present and @finds_nothing_below(fields, @field.hops)
}

fn Step.finds_nothing_below(self, value: Tree, hops: [Hop]) -> Bool {
  require @if_present
  claim result == not @has_work(value, hops)
  claim if result and @fits(value, hops, no_remedies) { @is_idle(value, hops) }
  claim if @change is :rename(_) | :remove | :nest(_) and hops.last() is some(:member(_)) {
    result or not @is_idle(value, hops)
  }

  match (hops.first(), value) {
    (none, _) => value is :null and @change is :convert(_)
    (some(:each_item), :list(items)) => items.all(item => @finds_nothing_below(item, hops[1..]))
    (some(:member(name)), :object(_)) => {
      if hops.size == 1 and @change is :default(_) { return false }
      member = value.get(name) else return true
      @finds_nothing_below(member, hops[1..])
    }
    (some(_), _) => true
  }
}

fn wrong_kind(place: Str, expected: Str, value: Tree) -> Misfit {
  Misfit { place, reason: :wrong_kind(expected, describe(value)) }
}

fn describe(value: Tree) -> Text {
  match value {
    :object(_) => "an object"
    :list(_) => "a list"
    :text(_) => "the text {value.json()}"
    :null | :bool(_) | :number(_) => value.json()
  }
}

// Whether the field at the end of `hops` has changed as the step says, and all else that the value
// held is still there.
spec fn Step.keeps_the_rest(
  self,
  before: Tree,
  after: Tree,
  hops: [Hop],
  remedies: Replacements,
) -> Bool {
  decreases (hops.size, 0)

  if hops.is_empty() and @change is :replace(replacements) {
    return replacements.gives(before, after)
  }

  hop = hops.first() else return @is_converted(@remedied(before, remedies), after)
  if before is :null { return after is :null }
  match hop {
    :member(name) => @keeps_other_members(before, after, name, hops[1..], remedies)
    :each_item => before is :list(was)
      and after is :list(now)
      and was.size == now.size
      and every i in 0..was.size { @keeps_the_rest(was[i], now[i], hops[1..], remedies) }
  }
}

// What a conversion takes a stored length as.
spec fn Step.remedied(self, stored: Tree, remedies: Replacements) -> Tree {
  if not @length_fits(stored) and remedies.find(stored) is some(remedy) {
    remedy.to
  } else {
    stored
  }
}

pub spec fn Step.length_fits(self, value: Tree) -> Bool {
  if value is :null { return @if_present }
  value is :number(length)
    and @change is :convert(conversion)
    and conversion.refusal(length) is none
}

spec fn Step.is_converted(self, before: Tree, after: Tree) -> Bool {
  if before is :null { return after is :null }
  @change is :convert(conversion)
    and before is :number(was)
    and after is :number(now)
    and conversion.gives(was, now)
}

// The same of an object, where the way to the field goes through its member `name`.
spec fn Step.keeps_other_members(
  self,
  before: Tree,
  after: Tree,
  name: Str,
  below: [Hop],
  remedies: Replacements,
) -> Bool {
  decreases (below.size, 1)

  was = before.member_named(name)
  now = after.member_named(name)
  new_name = match @change {
    :rename(to) if below.is_empty() and was is not none => to[..]
    :nest(to) if below.is_empty() and was is not none => to.object[..]
    else => name
  }

  after is :object(_)
    and (every other: Text {
      other == name or other == new_name or after.member_named(other) == before.member_named(other)
    })
    and match @change {
      :default(value) if below.is_empty() => now == if was is none { some(value) } else { was }
      _ if was is none => now is none and @if_present
      :rename(to) if below.is_empty() =>
        now is none and before.member_named(to) is none and after.member_named(to) == was
      :nest(to) if below.is_empty() => now is none
        and after.member_named(to.object) is some(object)
        and to.member_inside(before, to.name) is none
        and object.member_named(to.name) == was
        and every other: Text {
          other == to.name or object.member_named(other) == to.member_inside(before, other)
        }
      :remove if below.is_empty() => now is none
      else => was is some(inner)
        and now is some(changed)
        and @keeps_the_rest(inner, changed, below, remedies)
    }
}

// A member of the holder's OBJECT, which has none if it's missing.
spec fn Nesting.member_inside(self, holder: Tree, name: Str) -> Tree? {
  (try holder.member_named(@object)).member_named(name)
}

// Whether a value has all that the step needs, on the way along `hops` and at their end.
spec fn Step.fits(self, value: Tree, hops: [Hop], remedies: Replacements) -> Bool {
  decreases (hops.size, 0)

  hop = hops.first() else return @change is :replace(_) or @length_fits(@remedied(value, remedies))
  if value is :null { return @if_present }
  match hop {
    :member(name) => value is :object(_) and @member_fits(value, name, hops[1..], remedies)
    :each_item => value is :list(items)
      and every i in 0..items.size { @fits(items[i], hops[1..], remedies) }
  }
}

spec fn Step.member_fits(
  self,
  object: Tree,
  name: Str,
  below: [Hop],
  remedies: Replacements,
) -> Bool {
  decreases (below.size, 1)

  if below.is_empty() and @change is :default(_) { return true }
  member = object.member_named(name) else return @if_present
  match @change {
    :rename(to) if below.is_empty() => object.member_named(to) is none
    :nest(to) if below.is_empty() => object.member_named(to.object) is none | some(:object(_))
      and to.member_inside(object, to.name) is none
    :remove if below.is_empty() => true
    else => @fits(member, below, remedies)
  }
}

// Whether the field is there, be it fitting or not. A default only needs an object to put it in,
// and a null isn't a length.
spec fn Step.has_work(self, value: Tree, hops: [Hop]) -> Bool {
  match @change {
    :default(_) if hops.last() is some(:member(_)) =>
      leads_to(:object, value, hops[..hops.size - 1])
    :convert(_) => leads_to(:not_null, value, hops)
    else => leads_to(:anything, value, hops)
  }
}

spec type Sought = anything | not_null | object

// Whether any of the values at the end of `hops` is of that kind.
spec fn leads_to(sought: Sought, value: Tree, hops: [Hop]) -> Bool {
  decreases hops.size

  match hops.first() {
    some(:member(name)) =>
      value.member_named(name) is some(member) and leads_to(sought, member, hops[1..])
    some(:each_item) => value is :list(items)
      and any item in items { leads_to(sought, item, hops[1..]) }
    none => match sought {
      :anything => true
      :not_null => value is not :null
      :object => value is :object(_)
    }
  }
}

// Whether a value fits the step, and is already as the step would leave it.
spec fn Step.is_idle(self, value: Tree, hops: [Hop]) -> Bool {
  @fits(value, hops, no_remedies) and @keeps_the_rest(value, value, hops, no_remedies)
}

// Whether a misfit gives the first place that doesn't fit, at or below `place`, and what's wrong
// there.
spec fn Step.is_first_misfit(
  self,
  misfit: Misfit,
  value: Tree,
  place: [u8],
  hops: [Hop],
  remedies: Replacements,
) -> Bool {
  decreases (hops.size, 0)

  taken = if hops.is_empty() { @remedied(value, remedies) } else { value }
  match (hops.first(), taken) {
    (some(:member(name)), :object(_)) =>
      @is_member_misfit(misfit, value, name, place_of_member(place, name), hops[1..], remedies)
    (some(:each_item), :list(items)) => any i in 0..items.size {
      (every earlier in 0..i { @fits(items[earlier], hops[1..], remedies) })
        and not @fits(items[i], hops[1..], remedies)
        and @is_first_misfit(misfit, items[i], place + "[{i}]", hops[1..], remedies)
    }
    (none, :number(length)) => misfit.place == place
      and @change is :convert(conversion)
      and match conversion.refusal(length) {
        some(:inexact) => misfit.reason is :inexact(shown) and shown == length.source
        some(:too_long) => misfit.reason is :too_long
        none => false
      }
    (some(:member(_)), _) => misfit.is_wrong_kind(place, "an object", value)
    (some(:each_item), _) => misfit.is_wrong_kind(place, "a list", value)
    (none, _) => misfit.is_wrong_kind(place, "a number", taken)
  }
}

spec fn Step.is_member_misfit(
  self,
  misfit: Misfit,
  object: Tree,
  name: Str,
  place: [u8],
  below: [Hop],
  remedies: Replacements,
) -> Bool {
  decreases (below.size, 1)

  member = object.member_named(name) else return misfit.place == place and misfit.reason is :missing
  if below.is_empty() and @change is :rename(to) {
    misfit.place == place and misfit.reason is :name_taken(taken) and taken == to
  } else if below.is_empty() and @change is :nest(to) {
    misfit.place == place and match object.member_named(to.object) {
      some(:object(_)) => misfit.reason is :nested_name_taken(taken) and taken == to
      some(other) => misfit.reason is :not_an_object(named, found)
        and named == to.object
        and found == describe(other)
      none => false
    }
  } else {
    @is_first_misfit(misfit, member, place, below, remedies)
  }
}

spec fn Misfit.is_wrong_kind(self, place: [u8], needed: [u8], value: Tree) -> Bool {
  @place == place
    and @reason is :wrong_kind(expected, found)
    and expected == needed
    and found == describe(value)
}

proof fn remedies_are_unused(
  step: Step,
  before: Tree,
  after: Tree,
  hops: [Hop],
  remedies: Replacements,
) {
  require step.fits(before, hops, no_remedies)
  decreases hops.size
  claim step.fits(before, hops, remedies)
  claim if step.keeps_the_rest(before, after, hops, remedies) {
    step.keeps_the_rest(before, after, hops, no_remedies)
  }

  hop = hops.first() else return
  if hop is :member(name) and before.member_named(name) is some(inner) {
    if step.fits(inner, hops[1..], no_remedies) {
      remedies_are_unused(step, inner, after.member_named(name) else inner, hops[1..], remedies)
    }
  }

  if hop is :each_item and before is :list(was) {
    prove every i in 0..was.size { step.fits(was[i], hops[1..], remedies) } by {
      remedies_are_unused(step, was[i], was[i], hops[1..], remedies)
    }

    if after is :list(now) and step.keeps_the_rest(before, after, hops, remedies) {
      prove every i in 0..was.size {
        step.keeps_the_rest(was[i], now[i], hops[1..], no_remedies)
      } by {
        remedies_are_unused(step, was[i], now[i], hops[1..], remedies)
      }
    }
  }
}
