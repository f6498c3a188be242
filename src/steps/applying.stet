// What a step does to a record's fields.
part of steps

// Returns the fields as they are after this step, or fails with the first Misfit. Where a
// conversion finds a length that doesn't fit, it goes on with the NEW of a remedy that matches it.
pub fn Step.apply(self, take fields: Tree, remedies: Replacements) -> Tree {
  claim if succeeds {
    @changes_just_the_field(old fields, result, @field.hops, remedies)
  }

  claim succeeds == @fits(old fields, @field.hops, remedies)
  claim if fails misfit {
    @is_first_misfit(misfit, old fields, "", @field.hops, remedies)
  }

  // Fields that fit without the remedies still fit, and each length is converted as it was stored.
  claim if @fits(old fields, @field.hops, no_remedies) {
    succeeds and @changes_just_the_field(old fields, result, @field.hops, no_remedies)
  }

  spec stored = fields
  prove if @fits(stored, @field.hops, no_remedies) { @fits(stored, @field.hops, remedies) } by {
    remedies_are_unused(self, stored, stored, @field.hops, remedies)
  }

  @apply_below(edit fields, "", @field.hops, remedies)
  prove if @fits(stored, @field.hops, no_remedies) {
    @changes_just_the_field(stored, fields, @field.hops, no_remedies)
  } by {
    remedies_are_unused(self, stored, fields, @field.hops, remedies)
  }

  fields
}

// Follows the remaining hops down from `value`, which is at `place`.
fn Step.apply_below(self, edit value: Tree, place: Str, hops: [Hop], remedies: Replacements) {
  // The other steps change the object that holds the field, so they stop in `apply_to_member`.
  // They can't get here from a list either, since `flaw` has their field end in a name.
  proved require if hops.is_empty() {
    @change is :replace(_) | :convert(_)
  } else {
    hops.last() == @field.hops.last()
  }

  claim if succeeds { @changes_just_the_field(old value, value, hops, remedies) }
  claim succeeds == @fits(old value, hops, remedies)
  claim if fails misfit { @is_first_misfit(misfit, old value, place, hops, remedies) }

  hop = hops.first() else return @change_value(edit value, place, remedies)

  // This null is in place of an object or a list on the way. One at the field itself is a value,
  // which a `replace` may match, so it has to have been dealt with above.
  if @if_present and value is :null { return }
  match hop {
    :each_item => {
      :list(items) = edit value else fail wrong_kind(place, "a list", value)
      for index, edit item in items {
        @apply_below(edit item, "{place}[{index}]", hops[1..], remedies)
      }
    }
    :member(name) => {
      if value is not :object(_) { fail wrong_kind(place, "an object", value) }
      @apply_to_member(edit value, name, member_place(place, name), hops[1..], remedies)
    }
  }
}

// `place` is the member's, and `below` leads on from it to the field.
fn Step.apply_to_member(
  self,
  edit object: Tree,
  name: Str,
  place: Str,
  below: [Hop],
  remedies: Replacements,
) {
  require object is :object(_)

  // The way ends at the field's own name, which a nest's OBJECT never has.
  proved require if below.is_empty() {
    @field.hops.last() is some(:member(own)) and own == name
  } else {
    below.last() == @field.hops.last()
  }

  claim if succeeds {
    @changes_just_the_member(old object, object, name, below, remedies)
  }

  claim succeeds == @member_fits(old object, name, below, remedies)
  claim if fails misfit {
    @is_member_misfit(misfit, old object, name, place, below, remedies)
  }

  is_field = below.is_empty()
  match @change {
    :default(value) if is_field => if object.get(name) is none { _ = object.put(name, value) }
    _ if object.get(name) is none => if not @if_present { fail Misfit { place, reason: :missing } }
    :rename(to) if is_field => rename(edit object, name, to, place)
    :nest(to) if is_field => nest(edit object, name, to, place)
    :remove if is_field => _ = object.remove(name)
    else => _ = object.edit_at([name], inner => @apply_below(edit inner, place, below, remedies))
  }
}

fn rename(edit object: Tree, name: Str, to: Name, place: Str) {
  if object.get(to) is not none { fail Misfit { place, reason: :name_taken(to) } }
  value = object.remove(name) else panic("the caller found this member")
  _ = object.put(to, value)
}

fn nest(edit holder: Tree, name: Str, to: Nesting, place: Str) {
  var value = holder.remove(name) else panic("the caller found this member")
  if holder.get(to.object) is none { _ = holder.put(to.object, json.from_members([])) }
  _ = holder.edit_at([to.object], object => {
    if object is not :object(_) {
      fail Misfit { place, reason: :not_an_object(to.object, describe(object)) }
    }

    if object.get(to.name) is not none { fail Misfit { place, reason: :nested_name_taken(to) } }
    object.put(to.name, replace(edit value, :null))  // A closure would otherwise copy the value.
  })
}

// Changes the field's own value, where it stands.
fn Step.change_value(self, edit value: Tree, place: Str, remedies: Replacements) {
  match @change {
    :replace(replacements) => if replacements.find(value) is some(pair) { value = pair.to }
    :convert(_) => @convert_with_remedies(edit value, place, remedies)
    :rename(_) | :default(_) | :remove | :nest(_) => panic("these stop at the field's object")
  }
}

// A remedy is only looked for once the stored length has failed.
fn Step.convert_with_remedies(self, edit value: Tree, place: Str, remedies: Replacements) {
  @convert(edit value, place) catch misfit {
    value = remedies.find(value)?.to else fail misfit
    @convert(edit value, place)
  }
}

// Whether a value fits this conversion as a length, with no remedy.
pub fn Step.accepts(self, value: Tree) -> Bool {
  require @change is :convert(_)
  claim result == @length_fits(value)

  var trial = copy value
  @convert(edit trial, "") catch _ { return false }
  true
}

fn Step.convert(self, edit value: Tree, place: Str) {
  :convert(conversion) = @change else panic("only a conversion reaches a length")
  if @if_present and value is :null { return }
  :number(length) = value else fail wrong_kind(place, "a number", value)
  converted = conversion.apply(length) catch refusal {
    match refusal {
      :inexact => fail Misfit { place, reason: :inexact(length.source) }
      :too_long => fail Misfit { place, reason: :too_long }
    }
  }

  value = :number(converted)
}

fn wrong_kind(place: Str, expected: Str, value: Tree) -> Misfit {
  Misfit { place, reason: :wrong_kind(expected, describe(value)) }
}
