// The terms that the claims about steps are stated in, and one lemma. None of this is run. It
// restates the rules on purpose, so that one slip can't change both the code and its claims.
part of steps

// Whether the field at the end of `hops` has changed as the step says, and all else that the value
// held is still there.
spec fn Step.changes_just_the_field(
  self,
  before: Tree,
  after: Tree,
  hops: [Hop],
  remedies: Replacements,
) -> Bool {
  decreases (hops.size, 0)

  if hops.is_empty() and @change is :replace(replacements) {
    return replacements.gives(before, after)
  }

  hop = hops.first() else return @is_converted(@remedied(before, remedies), after)
  if before is :null { return after is :null }
  match hop {
    :member(name) => @changes_just_the_member(before, after, name, hops[1..], remedies)
    :each_item => before is :list(was)
      and after is :list(now)
      and was.size == now.size
      and every i in 0..was.size { @changes_just_the_field(was[i], now[i], hops[1..], remedies) }
  }
}

// What a conversion takes a stored length as.
spec fn Step.remedied(self, stored: Tree, remedies: Replacements) -> Tree {
  if not @length_fits(stored) and remedies.find(stored) is some(remedy) {
    remedy.to
  } else {
    stored
  }
}

pub spec fn Step.length_fits(self, value: Tree) -> Bool {
  if value is :null { return @if_present }
  value is :number(length)
    and @change is :convert(conversion)
    and conversion.refusal(length) is none
}

spec fn Step.is_converted(self, before: Tree, after: Tree) -> Bool {
  if before is :null { return after is :null }
  @change is :convert(conversion)
    and before is :number(was)
    and after is :number(now)
    and conversion.gives(was, now)
}

// The same as `changes_just_the_field`, of an object whose member `name` is the field or leads to
// it. If the step moves the field, the member that it moves to changes too.
spec fn Step.changes_just_the_member(
  self,
  before: Tree,
  after: Tree,
  name: Str,
  below: [Hop],
  remedies: Replacements,
) -> Bool {
  decreases (below.size, 1)

  was = before.member_named(name)
  now = after.member_named(name)

  // The member that the value ends up in: a rename's new name, a nest's OBJECT, or its own.
  destination = match @change {
    :rename(to) if below.is_empty() and was is not none => to[..]
    :nest(to) if below.is_empty() and was is not none => to.object[..]
    else => name
  }

  after is :object(_)
    and (every other: Text {
      other == name
        or other == destination
        or after.member_named(other) == before.member_named(other)
    })
    and match @change {
      :default(value) if below.is_empty() => now == if was is none { some(value) } else { was }
      _ if was is none => now is none and @if_present
      :rename(to) if below.is_empty() =>
        now is none and before.member_named(to) is none and after.member_named(to) == was
      :nest(to) if below.is_empty() => now is none
        and after.member_named(to.object) is some(object)
        and to.member_inside(before, to.name) is none
        and object.member_named(to.name) == was
        and every other: Text {
          other == to.name or object.member_named(other) == to.member_inside(before, other)
        }
      :remove if below.is_empty() => now is none
      else => was is some(inner)
        and now is some(changed)
        and @changes_just_the_field(inner, changed, below, remedies)
    }
}

// A member of the holder's OBJECT, which has none if it's missing.
spec fn Nesting.member_inside(self, holder: Tree, name: Str) -> Tree? {
  (try holder.member_named(@object)).member_named(name)
}

// Whether a value has all that the step needs, on the way along `hops` and at their end.
spec fn Step.fits(self, value: Tree, hops: [Hop], remedies: Replacements) -> Bool {
  decreases (hops.size, 0)

  hop = hops.first() else return @change is :replace(_) or @length_fits(@remedied(value, remedies))
  if value is :null { return @if_present }
  match hop {
    :member(name) => value is :object(_) and @member_fits(value, name, hops[1..], remedies)
    :each_item => value is :list(items)
      and every i in 0..items.size { @fits(items[i], hops[1..], remedies) }
  }
}

spec fn Step.member_fits(
  self,
  object: Tree,
  name: Str,
  below: [Hop],
  remedies: Replacements,
) -> Bool {
  decreases (below.size, 1)

  if below.is_empty() and @change is :default(_) { return true }
  member = object.member_named(name) else return @if_present
  match @change {
    :rename(to) if below.is_empty() => object.member_named(to) is none
    :nest(to) if below.is_empty() => object.member_named(to.object) is none | some(:object(_))
      and to.member_inside(object, to.name) is none
    :remove if below.is_empty() => true
    else => @fits(member, below, remedies)
  }
}

// Whether the field is there, be it fitting or not. A default only needs an object to put it in,
// and a null isn't a length.
spec fn Step.has_work(self, value: Tree, hops: [Hop]) -> Bool {
  match @change {
    :default(_) if hops.last() is some(:member(_)) =>
      leads_to(:object, value, hops[..hops.size - 1])
    :convert(_) => leads_to(:not_null, value, hops)
    else => leads_to(:anything, value, hops)
  }
}

spec type Sought = anything | not_null | object

// Whether any of the values at the end of `hops` is of that kind.
spec fn leads_to(sought: Sought, value: Tree, hops: [Hop]) -> Bool {
  decreases hops.size

  match hops.first() {
    some(:member(name)) =>
      value.member_named(name) is some(member) and leads_to(sought, member, hops[1..])
    some(:each_item) => value is :list(items)
      and any item in items { leads_to(sought, item, hops[1..]) }
    none => match sought {
      :anything => true
      :not_null => value is not :null
      :object => value is :object(_)
    }
  }
}

// Whether a value fits the step, and is already as the step would leave it.
spec fn Step.is_idle(self, value: Tree, hops: [Hop]) -> Bool {
  @fits(value, hops, no_remedies) and @changes_just_the_field(value, value, hops, no_remedies)
}

// Whether a misfit gives the first place that doesn't fit, at or below `place`, and what's wrong
// there.
spec fn Step.is_first_misfit(
  self,
  misfit: Misfit,
  value: Tree,
  place: [u8],
  hops: [Hop],
  remedies: Replacements,
) -> Bool {
  decreases (hops.size, 0)

  taken = if hops.is_empty() { @remedied(value, remedies) } else { value }
  match (hops.first(), taken) {
    (some(:member(name)), :object(_)) =>
      @is_member_misfit(misfit, value, name, place_of_member(place, name), hops[1..], remedies)
    (some(:each_item), :list(items)) => any i in 0..items.size {
      (every earlier in 0..i { @fits(items[earlier], hops[1..], remedies) })
        and not @fits(items[i], hops[1..], remedies)
        and @is_first_misfit(misfit, items[i], place + "[{i}]", hops[1..], remedies)
    }
    (none, :number(length)) => misfit.place == place
      and @change is :convert(conversion)
      and match conversion.refusal(length) {
        some(:inexact) => misfit.reason is :inexact(shown) and shown == length.source
        some(:too_long) => misfit.reason is :too_long
        none => false
      }
    (some(:member(_)), _) => misfit.is_wrong_kind(place, "an object", value)
    (some(:each_item), _) => misfit.is_wrong_kind(place, "a list", value)
    (none, _) => misfit.is_wrong_kind(place, "a number", taken)
  }
}

spec fn Step.is_member_misfit(
  self,
  misfit: Misfit,
  object: Tree,
  name: Str,
  place: [u8],
  below: [Hop],
  remedies: Replacements,
) -> Bool {
  decreases (below.size, 1)

  member = object.member_named(name) else return misfit.place == place and misfit.reason is :missing
  if below.is_empty() and @change is :rename(to) {
    misfit.place == place and misfit.reason is :name_taken(taken) and taken == to
  } else if below.is_empty() and @change is :nest(to) {
    misfit.place == place and match object.member_named(to.object) {
      some(:object(_)) => misfit.reason is :nested_name_taken(taken) and taken == to
      some(other) => misfit.reason is :not_an_object(named, found)
        and named == to.object
        and found == describe(other)
      none => false
    }
  } else {
    @is_first_misfit(misfit, member, place, below, remedies)
  }
}

spec fn Misfit.is_wrong_kind(self, place: [u8], needed: [u8], value: Tree) -> Bool {
  @place == place
    and @reason is :wrong_kind(expected, found)
    and expected == needed
    and found == describe(value)
}

proof fn remedies_are_unused(
  step: Step,
  before: Tree,
  after: Tree,
  hops: [Hop],
  remedies: Replacements,
) {
  require step.fits(before, hops, no_remedies)
  decreases hops.size
  claim step.fits(before, hops, remedies)
  claim if step.changes_just_the_field(before, after, hops, remedies) {
    step.changes_just_the_field(before, after, hops, no_remedies)
  }

  hop = hops.first() else return
  if hop is :member(name) and before.member_named(name) is some(inner) {
    if step.fits(inner, hops[1..], no_remedies) {
      remedies_are_unused(step, inner, after.member_named(name) else inner, hops[1..], remedies)
    }
  }

  if hop is :each_item and before is :list(was) {
    prove every i in 0..was.size { step.fits(was[i], hops[1..], remedies) } by {
      remedies_are_unused(step, was[i], was[i], hops[1..], remedies)
    }

    if after is :list(now) and step.changes_just_the_field(before, after, hops, remedies) {
      prove every i in 0..was.size {
        step.changes_just_the_field(was[i], now[i], hops[1..], no_remedies)
      } by {
        remedies_are_unused(step, was[i], now[i], hops[1..], remedies)
      }
    }
  }
}
