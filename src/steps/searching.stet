// The search behind add-step's warning, for anything that a step could work on.
part of steps

// Whether this is a step with `if_present` that has nothing to work on in these fields. They may
// still not fit it, if an object or a list on the way to its field is something else.
pub fn Step.finds_nothing(self, fields: Tree) -> Bool {
  claim result == (@if_present and not @has_work(fields, @field.hops))
  claim if result and @fits(fields, @field.hops, no_remedies) { @is_idle(fields, @field.hops) }

  // The other steps can find their field and change nothing, as a conversion of 0 does.
  claim if @if_present and @change is :rename(_) | :remove | :nest(_) {
    result or not @is_idle(fields, @field.hops)
  }

  @if_present and @finds_nothing_below(fields, @field.hops)
}

fn Step.finds_nothing_below(self, value: Tree, hops: [Hop]) -> Bool {
  require @if_present
  claim result == not @has_work(value, hops)
  claim if result and @fits(value, hops, no_remedies) { @is_idle(value, hops) }
  claim if @change is :rename(_) | :remove | :nest(_) and hops.last() is some(:member(_)) {
    result or not @is_idle(value, hops)
  }

  match (hops.first(), value) {
    (none, _) => value is :null and @change is :convert(_)
    (some(:each_item), :list(items)) => items.all(item => @finds_nothing_below(item, hops[1..]))
    (some(:member(name)), :object(_)) => {
      if hops.size == 1 and @change is :default(_) { return false }
      member = value.get(name) else return true
      @finds_nothing_below(member, hops[1..])
    }
    (some(_), _) => true
  }
}
