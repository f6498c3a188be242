// How a step and a misfit are put into words.
part of steps

pub Step is Shown {
  fn text(self) -> Text { @spelled(max_pairs: none) }
}

// How a step is named beside a record that doesn't fit it. `list` does that for every record.
pub fn Step.summary(self) -> Text { @spelled(max_pairs: 3) }

fn Step.spelled(self, max_pairs: Size?) -> Text {
  action = match @change {
    :rename(to) => "rename {@field} to {spell_name(to)}"
    :default(value) => "default {@field} to {value.json()}"
    :remove => "remove {@field}"
    :convert(conversion) => "convert {@field} {conversion}"
    :replace(replacements) => {
      pairs = replacements.pairs
      shown = pairs.first_items(max_pairs else pairs.size)
      var parts = shown.map(pair => "{pair.from.json()} with {pair.to.json()}")
      if shown.size < pairs.size { parts.push("and {pairs.size - shown.size} more") }
      "replace {@field}: {parts.join(", ")}"
    }
    :nest(to) => "nest {@field} in {spell_name(to.object)} as {spell_name(to.name)}"
  }

  if @if_present { "{action}, if present" } else { action }
}

pub Misfit is Shown {
  fn text(self) -> Text {
    match @reason {
      :missing => "{@place} is missing"
      :wrong_kind(expected, found) => "{@place} is {found}, not {expected}"
      :name_taken(name) => "{@place} can't be renamed, since {spell_name(name)} is already there"
      :nested_name_taken(to) => {
        taken = member_place(spell_name(to.object), to.name)
        "{@place} can't be nested, since {taken} is already there"
      }
      :not_an_object(name, found) =>
        "{@place} can't be nested, since {spell_name(name)} is {found}, not an object"
      :inexact(length) => "{@place} is {length}, which can't be converted without rounding"
      :too_long => "{@place} has more than {lengths.max_digits} digits, or an exponent beyond that"
    }
  }
}

fn describe(value: Tree) -> Text {
  match value {
    :object(_) => "an object"
    :list(_) => "a list"
    :text(_) => "the text {value.json()}"
    :null | :bool(_) | :number(_) => value.json()
  }
}
