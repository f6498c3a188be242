// The values and steps that tests draw for the model. Left to chance, a step would hardly ever fit
// a record, so lists tend to hold one kind of thing, and a step is aimed at a record's own fields.
import ./model { Action, Key, Measure, ModelStep, RoundTo, Swap, Turn, Value }

pub table Atom | json: Str {
  null         | "null"
  flag         | "true"
  text         | `"4"`
}

pub type Sketch =
  | whole(u8)
  | hundredths(i16)
  | atom(Atom)
  | lengths(List<u8?>)
  | walls(List<Map<Key, u8>>)
  | list(List<Sketch>)
  | object(Map<Key, Sketch>)

pub fn Sketch.value(self) -> Value {
  match self {
    :whole(n) => :number("{n}")
    :hundredths(n) => {
      size = Int(n).abs()
      :number("{if n < 0 { "-" } else { "" }}{size / 100}.{(size % 100).zero_pad(2)}")
    }
    :atom(atom) => :atom(atom.json)
    :lengths(lengths) =>
      :list(lengths.map(length => if length is some(n) { :number("{n}") } else { :atom("null") }))
    :walls(walls) => :list(
      walls.map(wall => :object(Map.of_pairs(wall.map((key, n) => (key, Value.number("{n}"))))))
    )
    :list(items) => :list(items.map(item => item.value()))
    :object(members) => :object(Map.of_pairs(members.map((key, item) => (key, item.value()))))
  }
}

// An OLD or a NEW. It's often one of the values that a record holds, perhaps with another zero.
pub type Operand = held(u8) | respelled(u8) | whole(u8) | atom(Atom)

fn Operand.value(self, held: [Value]) -> Value {
  match self {
    :whole(n) => :number("{n}")
    :atom(atom) => :atom(atom.json)
    :held(pick) | :respelled(pick) if held.is_empty() => :number("-{pick}")
    :held(pick) => held[pick % held.size]
    :respelled(pick) => match held[pick % held.size] {
      :number(digits) => :number(if digits.has('.') { "{digits}0" } else { "{digits}.0" })
      other => other
    }
  }
}

pub data SwapDraft { was: Operand, now: Operand }

pub fn SwapDraft.aimed_at(self, fields: Value, path: List<Turn>) -> Swap {
  held = places_in(fields, []).filter(place => place.0 == path).map(place => place.1)
  Swap { was: @was.value(held), now: @now.value(held) }
}

pub type SwapDrafts = List<SwapDraft> where it.size <= 3

pub type Intent =
  | rename(Key)
  | default(Key, Sketch)
  | remove
  | convert_length(Measure, Measure, RoundTo?)
  | convert_anything(Measure, Measure)
  | replace(SwapDrafts)
  | nest(object: Key, name: Key)

// `pick` chooses among the record's fields, and now and then `overshoot` goes a turn past that one.
pub data Draft { intent: Intent, pick: u8, overshoot: Turn?, if_present: Bool }

pub fn Draft.aimed_at(self, fields: Value) -> ModelStep {
  targets = places_in(fields, []).filter(((path, value)) => match @intent {
    :default(_, _) => value is :object(_)
    :convert_length(_, _, _) => value is :number(_)
    :replace(_) => value.is_scalar()
    else => not path.is_empty()
  })

  var path: List<Turn> = [:into(:a)]
  if not targets.is_empty() { path = targets[@pick % targets.size].0 }
  if @overshoot is some(turn) and @pick % 3 == 0 and not path.is_empty() { path.push(turn) }
  action: Action = match @intent {
    :rename(to) => :rename(to)
    :default(key, sketch) => {
      path.push(:into(key))
      :default(sketch.value())
    }
    :remove => :remove
    :convert_length(from, to, round) => :convert(from, to, round)
    :convert_anything(from, to) => :convert(from, to, none)
    :replace(swaps) => :replace(swaps.map(draft => draft.aimed_at(fields, path)))
    :nest(object, name) => :nest(object, name)
  }

  ModelStep { path, action, if_present: @if_present }
}

// Returns the value and all that's in it, each with its path.
fn places_in(value: Value, path: List<Turn>) -> List<(List<Turn>, Value)> {
  var places: List<(List<Turn>, Value)> = [(path, value)]
  match value {
    :list(items) => for item in items { places.append(places_in(item, path + [:each_item])) }
    :object(members) => for key, item in members {
      places.append(places_in(item, path + [:into(key)]))
    }
    else => {}
  }

  places
}
