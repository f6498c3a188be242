// A slow, plain model of records and steps, written from README.md and NOTES.md, and sharing no
// code with the program.
import big { Integer }

// With so few names, steps often meet one that's taken or missing.
pub table Key | member: Str | typed: Str {
  a           | "a"         | "a"
  b           | "b"         | "b"
  dotted      | "c.["       | `c\.\[`
}

pub table Measure | micrometers: Int {
  mm              | 1_000
  cm              | 10_000
  m               | 1_000_000
  inch            | 25_400
  foot            | 304_800
}

// A number or an atom, such as null, is kept as its JSON.
pub type Value = number(Text) | atom(Text) | list(List<Value>) | object(Map<Key, Value>)

pub fn Value.json(self) -> Text {
  match self {
    :number(text) | :atom(text) => text
    :list(items) => "[" + items.map(item => item.json()).join(",") + "]"
    :object(members) =>
      "\{" + members.map((key, value) => "\"{key.member}\":{value.json()}").join(",") + "}"
  }
}

fn Value.described(self) -> Text {
  match self {
    :object(_) => "an object"
    :list(_) => "a list"
    :atom(text) if text.starts_with("\"") => "the text {text}"
    :number(text) | :atom(text) => text
  }
}

// The model's numbers have no exponents, and are well within a conversion's limits.
pub fn Value.matches(self, other: Value) -> Bool {
  if self is :number(a) and other is :number(b) {
    shortest(a) == shortest(b)
  } else {
    self == other
  }
}

fn shortest(number: Str) -> Text {
  if number.has('.') and (number.ends_with("0") or number.ends_with(".")) {
    return shortest(number[..number.size - 1])
  }

  if number == "-0" { "0" } else { number }
}

pub fn Value.is_scalar(self) -> Bool { self is :number(_) | :atom(_) }

pub const not_scalar =
  `each value has to be a JSON text, such as '"cav"', or a number, true, false or null`

pub data Swap { was: Value, now: Value }

pub fn Swap.arguments(self) -> Text { "'{@was.json()}' '{@now.json()}'" }
pub fn Swap.as_remedy(self) -> Text { "takes {@was.json()} as {@now.json()}" }

pub type Turn = into(Key) | each_item
pub type RoundTo = Int where 0 <= it <= 3

pub type Action =
  | rename(Key)
  | default(Value)
  | remove
  | convert(Measure, Measure, RoundTo?)
  | replace(List<Swap>)
  | nest(object: Key, name: Key)

pub data ModelStep { path: List<Turn>, action: Action, if_present: Bool, remedies: List<Swap> = [] }

pub fn ModelStep.field(self) -> Text {
  @path.map(turn => if turn is :into(key) { ".{key.typed}" } else { "[]" }).join("")[1..]
}

pub fn ModelStep.arguments(self) -> Text {
  words = match @action {
    :rename(to) => "rename '{@field()}' '{to.typed}'"
    :default(value) => "default '{@field()}' '{value.json()}'"
    :remove => "remove '{@field()}'"
    :convert(from, to, none) => "convert '{@field()}' {from.name} {to.name}"
    :convert(from, to, some(places)) =>
      "convert '{@field()}' {from.name} {to.name} --round {places}"
    :replace(swaps) => "replace '{@field()}' " + swaps.map(it => it.arguments()).join(" ")
    :nest(object, name) => "nest '{@field()}' '{object.typed}' '{name.typed}'"
  }

  if @if_present { "{words} --if-present" } else { words }
}

pub fn ModelStep.described(self) -> Text {
  words = match @action {
    :rename(to) => "rename {@field()} to {to.typed}"
    :default(value) => "default {@field()} to {value.json()}"
    :remove => "remove {@field()}"
    :convert(from, to, round) => "convert {@field()} from {from.name} to {to.name}" + match round {
      none => ""
      some(1) => ", rounded to 1 place"
      some(places) => ", rounded to {places} places"
    }
    :replace(swaps) =>
      "replace {@field()}: " + swaps.map(it => "{it.was.json()} with {it.now.json()}").join(", ")
    :nest(object, name) => "nest {@field()} in {object.typed} as {name.typed}"
  }

  if @if_present { "{words}, if present" } else { words }
}

// How `read` and `list` name the step when a record doesn't fit it.
fn ModelStep.blamed(self) -> Text {
  :replace(swaps) = @action else return @described()
  [a, b, c, _, ..] = swaps else return @described()
  start = ModelStep { path: @path, action: :replace([a, b, c]), if_present: false }.described()
  "{start}, and {swaps.size - 3} more" + if @if_present { ", if present" } else { "" }
}

// Says why the step can't be registered.
pub fn ModelStep.objection(self) -> Text? {
  match (@action, @path.last()) {
    (:convert(from, to, _), _) => if from == to { "the two units are the same" } else { none }
    (:replace(swaps), _) => objection_to(swaps)
    (_, some(:each_item)) => "the field has to end in a name, not in []"
    (:rename(to), some(:into(key))) if key == to => "the field already has that name"
    (:nest(object, _), some(:into(key))) if key == object =>
      "the object can't have the field's own name"
    else => none
  }
}

fn objection_to(swaps: [Swap]) -> Text? {
  if swaps.is_empty() { return "there are no values to replace" }
  if not swaps.all(it => it.was.is_scalar() and it.now.is_scalar()) { return not_scalar }
  is_ambiguous = swaps.any(a => swaps.count(b => a.was.matches(b.was)) > 1)
  if is_ambiguous { "two of the old values match" } else { none }
}

// If this step would be a reconversion after `earlier`, returns that conversion's number and FROM.
pub fn ModelStep.reconversion_of(self, earlier: [ModelStep]) -> (Int, Measure)? {
  var latest = Map<Text, (Int, Measure)>()
  for index, step in earlier {
    if step.action is :convert(from, _, _) { latest[step.field()] = (index + 1, from) }
  }

  (number, left) = try latest.get(@field())
  if @action is :convert(from, _, _) and from == left { (number, from) } else { none }
}

pub fn ModelStep.remedy_for(self, value: Value) -> Swap? {
  @remedies.first_where(remedy => remedy.was.matches(value))
}

// Whether a length fits this conversion without its remedies.
pub fn ModelStep.takes(self, length: Value) -> Bool {
  :number(digits) = length else return @if_present and length == :atom("null")
  _ = @converted(digits, "") catch _ { return false }
  true
}

// Says why this step, which has that number, can't be given the remedy.
pub fn ModelStep.remedy_objection(self, number: Int, remedy: Swap) -> Text? {
  if @action is not :convert(_, _, _) { return "step {number} isn't a conversion" }
  if @takes(remedy.was) { return "{remedy.was.json()} already fits step {number}" }
  if not @takes(remedy.now) {
    return "{remedy.now.json()} doesn't fit step {number} either"
  }

  earlier = try @remedy_for(remedy.was)
  if earlier.now.matches(remedy.now) { none } else { "step {number} already {earlier.as_remedy()}" }
}

data Complaint { text: Text }

// Returns what the step makes of a value. `place` has a dot before each name, even the first.
fn ModelStep.changed(self, value: Value, path: [Turn], place: Str) -> Value {
  if path.is_empty() and @action is :replace(swaps) {
    return swaps.first_where(it => it.was.matches(value))?.now else value
  }

  if path.is_empty() and @remedy_for(value) is some(remedy) and not @takes(value) {
    return @changed(remedy.now, path, place)
  }

  if @if_present and value == :atom("null") { return value }
  match (path.first(), value) {
    (some(:each_item), :list(items)) =>
      :list(List.filled_by(items.size, i => @changed(items[i], path[1..], "{place}[{i}]")))
    (some(:into(key)), :object(members)) =>
      :object(@changed_members(members, key, path[1..], "{place}.{key.typed}"))
    (none, :number(length)) => :number(@converted(length, place))
    (turn, _) => {
      needed = match turn {
        some(:each_item) => "a list"
        some(:into(_)) => "an object"
        none => "a number"
      }

      fail Complaint { text: "{place} is {value.described()}, not {needed}" }
    }
  }
}

fn ModelStep.changed_members(
  self,
  take members: Map<Key, Value>,
  key: Key,
  below: [Turn],
  place: Str,
) -> Map<Key, Value> {
  if below.is_empty() and @action is :default(value) {
    if not members.has(key) { members[key] = value }
  } else if not members.has(key) {
    if not @if_present { fail Complaint { text: "{place} is missing" } }
  } else if not below.is_empty() or @action is :convert(_, _, _) | :replace(_) {
    members[key] = @changed(members[key], below, place)
  } else {
    if @action is :rename(to) {
      if members.has(to) {
        fail Complaint { text: "{place} can't be renamed, since {to.typed} is already there" }
      }

      members[to] = members[key]
    }

    if @action is :nest(object, name) {
      found = members.get(object) else Value.object(Map())
      refusal = "{place} can't be nested, since {object.typed}"
      :object(inside) = found
        else fail Complaint { text: "{refusal} is {found.described()}, not an object" }
      if inside.has(name) {
        fail Complaint { text: "{refusal}.{name.typed} is already there" }
      }

      members[object] = :object(Map.of_pairs(inside.map((k, v) => (k, v)) + [(name, members[key])]))
    }

    members.retain((other, _) => other != key)
  }

  members
}

// Works by long division, a digit at a time. The model's numbers have no exponents.
fn ModelStep.converted(self, length: Str, place: Str) -> Text {
  :convert(from, to, round) = @action else panic("only a conversion reaches a value")
  (whole, fraction) = length.trim_prefix("-").cut('.')
  digits = Integer.parse_decimal(whole + (fraction else "")) else panic("not a plain decimal")
  given_places = fraction?.size else 0
  divisor = Integer.from_int(10).pow(given_places).mul_int(to.micrometers)
  var dividend = digits.mul_int(from.micrometers), places = 0
  loop {
    division = dividend.div_rem_floor(divisor) else panic("no unit is 0 long")
    if division.remainder.is_zero() or places == round {
      is_half_over = division.remainder.mul_int(2).compare(divisor) >= 0
      units = division.quotient.add_int(if is_half_over { 1 } else { 0 })
      sign = if length.starts_with("-") and not units.is_zero() { "-" } else { "" }
      return sign + plain_decimal(units.decimal(), places)
    }

    if places > given_places + 20 {
      fail Complaint { text: "{place} is {length}, which can't be converted without rounding" }
    }

    dividend = dividend.mul_int(10)
    places += 1
  }
}

fn plain_decimal(digits: Str, places: Int) -> Text {
  if places == 0 { return digits }
  if digits.size <= places { return plain_decimal("0{digits}", places) }
  if digits.ends_with("0") { return plain_decimal(digits[..digits.size - 1], places - 1) }
  "{digits[..digits.size - places]}.{digits[digits.size - places..]}"
}

// What's at a place that a path leads to, or why the path stops short of it.
type Place = holds(Value) | vacant | no_holder

fn places(value: Value, path: [Turn]) -> List<Place> {
  match (path.first(), value) {
    (none, _) => [:holds(value)]
    (some(:each_item), :list(items)) => items.flat_map(item => places(item, path[1..]))
    (some(:into(key)), :object(members)) if members.has(key) => places(members[key], path[1..])
    (some(:into(_)), :object(_)) => [if path.size == 1 { :vacant } else { :no_holder }]
    else => [:no_holder]
  }
}

fn ModelStep.skips(self, place: Place) -> Bool {
  match place {
    :no_holder => true
    :vacant => @action is not :default(_)
    :holds(value) => value == :atom("null") and @action is :convert(_, _, _)
  }
}

// Whether adding the step after `earlier` deserves a warning.
pub fn ModelStep.is_in_vain(self, earlier: [ModelStep], records: [ModelRecord]) -> Bool {
  remaining = records.filter_map(record => some(record.upgraded(earlier)) catch _ { none })
  @if_present
    and not remaining.is_empty()
    and remaining.flat_map(record => places(record.fields, @path)).all(place => @skips(place))
}

pub data ModelRecord { version: Size, fields: Value }

// The message for the step that a record doesn't fit.
pub data ModelMisfit { text: Text }

pub fn ModelRecord.upgraded(self, steps: [ModelStep]) -> ModelRecord {
  var fields = @fields
  for index, step in steps {
    if index < @version { continue }
    fields = step.changed(fields, step.path, "") catch complaint {
      fail ModelMisfit { text: "step {index + 1} ({step.blamed()}) failed: {complaint.text[1..]}" }
    }
  }

  ModelRecord { version: steps.size, fields }
}

// What `values` prints, of the records as they'd be after `steps`.
pub fn value_lines(path: [Turn], steps: [ModelStep], records: [ModelRecord]) -> Text {
  reached = records
    .filter(record => record.version <= steps.size)
    .filter_map(record => some(record.upgraded(steps)) catch _ { none })
  found = reached
    .flat_map(record => places(record.fields, path))
    .filter_map(place => if place is :holds(value) { some(value.json()) } else { none })

  var lines = List<Text>()
  for count in reverse 1..=found.size {
    for value in found.sorted() {
      if found.count(other => other == value) == count { lines.push_unique("{count} {value}\n") }
    }
  }

  left_out = records.size - reached.size
  lines.join("") + if left_out > 0 { "records left out: {left_out}\n" } else { "" }
}
