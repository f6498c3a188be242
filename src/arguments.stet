// Turns the command line's arguments into steps, fields and values.
import cli
import json
import system
import ./fields { Field, Name }
import ./lengths { Conversion, Places, Unit }
import ./records
import ./replacements { Pair, Replacements, Scalar }
import ./steps { Change, Nesting, Step }
import ./store { Assurances }

pub data NewStep {
  if_present: Bool,  // pass over a record or an item that doesn't have the field
  lost: Bool,        // this is the very step that had this number, before steps were lost
  again: Bool,       // convert a field from the unit that it was last converted from
  kind: StepKind,
}

pub type StepKind =
  | rename(field: Text, to: Text)  // give a field another name
  | default(field: Text, value: Text)  // set a field, where it's missing, to a JSON value
  | remove(field: Text)  // drop a field
  | convert(field: Text, from: Unit, to: Unit, Rounding)  // change a length's unit
  | replace(field: Text, old_and_new: List<Text>)  // change each OLD value to the NEW after it
  | nest(field: Text, object: Text, name: Text)  // move a field into the OBJECT beside it, as NAME

pub data Rounding {
  round: Places?,  // round to this many decimal places; without it, a result has to be exact
}

pub NewStep is cli.Cli { kind as "COMMAND" }
pub Rounding is cli.Cli { round as "--round PLACES" }

// What the user gave isn't a record, a field, a value, or a step that could ever be applied.
pub data BadInput { reason: Text }

pub fn NewStep.step(self) -> Step {
  (argument, change) = match @kind {
    :rename(field, to) => (field, Change.rename(new_name(to)))
    :default(field, value) => (field, Change.default(parse_value(value)))
    :remove(field) => (field, Change.remove)
    :convert(field, from, to, rounding) =>
      (field, Change.convert(Conversion { from, to, round: rounding.round }))
    :replace(field, old_and_new) => (field, Change.replace(parse_replacements(old_and_new)))
    :nest(field, object, name) => (field, Change.nest(parse_nesting(object, name)))
  }

  field = parse_field(argument)
  if steps.flaw(field, change) is some(reason) { fail BadInput { reason } }
  Step { field, change, if_present: @if_present }
}

pub fn NewStep.assurances(self) -> Assurances { Assurances { is_lost: @lost, is_again: @again } }

pub fn parse_field(argument: Str) -> Field {
  text = as_typed(argument)
  Field.read(text) else fail BadInput { reason: "'{text}' {Field.misfit}" }
}

// Taken as it's typed, the second half of `rename loft.a loft.b` would name a field "loft.b".
fn new_name(argument: Str) -> Name {
  one_name(argument, "give just the new name, since a field stays in its object")
}

fn parse_nesting(object: Str, name: Str) -> Nesting {
  Nesting {
    object: one_name(object, "give just the object's name, since it's beside the field"),
    name: one_name(name, "give just the name that the field will have in the object"),
  }
}

// `reason` is given for a field that's more than one name.
fn one_name(argument: Str, reason: Str) -> Name {
  [:member(name)] = parse_field(argument).hops else fail BadInput { reason }
  name
}

fn parse_value(argument: Str) -> json.Tree {
  text = as_typed(argument)
  json.decode_strict<json.Tree>(text) catch e {
    if e.cause is :invalid and records.is_text_deeper_than(text, records.max_levels) {
      fail BadInput { reason: steps.value_too_deep }
    }

    fail BadInput { reason: `the value has to be JSON, such as 0, false or '"unknown"'` }
  }
}

fn parse_replacements(arguments: [Text]) -> Replacements {
  pairs = arguments.chunks(2).map(chunk => {
    [from, to] = chunk else fail BadInput { reason: "each old value needs a new one after it" }
    parse_pair(from, to)
  })

  Replacements.from_pairs(pairs) else fail BadInput { reason: "two of the old values match" }
}

pub fn parse_pair(from: Str, to: Str) -> Pair {
  Pair { from: parse_scalar(from), to: parse_scalar(to) }
}

pub fn parse_scalar(argument: Str) -> Scalar {
  text = as_typed(argument)
  reason = `each value has to be a JSON text, such as '"cav"', or a number, true, false or null`
  value = json.decode_strict<json.Tree>(text) catch _ { fail BadInput { reason } }
  Scalar.of(value) else fail BadInput { reason }
}

// An argument arrives with private-use characters in place of any bytes that aren't UTF-8. That
// suits a file's name. But a step or a remedy would write those characters into records, and
// `values` would look for a field that nobody typed. All of them get the one message, which speaks
// of a step.
fn as_typed(argument: Str) -> Text {
  system.raw_name_bytes(argument).into_text()
    else fail BadInput { reason: "a step's names and values have to be in UTF-8" }
}
