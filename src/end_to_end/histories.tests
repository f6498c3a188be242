// Generated runs of commands, which have to come out as the model says.
import server/scenarios
import ../drawing { Draft, Sketch, SwapDraft }
import ../main { stored, with_store }
import ../model { Key, ModelStep }
import ./expected { Event, Expected, House, check_history }

// Each event runs a command, and that takes time.
type History = List<Event> where it.size <= 40

test "any history of commands matches the model" (first: Map<Key, Sketch>, history: History)
    with scenarios {
  set_time_limit(120s)
  check_history(House.all.first_items(2).map(house => Event.save(house, 0, first)) + history)
}

type Drafts = List<Draft> where it.size <= 12

// In a history, one misfit holds up all the later steps. Here each step is tried as it's added.
test "any run of steps matches the model, if those that don't fit are withdrawn" (
  fields: Map<Key, Sketch>,
  drafts: Drafts,
) with scenarios {
  set_time_limit(120s)
  with_store(() => {
    var expected = Expected.new()
    expected.save(:mill, 0, fields)
    expected.save(:twin, 0, fields)
    for draft in drafts {
      expected.add_step(draft, :mill)
      expected.read(:mill)
      expected.withdraw_step(:last)
    }

    // Going through all the steps at once comes to the same.
    expected.read(:twin)
    expect stored(House.twin.id) == stored(House.mill.id)
  })
}

type FewSteps = u8 where it <= 3
type Retyped = List<(Draft, Bool)> where it.size <= 12  // Each is with --lost or without.

// Left to chance, a history hardly ever loses a step that a record has been through.
test "any steps that are added after some were lost match the model" (
  before: Drafts,
  steps_behind: Map<House, FewSteps>,
  backup: u8,
  after: Retyped,
) with scenarios {
  set_time_limit(120s)
  check_history(
    before.map(draft => Event.add_step(draft, :mill, false))
      + steps_behind.map((house, behind) => Event.save(house, behind, Map()))
      + [Event.put_back_steps(backup)]
      + after.map(((draft, is_lost)) => Event.add_step(draft, :mill, is_lost))
  )
}

// A conversion of one of a few fields. Without its units, it's a step that renames the field.
data Typed {
  key: Key,
  is_list: Bool,
  units: (model.Measure, model.Measure)?,
  round: model.RoundTo?,
  if_present: Bool,
  is_lost: Bool,
  is_again: Bool,
}

type TypedSteps = List<Typed> where it.size <= 30

// Left to chance, a history hardly ever converts one field twice.
test "any steps are refused as reconversions just when the model says" (typed: TypedSteps)
    with scenarios {
  set_time_limit(120s)
  with_store(() => {
    var expected = Expected.new()
    for step in typed + typed.reversed() {
      Typed { key, is_list, units, round, if_present, is_lost, is_again } = step
      path: List<model.Turn> = if is_list { [:into(key), :each_item] } else { [:into(key)] }
      action: model.Action = if units is some((from, to)) {
        :convert(from, to, round)
      } else {
        :rename(:b)
      }

      expected.register(ModelStep { path, action, if_present }, is_lost, is_again)
    }

    expected.check_steps()
  })
}

// The steps are aimed at fields that aren't stored, so they often find nothing.
test "any steps with --if-present are warned of as the model says" (
  imagined: Map<Key, Sketch>,
  houses: Map<House, Map<Key, Sketch>>,
  drafts: Drafts,
) with scenarios {
  set_time_limit(120s)
  with_store(() => {
    var expected = Expected.new()
    for house, fields in houses { expected.save(house, 0, fields) }
    for draft in drafts {
      step = Draft { ..draft, if_present: true }.aimed_at(Sketch.object(imagined).value())
      expected.register(step, is_lost: false)
    }
  })
}

type Mends = List<(SwapDraft, Mend)> where it.size <= 12
type Mend = add | add_and_read | withdraw

// Left to chance, a history hardly ever has a remedy that frees a record.
test "any remedies for a stuck conversion match the model" (
  stuck: drawing.Atom,
  other: Sketch,
  to: model.Measure,
  if_present: Bool,
  mends: Mends,
) with scenarios {
  set_time_limit(120s)
  fields = Map.of_pairs([(Key.a, Sketch.list([:atom(stuck), other]))])
  convert = Draft { intent: :convert_anything(:cm, to), pick: 1, overshoot: none, if_present }
  var events: List<Event> = [:save(:mill, 0, fields), :add_step(convert, :mill, false)]
  for (draft, mend) in mends {
    events.push(
      if mend is :withdraw {
        :withdraw_remedy(0, draft, :mill)
      } else {
        :add_remedy(0, draft, :mill)
      }
    )
    if mend is :add_and_read { events.append([:save(:twin, 1, fields), :read(:twin)]) }
    events.push(:values(convert, :mill, none))
  }

  check_history(events)
}

// Here there's always a list of values for the OLDs to be drawn from.
test "any replace step on a list matches the model" (
  numbers: List<i16>,
  other: Sketch,
  swaps: drawing.SwapDrafts,
  if_present: Bool,
) with scenarios {
  set_time_limit(120s)
  items = [Sketch.atom(:null), other] + numbers.map(number => Sketch.hundredths(number))
  draft = Draft { intent: :replace(swaps), pick: 0, overshoot: none, if_present }
  check_history([
    :save(:mill, 0, Map.of_pairs([(Key.a, Sketch.list(items))])),
    :add_step(draft, :mill, false),
    :values(draft, :mill, none),
  ])
}

// A drawn replace has few pairs, since more would seldom have OLDs that all differ.
test "a failed replace of each length is named as the model says" with scenarios {
  swaps = List.filled_by(each(1..=6), n => model.Swap { was: :number("{n}"), now: :atom("true") })
  step = ModelStep {
    path: [:into(:a), :each_item],
    action: :replace(swaps),
    if_present: each(false, true),
  }

  with_store(() => {
    var expected = Expected.new()
    expected.save(:mill, 0, Map.of_pairs([(Key.a, Sketch.whole(0))]))
    expected.register(step, is_lost: false)
    expected.read(:mill)
    expected.list()
    expected.check_steps()
  })
}

// A wall may have a flat field, and an object beside it with any of the names.
data Wall { flat: Sketch?, object: Map<Key, Sketch>?, is_object_first: Bool }

type Walls = List<Wall> where it.size <= 4

fn Wall.sketch(self) -> Sketch {
  var members = List<(Key, Sketch)>()
  if @flat is some(value) { members.push((:a, value)) }
  members.push((:b, :whole(0)))
  if @object is some(inside) { members.push((:dotted, :object(inside))) }
  if @is_object_first { members.reverse() }
  :object(Map.of_pairs(members))
}

// Left to chance, a nest step hardly ever finds its object there already.
test "any nest step on a list of walls matches the model" (
  walls: Walls,
  name: Key,
  if_present: Bool,
) with scenarios {
  set_time_limit(120s)
  path: List<model.Turn> = [:into(:a), :each_item, :into(:a)]
  with_store(() => {
    var expected = Expected.new()
    expected.save(:mill, 0, Map.of_pairs([(Key.a, Sketch.list(walls.map(wall => wall.sketch())))]))
    expected.register(ModelStep { path, action: :nest(:dotted, name), if_present }, is_lost: false)
    expected.read(:mill)
    expected.retry_step(0, is_changed: false)
    expected.withdraw_step(:last)
    expected.read(:mill)
  })
}
