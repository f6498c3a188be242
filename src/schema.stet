// The registered steps, in order. Step n takes a record from version n - 1 to version n.
import json { Json, Tree }
import ./fields { Field }
import ./lengths { Unit }
import ./records { Id, Record, Version }
import ./replacements { Pair, Replacements, matches }
import ./steps { Misfit, Step, no_remedies }

pub type StepNumber = Int where it >= 1

// Remedies are kept apart from their steps, since they may change when a step no longer can.
pub type Schema {
  pub readonly steps: List<Step>,
  pub readonly remedies: Map<Int, Replacements> = Map(),
}
  // So a new step never inherits the remedies of one that had its number.
  claim every number, _ in @remedies {
    1 <= number <= @steps.size and @steps[number - 1].change is :convert(_)
  }

pub Schema is Json {
  is_saved = true
  omits_defaults = true
}

pub type Refusal =
  | number_taken(number: StepNumber, by: Step)
  | out_of_order(number: StepNumber, next: StepNumber)
  | reconversion(earlier: StepNumber, field: Field, from: Unit)
  | steps_lost(number: StepNumber, id: Id, version: Version)
  | no_step(number: Int)
  | not_last(number: StepNumber, latest: Version)
  | in_use(number: StepNumber)
  | not_a_conversion(number: Int)
  | old_fits(number: Int, value: Tree)
  | new_misfits(number: Int, value: Tree)
  | remedy_taken(number: Int, by: Pair)
  | no_remedy(number: Int, value: Tree)

pub Refusal is Shown {
  fn text(self) -> Text {
    match self {
      :number_taken(number, by) => "step {number} is already registered, as: {by}"
      :out_of_order(number, next) => "the next step is {next}, not {number}"
      :reconversion(earlier, field, from) =>
        "step {earlier} already converts {field} from {from.name}. "
          + "If you mean to convert it from {from.name} again, add this step with --again"
      :steps_lost(number, id, version) =>
        "{id} is already at version {version}, so steps have been lost. "
          + "If this is the very step that was number {number}, add it with --lost"
      :no_step(number) => "there's no step {number}"
      :not_last(_, latest) => "only the last step, which is {latest}, can be withdrawn"
      :in_use(number) => "step {number} has to stay, since a record has been through it"
      :not_a_conversion(number) => "step {number} isn't a conversion"
      :old_fits(number, value) => "{value.json()} already fits step {number}"
      :new_misfits(number, value) => "{value.json()} doesn't fit step {number} either"
      :remedy_taken(number, by) => "step {number} already {describe_remedy(by)}"
      :no_remedy(number, value) => "step {number} has no remedy for {value.json()}"
    }
  }
}

pub fn describe_remedy(remedy: Pair) -> Text { "takes {remedy.from.json()} as {remedy.to.json()}" }

// Which step a record's data doesn't fit. A step can be too long to copy for each such record.
pub data Stuck { number: StepNumber, misfit: Misfit }

pub fn Schema.empty() -> Schema { Schema { steps: [] } }

pub fn Schema.latest(self) -> Version { @steps.size }

fn Schema.check_registered(self, number: Int) {
  if not (1 <= number <= @latest()) { fail Refusal.no_step(number) }
}

pub fn Schema.remedies_for(self, number: Int) -> read Replacements {
  @remedies.get(number) else no_remedies
}

// Returns the schema as it would be if it stopped just short of one of its steps.
pub fn Schema.short_of(self, number: Int) -> Schema {
  claim succeeds == (1 <= number <= @steps.size)
  claim if succeeds { identical(result.steps[..], @steps[..number - 1]) }
  claim if succeeds {
    every earlier in 1..number { result.remedies_for(earlier) == @remedies_for(earlier) }
  }

  @check_registered(number)
  Schema { steps: @steps[..number - 1], remedies: @remedies.filter((at, _) => at < number) }
}

// The caller gives the number, so that a registration which may have been cut off can be retried
// without adding the step twice. Returns true if the step is new, and false for such a retry.
pub fn Schema.register(edit self, number: StepNumber, step: Step, is_again: Bool) -> Bool {
  claim succeeds
    == if number == old @steps.size + 1 {
      is_again or not (old self).is_reconversion(step)
    } else {
      (old @steps).get(number - 1) == step
    }

  claim if succeeds { @steps.get(number - 1) == step }
  claim identical(
    @steps,
    if succeeds and number == old @steps.size + 1 { old @steps + [step] } else { old @steps },
  )

  claim identical(@remedies, old @remedies)

  if @steps.get(number - 1) is some(registered) {
    if registered != step { fail Refusal.number_taken(number, registered) }
    return false
  }

  if number != @latest() + 1 { fail Refusal.out_of_order(number, @latest() + 1) }
  if not is_again { @check_not_reconversion(step) }
  @steps.push(step)
  true
}

// A reconversion is a new step that converts a field from the unit that its latest conversion took
// it out of. Unlike a retry, which has the same number, it would convert each length twice.
fn Schema.check_not_reconversion(self, step: Step) {
  from = step.converts_from() else return
  index =
    @steps.find_last_where(it => it.field == step.field and it.change is :convert(_)) else return
  if @steps[index].converts_from() == from {
    fail Refusal.reconversion(index + 1, step.field, from)
  }
}

// Takes back the last step, as long as none of the stored records' `versions` depends on it.
// Otherwise one misspelled field would stop every record for good.
pub fn Schema.withdraw(edit self, number: StepNumber, versions: [Version]) {
  claim succeeds == (number == old @steps.size and every version in versions { version < number })
  claim identical(@steps[..], if succeeds { (old @steps)[..number - 1] } else { (old @steps)[..] })

  // Every record's version still has its steps.
  claim if succeeds {
    every version in versions { version <= @steps.size }
  }

  claim @keeps_other_remedies(old self, number)

  @check_registered(number)
  if number != @latest() { fail Refusal.not_last(number, @latest()) }
  if versions.any(version => version >= number) { fail Refusal.in_use(number) }
  @remedies.swap_remove(number)
  @steps.truncate(number - 1)
}

// Returns the remedy as it was first given, if this is only a retry.
pub fn Schema.add_remedy(edit self, number: Int, remedy: Pair) -> Pair? {
  claim succeeds == (old self).allows_remedy(number, remedy)
  claim if succeeds { result == (old self).remedies_for(number).find(remedy.from) }
  claim if succeeds and result is none {
    @has_added(old self, number, remedy)
  } else {
    identical(self, old self)
  }

  @check_registered(number)
  step = @steps[number - 1]
  if step.change is not :convert(_) { fail Refusal.not_a_conversion(number) }
  if step.accepts(remedy.from) { fail Refusal.old_fits(number, remedy.from) }
  if not step.accepts(remedy.to) { fail Refusal.new_misfits(number, remedy.to) }
  if @remedies_for(number).find(remedy.from) is some(earlier) {
    if not matches(earlier.to, remedy.to) { fail Refusal.remedy_taken(number, earlier) }
    return earlier
  }

  @remedies.get_or_insert(number, no_remedies).push(remedy)
  none
}

// Takes back the remedy whose OLD matches the value, and returns it.
pub fn Schema.withdraw_remedy(edit self, number: Int, value: Tree) -> Pair {
  claim succeeds == ((old self).remedies_for(number).find(value) is not none)
  claim if succeeds { (old self).remedies_for(number).find(value) == result }
  claim if succeeds { @has_withdrawn(old self, number, value) } else { identical(self, old self) }

  @check_registered(number)
  remedy = copy (@remedies_for(number).find(value) else fail Refusal.no_remedy(number, value))
  rest = @remedies_for(number).without(value)
  if rest.pairs.is_empty() { @remedies.swap_remove(number) } else { @remedies[number] = rest }
  remedy
}

// Takes a record through the steps that it's missing, or fails with Stuck.
pub fn Schema.upgrade(self, record: Record) -> Record {
  require record.version <= @latest()

  // Each step that's applied is the next one that the record is missing, and is given what the one
  // before it returned, and its own remedies.
  claim before Step.apply(step, given, remedies) {
    done = Step.apply.calls.size
    record.version + done < @steps.size
      and identical(step, @steps[record.version + done])
      and identical(remedies, @remedies_for(record.version + done + 1))
      and if done == 0 { identical(given, record.fields) } else { last Step.apply returned given }
  }

  claim if succeeds {
    result.version == @steps.size
      and Step.apply.calls.size == @steps.size - record.version
      and Step.apply never failed
      and if record.version == @steps.size {
        identical(result, record)
      } else {
        last Step.apply returned made and identical(made, result.fields)
      }
  }

  // A failure names the step that failed, with that step's own reason.
  claim if fails stuck {
    stuck.number == record.version + Step.apply.calls.size
      and stuck.number <= @steps.size
      and any Step.apply failed misfit { misfit == stuck.misfit }
  }

  var fields = record.fields
  for index in record.version..@steps.size {
    fields = @steps[index].apply(fields, @remedies_for(index + 1)) catch misfit {
      fail Stuck { number: index + 1, misfit }
    }
  }

  Record { version: @latest(), fields }
}

pub spec fn Schema.is_reconversion(self, step: Step) -> Bool {
  any index in 0..@steps.size { @is_reconversion_of(index + 1, step) }
}

// Whether that number's step is the latest conversion of this one's field, and from the same unit.
pub spec fn Schema.is_reconversion_of(self, number: Int, step: Step) -> Bool {
  earlier = @steps.get(number - 1) else return false
  earlier.field == step.field
    and earlier.change is :convert(first)
    and step.change is :convert(second)
    and first.from == second.from
    and every later in number..@steps.size {
      @steps[later].field != step.field or @steps[later].change is not :convert(_)
    }
}

pub spec fn Schema.allows_remedy(self, number: Int, remedy: Pair) -> Bool {
  step = @steps.get(number - 1) else return false
  step.change is :convert(_)
    and not step.length_fits(remedy.from)
    and step.length_fits(remedy.to)
    and every earlier in @remedies_for(number).pairs {
      if matches(earlier.from, remedy.from) { matches(earlier.to, remedy.to) }
    }
}

// Whether this is the schema `before`, with the remedy as its step's newest.
pub spec fn Schema.has_added(self, before: Schema, number: Int, remedy: Pair) -> Bool {
  identical(@steps, before.steps)
    and @keeps_other_remedies(before, number)
    and @remedies_for(number).pairs == before.remedies_for(number).pairs + [remedy]
}

// Whether this is the schema `before`, without that step's remedy for the value.
pub spec fn Schema.has_withdrawn(self, before: Schema, number: Int, value: Tree) -> Bool {
  identical(@steps, before.steps)
    and @keeps_other_remedies(before, number)
    and @remedies_for(number).pairs
      == before.remedies_for(number).pairs.filter(pair => not matches(pair.from, value))
}

pub spec fn Schema.keeps_other_remedies(self, before: Schema, number: Int) -> Bool {
  every other: Int {
    other == number or identical(@remedies.get(other), before.remedies.get(other))
  }
}
