// The registered steps, in order. Step n takes a record from version n - 1 to version n.
import json { Json }
import ./records { Record, Version }
import ./steps { Misfit, Step }

pub type StepNumber = Int where it >= 1

pub type Schema { pub readonly steps: List<Step> }

pub Schema is Json { is_saved = true }

pub type Registration = added | already_there

pub type Refusal =
  | number_taken(number: StepNumber, by: Step)
  | out_of_order(number: StepNumber, next: StepNumber)
  | not_last(number: StepNumber, latest: Version)
  | in_use(number: StepNumber)

pub Refusal is Shown {
  fn text(self) -> Text {
    match self {
      :number_taken(number, by) => "step {number} is already registered, as: {by}"
      :out_of_order(number, next) => "the next step is {next}, not {number}"
      :not_last(number, latest) if number > latest => "there's no step {number}"
      :not_last(_, latest) => "only the last step, which is {latest}, can be withdrawn"
      :in_use(number) => "step {number} has to stay, since a record has been through it"
    }
  }
}

// The step that a record's data doesn't fit.
pub data Stuck { number: StepNumber, step: Step, misfit: Misfit }

pub Stuck is Shown {
  fn text(self) -> Text { "step {@number} ({@step}) failed: {@misfit}" }
}

pub fn Schema.empty() -> Schema { Schema { steps: [] } }

pub fn Schema.latest(self) -> Version { @steps.size }

// The caller gives the number, so that a registration which may have been cut off can be repeated
// without adding the step again.
pub fn Schema.register(edit self, number: StepNumber, step: Step) -> Registration {
  if @steps.get(number - 1) is some(registered) {
    if registered != step { fail Refusal.number_taken(number, registered) }
    return :already_there
  }

  if number != @latest() + 1 { fail Refusal.out_of_order(number, @latest() + 1) }
  @steps.push(step)
  :added
}

// Takes back the last step, as long as none of the stored records' `versions` depends on it.
// Otherwise one misspelled field would stop every record for good.
pub fn Schema.withdraw(edit self, number: StepNumber, versions: [Version]) {
  if number != @latest() { fail Refusal.not_last(number, @latest()) }
  if versions.any(version => version >= number) { fail Refusal.in_use(number) }
  @steps.truncate(number - 1)
}

// Takes a record through the steps that it's missing, or fails with Stuck.
pub fn Schema.upgrade(self, record: Record) -> Record {
  require record.version <= @latest()

  var fields = record.fields
  for index in record.version..@steps.size {
    step = @steps[index]
    fields = step.apply(fields) catch misfit { fail Stuck { number: index + 1, step, misfit } }
  }

  Record { version: @latest(), fields }
}
