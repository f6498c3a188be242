// What the tests in end_to_end/ share. They run the real main on a simulated machine.
import server/scenarios { CommandResult, read_file, run_command }

pub const steps_file = "survey-store/steps.json"
pub const records_folder = "survey-store/records"

pub fn record_file(id: Str) -> Text { "{records_folder}/{id}.json" }

// Runs a test's commands on a machine that has no store yet.
pub fn with_machine(scene: fn()) { scenarios.run(main, autostart: false, scene) }

// Runs a test's commands on a machine that has an empty store.
pub fn with_store(scene: fn()) {
  with_machine(() => {
    expect run_command("init") == CommandResult {}
    scene()
  })
}

pub fn record(version: Int, fields: Str) -> Text {
  "\{\"version\":{version},\"fields\":{fields}}\n"
}

// Each `true` is a level that's an object, and each `false` a list. They repeat as often as needed.
pub type Shape = List<Bool> where it.size > 0

pub fn nested(shape: Shape, levels: Size, around: Str = "1") -> Text {
  is_object = List.filled_by(levels, level => shape[level % shape.size])
  is_object.map(it => if it { `{"a":` } else { "[" }).join("")
    + around
    + is_object.reversed().map(it => if it { "}" } else { "]" }).join("")
}

pub fn save(id: Str, version: Int, fields: Str) {
  expect run_command("save {id}", input: record(version, fields))
    == printed("saved {id} at version {version}\n")
}

pub fn add_steps(steps: [Str]) {
  for index, step in steps {
    expect run_command("add-step {index + 1} {step}").exit_code == 0
  }
}

pub fn add_remedies(remedies: [Str]) {
  for remedy in remedies { expect run_command("add-remedy {remedy}").exit_code == 0 }
}

pub fn stored(id: Str) -> Text? { read_file(record_file(id)) }

pub fn printed(stdout: Str) -> CommandResult { CommandResult { stdout } }

pub fn printed_lines(lines: [Str]) -> CommandResult { printed(lines.join("\n") + "\n") }

pub fn failed(exit_code: Int, message: Str) -> CommandResult {
  CommandResult { exit_code, stderr: "surveys: {message}\n" }
}

// What's said of a record's file that has only a version.
pub fn lacks_fields(id: Str) -> Text { "{record_file(id)} is damaged: \"fields\": is needed" }

pub fn steps_missing() -> CommandResult {
  failed(
    4,
    "survey-store has records but no steps.json. "
      + "Put that file back, or add each step again with --lost, from step 1",
  )
}

pub fn steps_lost(id: Str, version: Int, number: Int) -> CommandResult {
  failed(
    1,
    "{id} is already at version {version}, so steps have been lost. "
      + "If this is the very step that was number {number}, add it with --lost",
  )
}

pub fn reconversion(earlier: Int, field: Str, unit: Str) -> CommandResult {
  failed(
    1,
    "step {earlier} already converts {field} from {unit}. "
      + "If you mean to convert it from {unit} again, add this step with --again",
  )
}

pub fn warning(number: Int, field: Str) -> Text {
  "surveys: warning: step {number} finds no {field} to work on in any record. "
    + "If that's misspelled, run withdraw-step {number} before a record is read\n"
}
