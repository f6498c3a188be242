// These tests run the real main on a simulated machine.
import tasks
import server/scenarios {
  CommandResult, check_all_or_nothing, check_concurrent, main_host, power_loss, read_file,
  remove_file, run_command, start_command, wait, write_file,
}

pub const steps_file = "survey-store/steps.json"
pub const records_folder = "survey-store/records"

pub fn record_file(id: Str) -> Text { "{records_folder}/{id}.json" }

// Runs a test's commands on a machine that has no store yet.
pub fn with_machine(scene: fn()) { scenarios.run(main, autostart: false, scene) }

// Runs a test's commands on a machine that has an empty store.
pub fn with_store(scene: fn()) {
  with_machine(() => {
    expect run_command("init") == CommandResult {}
    scene()
  })
}

pub fn record(version: Int, fields: Str) -> Text {
  "\{\"version\":{version},\"fields\":{fields}}\n"
}

// Each `true` is a level that's an object, and each `false` a list. They repeat as often as needed.
pub type Shape = List<Bool> where it.size > 0

pub fn nested(shape: Shape, levels: Size, around: Str = "1") -> Text {
  is_object = List.filled_by(levels, level => shape[level % shape.size])
  is_object.map(it => if it { `{"a":` } else { "[" }).join("")
    + around
    + is_object.reversed().map(it => if it { "}" } else { "]" }).join("")
}

pub fn save(id: Str, version: Int, fields: Str) {
  expect run_command("save {id}", input: record(version, fields))
    == printed("saved {id} at version {version}\n")
}

pub fn add_steps(steps: [Str]) {
  for index, step in steps {
    expect run_command("add-step {index + 1} {step}").exit_code == 0
  }
}

pub fn add_remedies(remedies: [Str]) {
  for remedy in remedies { expect run_command("add-remedy {remedy}").exit_code == 0 }
}

pub fn stored(id: Str) -> Text? { read_file(record_file(id)) }

pub fn printed(stdout: Str) -> CommandResult { CommandResult { stdout } }

pub fn printed_lines(lines: [Str]) -> CommandResult { printed(lines.join("\n") + "\n") }

pub fn failed(exit_code: Int, message: Str) -> CommandResult {
  CommandResult { exit_code, stderr: "surveys: {message}\n" }
}

// What's said of a record's file that has only a version.
pub fn lacks_fields(id: Str) -> Text { "{record_file(id)} is damaged: \"fields\": is needed" }

pub fn steps_missing() -> CommandResult {
  failed(
    4,
    "survey-store has records but no steps.json. "
      + "Put that file back, or add each step again with --lost, from step 1",
  )
}

pub fn steps_lost(id: Str, version: Int, number: Int) -> CommandResult {
  failed(
    1,
    "{id} is already at version {version}, so steps have been lost. "
      + "If this is the very step that was number {number}, add it with --lost",
  )
}

pub fn converted_already(earlier: Int, field: Str, unit: Str) -> CommandResult {
  failed(
    1,
    "step {earlier} already converts {field} from {unit}. "
      + "If you mean to convert it from {unit} again, add this step with --again",
  )
}

pub fn warning(number: Int, field: Str) -> Text {
  "surveys: warning: step {number} finds no {field} to work on in any record. "
    + "If that's misspelled, run withdraw-step {number} before a record is read\n"
}

test "a default can't make a record too deep to read back" with scenarios {
  lists = nested([false], 99, around: "")
  with_store(() => {
    save("mill", 0, `{}`)
    expect run_command("add-step 1 default x [{lists}]")
      == failed(2, "the value would be nested too deeply")
    add_steps(["default x {lists}"])

    deepest = printed(record(1, "\{\"x\":{lists}}"))
    expect run_command("read mill") == deepest
    expect run_command("inspect mill") == deepest
  })
}

const too_deep = "the fields are nested over 100 levels deep"

test "a record that's nested too deeply is refused, and says so" with scenarios {
  with_store(() => {
    expect run_command("save deep", input: record(0, nested([true], 101)))
      == failed(2, "that isn't a record: {too_deep}")
    expect stored("deep") is none
  })
}

test "wherever JSON is read, too many levels are given as the reason" (shape: Shape)
    with scenarios {
  set_time_limit(120s)
  levels = each(100, 101, 102, 10_002)
  value = nested(shape, levels - 1)
  text = record(0, "\{\"a\":{value}}")
  with_store(() => {
    saved = run_command("save deep", input: text)
    write_file(record_file("deep"), text)
    inspected = run_command("inspect deep")
    added = run_command("add-step 1 default a '{value}'")
    if levels <= 100 {
      expect saved.exit_code == 0 and inspected == printed(text) and added.exit_code == 0
    } else {
      expect saved == failed(2, "that isn't a record: {too_deep}")
      expect inspected == failed(4, "{record_file("deep")} is damaged: {too_deep}")
      expect added == failed(2, "the value would be nested too deeply")
    }
  })
}

test "a record that nest would make too deep is left, until a later step frees it" with scenarios {
  shape: Shape = each([true], [false], [true, false])
  problem = "deep is left as it was: at version 1 it would be too large to read back, "
    + "with fields nested over 100 levels deep"
  with_store(() => {
    deepest = "\{\"a\":{nested(shape, 99)}}"
    save("deep", 0, deepest)
    save("fits", 0, "\{\"a\":{nested(shape, 98)}}")
    add_steps(["nest a b c"])
    for command in ["read", "inspect"] {
      expect run_command("{command} fits")
        == printed(record(1, "\{\"b\":\{\"c\":{nested(shape, 98)}}}"))
    }

    expect run_command("read deep") == failed(3, problem)
    expect run_command("list")
      == CommandResult { exit_code: 3, stdout: "{problem}\nfits is at version 1 of 1\n" }
    expect run_command("values a") == printed("records left out: 1\n")
    expect stored("deep") == record(0, deepest)

    expect run_command("add-step 2 remove b.c").exit_code == 0
    expect run_command("read deep") == printed(record(2, `{"b":{}}`))
  })
}

test "a step is shown on one line, and keeps a name that has a control character" with scenarios {
  control = each("\n", "\r", "\t", "\u{1b}", "\u{7f}", "\u{85}", "\u{2028}")
  step = "rename 'a{control}b' 'c{control}' --if-present"
  shown = "rename a\u{fffd}b to c\u{fffd}, if present"
  with_store(() => {
    save("barn", 0, `{}`)
    expect run_command("add-step 1 {step}")
      == CommandResult { stdout: "registered step 1: {shown}\n", stderr: warning(1, "a\u{fffd}b") }
    expect run_command("add-step 1 {step}") == printed("step 1 was already registered: {shown}\n")
    expect run_command("add-step 1 remove a")
      == failed(1, "step 1 is already registered, as: {shown}")
    expect run_command("steps") == printed("1: {shown}\n")

    save("mill", 0, json.object().put("a{control}b", 1).finish())
    expect run_command("read mill")
      == printed(record(1, json.object().put("c{control}", 1).finish()))
  })
}

test "a step with a line break that's already in steps.json is shown on one line" with scenarios {
  with_store(() => {
    write_file(
      steps_file,
      `{"steps": [{"field": "a\nb", "change": "remove", "if_present": false}]}`,
    )
    expect run_command("steps") == printed("1: remove a\u{fffd}b\n")
  })
}

// A terminal or a script in Latin-1 spells é as the one byte E9, and ö as F6.
test "a step that isn't in UTF-8 is refused, and not garbled" with scenarios {
  step = each(
    concat([`default surveyor '"Ren`, [0xE9], `"'`]),
    concat(["rename depth h", [0xF6], "he"]),
    concat(["convert h", [0xF6], "he inch mm --if-present"]),
  )
  with_store(() => {
    expect run_command("add-step 1 {system.decode_file_name(step)}")
      == failed(2, "a step's names and values have to be in UTF-8")
    expect run_command("steps") == printed("")
  })
}

// What someone might type beyond ASCII. A stand-in is a real character, which the runtime also uses
// for a byte that isn't UTF-8.
type Keystroke = character(Char) | stray_byte(HighByte) | stand_in(HighByte)
type HighByte = u8 where it >= 0x80

fn Keystroke.bytes(self) -> List<u8> {
  match self {
    :character(char) => concat([if Int(char) < 0x80 { "é" } else { "{char}" }])
    :stray_byte(byte) => [byte]
    :stand_in(byte) => concat(["{Char(0x10FE00 + u32(byte))}"])
  }
}

// Each place in a step that takes free text, with a * for it.
table Blank     | step: Str               | before: Str      | after: Str {
  renamed_field | "rename x* a"           | `{"x*":1}`       | `{"a":1}`
  new_name      | "rename a x*"           | `{"a":1}`        | `{"x*":1}`
  default_field | "default x* 1"          | `{}`             | `{"x*":1}`
  default_value | `default a '{"*":"*"}'` | `{}`             | `{"a":{"*":"*"}}`
  removed_field | "remove x*"             | `{"x*":1}`       | `{}`
  old_value     | `replace a '"*"' 1`     | `{"a":"*"}`      | `{"a":1}`
  new_value     | `replace a 1 '"*"'`     | `{"a":1}`        | `{"a":"*"}`
  nested_field  | "nest x* a b"           | `{"x*":1}`       | `{"a":{"b":1}}`
  nested_names  | "nest a x* y*"          | `{"a":1}`        | `{"x*":{"y*":1}}`
  length        | "convert x*.a inch mm"  | `{"x*":{"a":1}}` | `{"x*":{"a":25.4}}`
}

test "a step means just what was typed, or is refused if that isn't UTF-8" (
  blank: Blank,
  keystrokes: List<Keystroke>,
) with scenarios {
  typed = keystrokes.flat_map(keystroke => keystroke.bytes())
  with_store(() => {
    reply = run_command("add-step 1 {blank.step.replace("*", system.decode_file_name(typed))}")
    if typed.utf8() is some(text) {
      expect reply.exit_code == 0
      save("mill", 0, blank.before.replace("*", text))
      expect run_command("read mill").exit_code == 0
      expect stored("mill") == record(1, blank.after.replace("*", text))
    } else {
      expect reply == failed(2, "a step's names and values have to be in UTF-8")
      expect run_command("steps") == printed("")
    }
  })
}

test "a remedy's control character is only hidden by steps" with scenarios {
  value = "\"a\u{85}\""
  with_store(() => {
    add_steps(["convert a inch mm"])
    expect run_command("add-remedy 1 '{value}' 0") == printed("step 1 now takes {value} as 0\n")
    expect run_command("steps")
      == printed("1: convert a from inch to mm\n  takes \"a\u{fffd}\" as 0\n")
    expect run_command("withdraw-remedy 1 '{value}'")
      == printed("step 1 no longer takes {value} as 0\n")
  })
}
