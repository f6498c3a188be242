// These tests run the real main on a simulated machine.
import tasks
import server/scenarios {
  CommandResult, check_all_or_nothing, check_concurrent, main_host, power_loss, read_file,
  remove_file, run_command, start_command, wait, write_file,
}
import ./model { Key, ModelRecord, ModelStep }

pub const steps_file = "survey-store/steps.json"
pub const records_folder = "survey-store/records"

pub fn record_file(id: Str) -> Text { "{records_folder}/{id}.json" }

// Runs a test's commands on a machine that has no store yet.
pub fn with_machine(scene: fn()) { scenarios.run(main, autostart: false, scene) }

// Runs a test's commands on a machine that has an empty store.
pub fn with_store(scene: fn()) {
  with_machine(() => {
    expect run_command("init") == CommandResult {}
    scene()
  })
}

pub fn record(version: Int, fields: Str) -> Text {
  "\{\"version\":{version},\"fields\":{fields}}\n"
}

// Each `true` is a level that's an object, and each `false` a list. They repeat as often as needed.
pub type Shape = List<Bool> where it.size > 0

pub fn nested(shape: Shape, levels: Size, around: Str = "1") -> Text {
  is_object = List.filled_by(levels, level => shape[level % shape.size])
  is_object.map(it => if it { `{"a":` } else { "[" }).join("")
    + around
    + is_object.reversed().map(it => if it { "}" } else { "]" }).join("")
}

pub fn save(id: Str, version: Int, fields: Str) {
  expect run_command("save {id}", input: record(version, fields))
    == printed("saved {id} at version {version}\n")
}

pub fn add_steps(steps: [Str]) {
  for index, step in steps {
    expect run_command("add-step {index + 1} {step}").exit_code == 0
  }
}

pub fn add_remedies(remedies: [Str]) {
  for remedy in remedies { expect run_command("add-remedy {remedy}").exit_code == 0 }
}

pub fn stored(id: Str) -> Text? { read_file(record_file(id)) }

pub fn printed(stdout: Str) -> CommandResult { CommandResult { stdout } }

pub fn printed_lines(lines: [Str]) -> CommandResult { printed(lines.join("\n") + "\n") }

pub fn failed(exit_code: Int, message: Str) -> CommandResult {
  CommandResult { exit_code, stderr: "surveys: {message}\n" }
}

// What's said of a record's file that has only a version.
pub fn lacks_fields(id: Str) -> Text { "{record_file(id)} is damaged: \"fields\": is needed" }

pub fn steps_missing() -> CommandResult {
  failed(
    4,
    "survey-store has records but no steps.json. "
      + "Put that file back, or add each step again with --lost, from step 1",
  )
}

pub fn steps_lost(id: Str, version: Int, number: Int) -> CommandResult {
  failed(
    1,
    "{id} is already at version {version}, so steps have been lost. "
      + "If this is the very step that was number {number}, add it with --lost",
  )
}

pub fn converted_already(earlier: Int, field: Str, unit: Str) -> CommandResult {
  failed(
    1,
    "step {earlier} already converts {field} from {unit}. "
      + "If you mean to convert it from {unit} again, add this step with --again",
  )
}

pub fn warning(number: Int, field: Str) -> Text {
  "surveys: warning: step {number} finds no {field} to work on in any record. "
    + "If that's misspelled, run withdraw-step {number} before a record is read\n"
}

test "a record is saved from standard input or a file, and replaced by its id" with scenarios {
  with_store(() => {
    save("mill", 0, `{"depth":4}`)
    expect run_command("inspect mill") == printed(record(0, `{"depth":4}`))

    write_file("new.json", `{ "fields": { "depth": 6 }, "version": 0 }`)
    expect run_command("save mill new.json") == printed("saved mill at version 0\n")
    expect run_command("init") == CommandResult {}
    expect run_command("inspect mill") == printed(record(0, `{"depth":6}`))
  })
}

test "a save that's refused leaves the old record" with scenarios {
  with_store(() => {
    save("mill", 0, `{"depth":4}`)
    expect run_command("save mill", input: `{"fields":{}}`)
      == failed(2, `that isn't a record: "version": is needed`)
    expect run_command("save mill", input: record(1, `{}`))
      == failed(1, "mill is at version 1, but the store's latest version is 0")
    expect run_command("save ../mill", input: record(0, `{}`)).exit_code == 2
    expect stored("mill") == record(0, `{"depth":4}`)
  })
}

test "stores are apart, and only init makes one" with scenarios {
  with_store(() => {
    save("mill", 0, `{}`)
    expect run_command("--store other save mill", input: record(0, `{}`))
      == failed(1, "there's no store at other (init makes one)")
    expect run_command("--store other init") == CommandResult {}
    expect run_command("--store other inspect mill") == failed(1, "there's no record mill")
  })
}

test "a damaged record is reported" with scenarios {
  with_store(() => {
    write_file(record_file("mill"), `{"version":0}`)
    expect run_command("inspect mill") == failed(4, lacks_fields("mill"))
  })
}

test "a record may be saved at any version that the store has" with scenarios {
  with_store(() => {
    add_steps(["rename a b"])
    save("old", 0, `{"a":1}`)
    save("new", 1, `{"b":1}`)
    expect run_command("save next", input: record(2, `{}`))
      == failed(1, "next is at version 2, but the store's latest version is 1")
  })
}

test "reading takes a record through just its missing steps, and leaves the others" with scenarios {
  with_store(() => {
    add_steps(["rename a b", "rename b c", "rename c a"])
    save("first", 0, `{"a":1}`)
    save("later", 2, `{"b":0,"c":2}`)
    save("unread", 0, `{"a":3}`)
    expect run_command("inspect first") == printed(record(0, `{"a":1}`))

    for _ in 0..2 {
      expect run_command("read first") == printed(record(3, `{"a":1}`))
      expect run_command("read later") == printed(record(3, `{"b":0,"a":2}`))
    }

    expect stored("first") == record(3, `{"a":1}`)
    expect stored("unread") == record(0, `{"a":3}`)
    expect run_command("read nobody") == failed(1, "there's no record nobody")
  })
}

test "a record that doesn't fit a step is untouched, until someone mends it" with scenarios {
  with_store(() => {
    add_steps(["rename a b", "rename walls[].x y"])
    by_hand = `{ "version": 0, "fields": { "a": 1, "walls": [{ "x": 1 }, { "z": 2 }] } }`
    write_file(record_file("mill"), by_hand)
    expect run_command("read mill") == failed(
      3,
      "mill is left at version 0: step 2 (rename walls[].x to y) failed: walls[1].x is missing",
    )
    expect stored("mill") == by_hand

    save("mill", 0, `{"a":1,"walls":[{"x":1}]}`)
    expect run_command("read mill") == printed(record(2, `{"walls":[{"y":1}],"b":1}`))
  })
}

test "a record from beyond the last step isn't passed off as the latest" with scenarios {
  with_store(() => {
    write_file(record_file("mill"), record(1, `{}`))
    expect run_command("read mill")
      == failed(1, "mill is at version 1, but the store's latest version is 0")
    expect stored("mill") == record(1, `{}`)
  })
}

test "a default can't make a record too deep to read back" with scenarios {
  lists = nested([false], 99, around: "")
  with_store(() => {
    save("mill", 0, `{}`)
    expect run_command("add-step 1 default x [{lists}]")
      == failed(2, "the value would be nested too deeply")
    add_steps(["default x {lists}"])

    deepest = printed(record(1, "\{\"x\":{lists}}"))
    expect run_command("read mill") == deepest
    expect run_command("inspect mill") == deepest
  })
}

const too_deep = "the fields are nested over 100 levels deep"

test "a record that's nested too deeply is refused, and says so" with scenarios {
  with_store(() => {
    expect run_command("save deep", input: record(0, nested([true], 101)))
      == failed(2, "that isn't a record: {too_deep}")
    expect stored("deep") is none
  })
}

test "wherever JSON is read, too many levels are given as the reason" (shape: Shape)
    with scenarios {
  set_time_limit(120s)
  levels = each(100, 101, 102, 10_002)
  value = nested(shape, levels - 1)
  text = record(0, "\{\"a\":{value}}")
  with_store(() => {
    saved = run_command("save deep", input: text)
    write_file(record_file("deep"), text)
    inspected = run_command("inspect deep")
    added = run_command("add-step 1 default a '{value}'")
    if levels <= 100 {
      expect saved.exit_code == 0 and inspected == printed(text) and added.exit_code == 0
    } else {
      expect saved == failed(2, "that isn't a record: {too_deep}")
      expect inspected == failed(4, "{record_file("deep")} is damaged: {too_deep}")
      expect added == failed(2, "the value would be nested too deeply")
    }
  })
}

test "list says where each record stands, and upgrades none" with scenarios {
  with_store(() => {
    expect run_command("list") == printed("")
    add_steps(["rename a b"])
    save("mill-2", 1, `{"b":1}`)
    save("mill", 0, `{"a":1}`)
    write_file("{records_folder}/.half-written.json", `{`)
    readable = "mill is at version 0 of 1\nmill-2 is at version 1 of 1\n"
    expect run_command("list") == printed(readable)
    expect stored("mill") == record(0, `{"a":1}`)

    save("yard", 0, `{}`)
    stuck = "yard is left at version 0: step 1 (rename a to b) failed: a is missing\n"
    expect run_command("list") == CommandResult { exit_code: 3, stdout: readable + stuck }

    write_file(record_file("barn"), `{"version":0}`)
    damaged = "{lacks_fields("barn")}\n"
    expect run_command("list") == CommandResult { exit_code: 4, stdout: damaged + readable + stuck }
  })
}

test "values counts places, with the commonest first and ties by their bytes" with scenarios {
  with_store(() => {
    expect run_command("values a") == printed("")
    save("barn", 0, `{"walls":[{"a":4.0},{"a":10},{"a":null},{},null,7,{"a":4},{"a":null}]}`)
    save("flat", 0, `{"walls":{"a":1}}`)
    save("mill", 0, `{"walls":[{"a":"4"},{"a":{"b": [1]}},{"a":[4,4]}]}`)
    save("yard", 0, `{}`)
    expect run_command("values 'walls[].a'")
      == printed_lines(["2 null", `1 "4"`, "1 10", "1 4", "1 4.0", "1 [4,4]", `1 {"b":[1]}`])
    expect run_command("values 'walls[].a[]'") == printed("2 4\n")
    expect run_command("values walls.0") == printed("")
    expect run_command("values a..b")
      == failed(2, "'a..b' must be a field, such as depth, loft.depth or walls[].depth")
  })
}

test "values leaves out the records that it can't take to that step, and saves none"
    with scenarios {
  with_store(() => {
    add_steps(["rename d depth", "convert depth inch mm"])
    save("old", 0, `{"d":1}`)
    save("stuck", 1, `{"depth":"6"}`)
    save("new", 2, `{"depth":25.4}`)
    write_file(record_file("ahead"), record(3, `{"depth":3}`))
    write_file(record_file("cut-short"), `{"version":0,"fie`)
    write_file("{record_file("folder")}/inside", "")
    expect run_command("values depth") == printed_lines(["2 25.4", "records left out: 4"])
    expect run_command("values depth --before 2")
      == printed_lines([`1 "6"`, "1 1", "records left out: 4"])
    expect run_command("values depth --before 1") == printed("records left out: 5\n")
    for number in [3, 0, -1, Int.min_value()] {
      expect run_command("values depth --before {number}") == failed(1, "there's no step {number}")
    }

    expect stored("old") == record(0, `{"d":1}`)
  })
}

test "values prints any value as inspect does" (sample: json.Sample) with scenarios {
  value = each(sample.tree(), json.Tree.text("\n\u{7f}\u{85}\u{2028}"))
  with_store(() => {
    save("mill", 0, json.object().put("a", value).finish())
    shown = run_command("values a").stdout.trim_prefix("1 ").trim_suffix("\n")
    expect run_command("inspect mill") == printed(record(0, "\{\"a\":{shown}}"))
  })
}

test "a remedy frees a stuck record, for every command that upgrades one" with scenarios {
  with_store(() => {
    add_steps(["convert depth inch mm"])
    save("barn", 0, `{"depth":"6","loft":1}`)
    save("mill", 1, `{"depth":"6"}`)
    expect run_command("read barn").exit_code == 3
    expect run_command(`add-remedy 1 '"6"' 6`) == printed_lines([`step 1 now takes "6" as 6`])

    expect run_command("list")
      == printed_lines(["barn is at version 0 of 1", "mill is at version 1 of 1"])
    expect run_command("add-step 2 remove loft --if-present")
      == printed("registered step 2: remove loft, if present\n")
    expect run_command("values depth {each("", "--before 2")}")
      == printed_lines([`1 "6"`, "1 152.4"])
    expect stored("barn") == record(0, `{"depth":"6","loft":1}`)
    expect run_command("read barn") == printed(record(2, `{"depth":152.4}`))
  })
}

// Saving this again would lay it out differently.
const remedied_steps = `{"steps": [{"field": "a", "change": "remove"},`
  + `{"field": "b", "change": {"convert": {"from": "mm", "to": "inch"}}},`
  + `{"field": "c", "change": {"convert": {"from": "mm", "to": "cm"}}, "if_present": true}],`
  + `"remedies": [[2, [{"from": -1, "to": 0}]]]}`

test "a remedy that's refused or repeated changes nothing" with scenarios {
  (remedy, reply) = each(
    ("2 -1.0 0e3", printed("step 2 now takes -1 as 0\n")),
    ("2 -10e-1 254", failed(1, "step 2 already takes -1 as 0")),
    ("0 true 0", failed(1, "there's no step 0")),
    ("4 true 0", failed(1, "there's no step 4")),
    ("1 true 0", failed(1, "step 1 isn't a conversion")),
    ("2 254 0", failed(1, "254 already fits step 2")),
    ("3 null 0", failed(1, "null already fits step 3")),
    ("2 true null", failed(1, "null doesn't fit step 2 either")),
    ("2 true 100", failed(1, "100 doesn't fit step 2 either")),
    ("3 true 1e1001", failed(1, "1e1001 doesn't fit step 3 either")),
    (`3 true '"6"'`, failed(1, `"6" doesn't fit step 3 either`)),
    ("2 none 0", failed(2, model.not_scalar)),
    ("4 true '[0]'", failed(2, model.not_scalar)),
  )
  with_store(() => {
    write_file(steps_file, remedied_steps)
    expect run_command("add-remedy {remedy}") == reply
    expect read_file(steps_file) == remedied_steps
  })
}

test "remedies outlast a repeat of their step, and are withdrawn with it" with scenarios {
  conversions: List<Str> = ["convert a inch mm", "convert b inch mm"]
  first = "1: convert a from inch to mm\n  takes null as 0\n  takes false as 1\n"
  second = "2: convert b from inch to mm\n"
  with_store(() => {
    add_steps(conversions)
    add_remedies(["1 null 0", "2 null 2", "1 false 1"])
    add_steps(conversions)
    expect run_command("steps") == printed(first + second + "  takes null as 2\n")

    expect run_command("withdraw-step 2").exit_code == 0
    add_steps(conversions)
    expect run_command("steps") == printed(first + second)
  })
}

test "a steps.json is damaged if it has a remedy that isn't a conversion's" with scenarios {
  with_store(() => {
    write_file(steps_file, remedied_steps.replace("[[2", each("[[0", "[[1", "[[4")))
    expect run_command("steps")
      == failed(4, "{steps_file} is damaged: " + `breaks a rule on "steps" and "remedies"`)
  })
}

test "a remedy can be withdrawn at any time, and what it has freed stays as it is" with scenarios {
  with_store(() => {
    add_steps(["convert a mm inch"])
    without_remedies = read_file(steps_file)
    add_remedies(["1 -1 0.0", "1 true 254", "1 false 127"])
    for id in ["barn", "mill"] { save(id, 0, `{"a":-1}`) }
    expect run_command("read mill") == printed(record(1, `{"a":0}`))

    expect run_command("withdraw-remedy 1 -10e-1") == printed("step 1 no longer takes -1 as 0.0\n")
    expect run_command("withdraw-remedy 1 -1") == failed(1, "step 1 has no remedy for -1")
    expect run_command("withdraw-remedy 2 true") == failed(1, "there's no step 2")
    expect run_command("withdraw-remedy 1 '[]'") == failed(2, model.not_scalar)
    expect run_command("steps")
      == printed("1: convert a from mm to inch\n  takes true as 254\n  takes false as 127\n")
    expect run_command("read barn").exit_code == 3

    add_remedies(["1 -1 25.4"])
    expect run_command("read barn") == printed(record(1, `{"a":1}`))
    expect run_command("read mill") == printed(record(1, `{"a":0}`))

    for value in ["false", "-1", "true"] {
      expect run_command("withdraw-remedy 1 {value}").exit_code == 0
    }

    expect read_file(steps_file) == without_remedies
  })
}

test "a remedy's control character is only hidden by steps" with scenarios {
  value = "\"a\u{85}\""
  with_store(() => {
    add_steps(["convert a inch mm"])
    expect run_command("add-remedy 1 '{value}' 0") == printed("step 1 now takes {value} as 0\n")
    expect run_command("steps")
      == printed("1: convert a from inch to mm\n  takes \"a\u{fffd}\" as 0\n")
    expect run_command("withdraw-remedy 1 '{value}'")
      == printed("step 1 no longer takes {value} as 0\n")
  })
}

test "what surveyors typed is seen, remedied and replaced, in an older store" with scenarios {
  replace_types = `replace walls[].type: "cav" with "cavity", 1 with 2, 2 with 1, `
    + `null with "unknown", if present`
  with_store(() => {
    write_file(
      steps_file,
      `{"steps": [{"field": "walls[].depth", `
        + `"change": {"convert": {"from": "inch", "to": "mm"}}, "if_present": true}]}`,
    )
    save(
      "barn",
      0,
      `{"walls":[{"type":"cav","depth":"6"},{"type":1.0,"depth":"none"},`
        + `{"type":2,"depth":2},{"type":"1"}]}`,
    )
    write_file(record_file("cut-short"), `{"version":0,"fie`)
    save("flat", 0, `{"walls":[{"type":"Cav","depth":"6"},{}]}`)
    save("lodge", 0, `{"walls":[{"type":"cav","depth":"6"},{"type":"cob","depth":"thin"}]}`)
    save("mill-lane", 1, `{"walls":[{"type":"cav","depth":101.6},{"type":null}]}`)

    expect run_command("values 'walls[].depth' --before 1")
      == printed_lines([`3 "6"`, `1 "none"`, `1 "thin"`, "1 2", "records left out: 2"])
    expect run_command(`add-remedy 1 '"6"' 6`) == printed_lines([`step 1 now takes "6" as 6`])
    expect run_command(`add-remedy 1 '"none"' null`)
      == printed_lines([`step 1 now takes "none" as null`])
    expect run_command("add-remedy 1 2 3") == failed(1, "2 already fits step 1")
    expect run_command(
      `add-step 2 replace 'walls[].type' '"cav"' '"cavity"' 1 2 2 1 null '"unknown"' --if-present`
    ) == printed("registered step 2: {replace_types}\n")

    barn = `{"walls":[{"type":"cavity","depth":152.4},{"type":2,"depth":null},`
      + `{"type":1,"depth":50.8},{"type":"1"}]}`
    expect run_command("read barn") == printed(record(2, barn))
    expect run_command("values 'walls[].type'") == printed_lines([
      `2 "cavity"`,
      `1 "1"`,
      `1 "Cav"`,
      `1 "unknown"`,
      "1 1",
      "1 2",
      "records left out: 2",
    ])
    expect run_command("steps") == printed_lines([
      "1: convert walls[].depth from inch to mm, if present",
      `  takes "6" as 6`,
      `  takes "none" as null`,
      "2: {replace_types}",
    ])
  })
}

test "a record that nest would make too deep is left, until a later step frees it" with scenarios {
  shape: Shape = each([true], [false], [true, false])
  problem = "deep is left as it was: at version 1 it would be too large to read back, "
    + "with fields nested over 100 levels deep"
  with_store(() => {
    deepest = "\{\"a\":{nested(shape, 99)}}"
    save("deep", 0, deepest)
    save("fits", 0, "\{\"a\":{nested(shape, 98)}}")
    add_steps(["nest a b c"])
    for command in ["read", "inspect"] {
      expect run_command("{command} fits")
        == printed(record(1, "\{\"b\":\{\"c\":{nested(shape, 98)}}}"))
    }

    expect run_command("read deep") == failed(3, problem)
    expect run_command("list")
      == CommandResult { exit_code: 3, stdout: "{problem}\nfits is at version 1 of 1\n" }
    expect run_command("values a") == printed("records left out: 1\n")
    expect stored("deep") == record(0, deepest)

    expect run_command("add-step 2 remove b.c").exit_code == 0
    expect run_command("read deep") == printed(record(2, `{"b":{}}`))
  })
}

test "a step is shown on one line, and keeps a name that has a control character" with scenarios {
  control = each("\n", "\r", "\t", "\u{1b}", "\u{7f}", "\u{85}", "\u{2028}")
  step = "rename 'a{control}b' 'c{control}' --if-present"
  shown = "rename a\u{fffd}b to c\u{fffd}, if present"
  with_store(() => {
    save("barn", 0, `{}`)
    expect run_command("add-step 1 {step}")
      == CommandResult { stdout: "registered step 1: {shown}\n", stderr: warning(1, "a\u{fffd}b") }
    expect run_command("add-step 1 {step}") == printed("step 1 was already registered: {shown}\n")
    expect run_command("add-step 1 remove a")
      == failed(1, "step 1 is already registered, as: {shown}")
    expect run_command("steps") == printed("1: {shown}\n")

    save("mill", 0, json.object().put("a{control}b", 1).finish())
    expect run_command("read mill")
      == printed(record(1, json.object().put("c{control}", 1).finish()))
  })
}

test "a step with a line break that's already in steps.json is shown on one line" with scenarios {
  with_store(() => {
    write_file(
      steps_file,
      `{"steps": [{"field": "a\nb", "change": "remove", "if_present": false}]}`,
    )
    expect run_command("steps") == printed("1: remove a\u{fffd}b\n")
  })
}

// A terminal or a script in Latin-1 spells é as the one byte E9, and ö as F6.
test "a step that isn't in UTF-8 is refused, and not garbled" with scenarios {
  step = each(
    concat([`default surveyor '"Ren`, [0xE9], `"'`]),
    concat(["rename depth h", [0xF6], "he"]),
    concat(["convert h", [0xF6], "he inch mm --if-present"]),
  )
  with_store(() => {
    expect run_command("add-step 1 {system.decode_file_name(step)}")
      == failed(2, "a step's names and values have to be in UTF-8")
    expect run_command("steps") == printed("")
  })
}

// What someone might type beyond ASCII. A stand-in is a real character, which the runtime also uses
// for a byte that isn't UTF-8.
type Keystroke = character(Char) | stray_byte(HighByte) | stand_in(HighByte)
type HighByte = u8 where it >= 0x80

fn Keystroke.bytes(self) -> List<u8> {
  match self {
    :character(char) => concat([if Int(char) < 0x80 { "é" } else { "{char}" }])
    :stray_byte(byte) => [byte]
    :stand_in(byte) => concat(["{Char(0x10FE00 + u32(byte))}"])
  }
}

// Each place in a step that takes free text, with a * for it.
table Blank     | step: Str               | before: Str      | after: Str {
  renamed_field | "rename x* a"           | `{"x*":1}`       | `{"a":1}`
  new_name      | "rename a x*"           | `{"a":1}`        | `{"x*":1}`
  default_field | "default x* 1"          | `{}`             | `{"x*":1}`
  default_value | `default a '{"*":"*"}'` | `{}`             | `{"a":{"*":"*"}}`
  removed_field | "remove x*"             | `{"x*":1}`       | `{}`
  old_value     | `replace a '"*"' 1`     | `{"a":"*"}`      | `{"a":1}`
  new_value     | `replace a 1 '"*"'`     | `{"a":1}`        | `{"a":"*"}`
  nested_field  | "nest x* a b"           | `{"x*":1}`       | `{"a":{"b":1}}`
  nested_names  | "nest a x* y*"          | `{"a":1}`        | `{"x*":{"y*":1}}`
  length        | "convert x*.a inch mm"  | `{"x*":{"a":1}}` | `{"x*":{"a":25.4}}`
}

test "a step means just what was typed, or is refused if that isn't UTF-8" (
  blank: Blank,
  keystrokes: List<Keystroke>,
) with scenarios {
  typed = keystrokes.flat_map(keystroke => keystroke.bytes())
  with_store(() => {
    reply = run_command("add-step 1 {blank.step.replace("*", system.decode_file_name(typed))}")
    if typed.utf8() is some(text) {
      expect reply.exit_code == 0
      save("mill", 0, blank.before.replace("*", text))
      expect run_command("read mill").exit_code == 0
      expect stored("mill") == record(1, blank.after.replace("*", text))
    } else {
      expect reply == failed(2, "a step's names and values have to be in UTF-8")
      expect run_command("steps") == printed("")
    }
  })
}

test "a file that can't be read is told from a missing record, and doesn't end a list"
    with scenarios {
  with_store(() => {
    expect run_command("save mill nowhere.json")
      == failed(2, `"nowhere.json": no such file or folder`)

    save("mill", 0, `{}`)
    write_file("{record_file("barn")}/inside", "")
    problem = "\"{record_file("barn")}\": it's a folder"
    expect run_command("read barn") == failed(4, problem)
    expect run_command("list")
      == CommandResult { exit_code: 4, stdout: "{problem}\nmill is at version 0 of 0\n" }
  })
}
