// Control characters, and bytes that aren't UTF-8, in what's typed and shown.
import json
import system
import server/scenarios { CommandResult, run_command, write_file }
import ../main { add_steps, failed, printed, record, save, steps_file, stored, warning, with_store }

test "a step is shown on one line, and keeps a name that has a control character" with scenarios {
  control = each("\n", "\r", "\t", "\u{1b}", "\u{7f}", "\u{85}", "\u{2028}")
  step = "rename 'a{control}b' 'c{control}' --if-present"
  shown = "rename a\u{fffd}b to c\u{fffd}, if present"
  with_store(() => {
    save("barn", 0, `{}`)
    expect run_command("add-step 1 {step}")
      == CommandResult { stdout: "registered step 1: {shown}\n", stderr: warning(1, "a\u{fffd}b") }
    expect run_command("add-step 1 {step}") == printed("step 1 was already registered: {shown}\n")
    expect run_command("add-step 1 remove a")
      == failed(1, "step 1 is already registered, as: {shown}")
    expect run_command("steps") == printed("1: {shown}\n")

    save("mill", 0, json.object().put("a{control}b", 1).finish())
    expect run_command("read mill")
      == printed(record(1, json.object().put("c{control}", 1).finish()))
  })
}

test "a step with a line break that's already in steps.json is shown on one line" with scenarios {
  with_store(() => {
    write_file(
      steps_file,
      `{"steps": [{"field": "a\nb", "change": "remove", "if_present": false}]}`,
    )
    expect run_command("steps") == printed("1: remove a\u{fffd}b\n")
  })
}

test "a remedy's control character is only hidden by steps" with scenarios {
  value = "\"a\u{85}\""
  with_store(() => {
    add_steps(["convert a inch mm"])
    expect run_command("add-remedy 1 '{value}' 0") == printed("step 1 now takes {value} as 0\n")
    expect run_command("steps")
      == printed("1: convert a from inch to mm\n  takes \"a\u{fffd}\" as 0\n")
    expect run_command("withdraw-remedy 1 '{value}'")
      == printed("step 1 no longer takes {value} as 0\n")
  })
}

test "a refusal and list mask a control character, and other errors spell it out" with scenarios {
  problem = "mill is left at version 0: step 1 (convert a from inch to mm) failed: "
    + `a is the text "b*", not a number`
  with_store(() => {
    add_steps(["convert a inch mm"])
    save("mill", 0, `{"a":"b\u007f"}`)
    expect run_command(`withdraw-remedy 1 '"b\u007f"'`)
      == failed(1, "step 1 has no remedy for \"b\u{fffd}\"")
    expect run_command("list")
      == CommandResult { exit_code: 3, stdout: problem.replace("*", "\u{fffd}") + "\n" }
    expect run_command("read mill") == failed(3, problem.replace("*", `\x7f`))
    expect run_command("values '.b\u{7f}'")
      == failed(2, `'.b\x7f' must be a field, such as depth, loft.depth or walls[].depth`)
  })
}

// A terminal or a script in Latin-1 spells é as the one byte E9, and ö as F6.
test "a step that isn't in UTF-8 is refused, and not garbled" with scenarios {
  step = each(
    concat([`default surveyor '"Ren`, [0xE9], `"'`]),
    concat(["rename depth h", [0xF6], "he"]),
    concat(["convert h", [0xF6], "he inch mm --if-present"]),
  )
  with_store(() => {
    expect run_command("add-step 1 {system.decode_file_name(step)}")
      == failed(2, "a step's names and values have to be in UTF-8")
    expect run_command("steps") == printed("")
  })
}

// What someone might type beyond ASCII. A stand-in is a real character, which the runtime also uses
// for a byte that isn't UTF-8.
type Keystroke = character(Char) | stray_byte(HighByte) | stand_in(HighByte)
type HighByte = u8 where it >= 0x80

fn Keystroke.bytes(self) -> List<u8> {
  match self {
    :character(char) => concat([if Int(char) < 0x80 { "é" } else { "{char}" }])
    :stray_byte(byte) => [byte]
    :stand_in(byte) => concat(["{Char(0x10FE00 + u32(byte))}"])
  }
}

// Each place in a step that takes free text, with a * for it.
table Blank     | step: Str               | before: Str      | after: Str {
  renamed_field | "rename x* a"           | `{"x*":1}`       | `{"a":1}`
  new_name      | "rename a x*"           | `{"a":1}`        | `{"x*":1}`
  default_field | "default x* 1"          | `{}`             | `{"x*":1}`
  default_value | `default a '{"*":"*"}'` | `{}`             | `{"a":{"*":"*"}}`
  removed_field | "remove x*"             | `{"x*":1}`       | `{}`
  old_value     | `replace a '"*"' 1`     | `{"a":"*"}`      | `{"a":1}`
  new_value     | `replace a 1 '"*"'`     | `{"a":1}`        | `{"a":"*"}`
  nested_field  | "nest x* a b"           | `{"x*":1}`       | `{"a":{"b":1}}`
  nested_names  | "nest a x* y*"          | `{"a":1}`        | `{"x*":{"y*":1}}`
  length        | "convert x*.a inch mm"  | `{"x*":{"a":1}}` | `{"x*":{"a":25.4}}`
}

test "a step means just what was typed, or is refused if that isn't UTF-8" (
  blank: Blank,
  keystrokes: List<Keystroke>,
) with scenarios {
  typed = keystrokes.flat_map(keystroke => keystroke.bytes())
  with_store(() => {
    reply = run_command("add-step 1 {blank.step.replace("*", system.decode_file_name(typed))}")
    if typed.utf8() is some(text) {
      expect reply.exit_code == 0
      save("mill", 0, blank.before.replace("*", text))
      expect run_command("read mill").exit_code == 0
      expect stored("mill") == record(1, blank.after.replace("*", text))
    } else {
      expect reply == failed(2, "a step's names and values have to be in UTF-8")
      expect run_command("steps") == printed("")
    }
  })
}
