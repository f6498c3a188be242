// The commands add-remedy and withdraw-remedy, and what a remedy does for the others.
import server/scenarios { read_file, run_command, write_file }
import ../main {
  add_remedies, add_steps, failed, printed, printed_lines, record, record_file, save, steps_file,
  stored, with_store,
}
import ../model

test "a remedy frees a stuck record, for every command that upgrades one" with scenarios {
  with_store(() => {
    add_steps(["convert depth inch mm"])
    save("barn", 0, `{"depth":"6","loft":1}`)
    save("mill", 1, `{"depth":"6"}`)
    expect run_command("read barn").exit_code == 3
    expect run_command(`add-remedy 1 '"6"' 6`) == printed_lines([`step 1 now takes "6" as 6`])

    expect run_command("list")
      == printed_lines(["barn is at version 0 of 1", "mill is at version 1 of 1"])
    expect run_command("add-step 2 remove loft --if-present")
      == printed("registered step 2: remove loft, if present\n")
    expect run_command("values depth {each("", "--before 2")}")
      == printed_lines([`1 "6"`, "1 152.4"])
    expect stored("barn") == record(0, `{"depth":"6","loft":1}`)
    expect run_command("read barn") == printed(record(2, `{"depth":152.4}`))
  })
}

// Saving this again would lay it out differently.
const remedied_steps = `{"steps": [{"field": "a", "change": "remove"},`
  + `{"field": "b", "change": {"convert": {"from": "mm", "to": "inch"}}},`
  + `{"field": "c", "change": {"convert": {"from": "mm", "to": "cm"}}, "if_present": true}],`
  + `"remedies": [[2, [{"from": -1, "to": 0}]]]}`

test "a remedy that's refused or retried changes nothing" with scenarios {
  (remedy, reply) = each(
    ("2 -1.0 0e3", printed("step 2 now takes -1 as 0\n")),
    ("2 -10e-1 254", failed(1, "step 2 already takes -1 as 0")),
    ("0 true 0", failed(1, "there's no step 0")),
    ("4 true 0", failed(1, "there's no step 4")),
    ("1 true 0", failed(1, "step 1 isn't a conversion")),
    ("2 254 0", failed(1, "254 already fits step 2")),
    ("3 null 0", failed(1, "null already fits step 3")),
    ("2 true null", failed(1, "null doesn't fit step 2 either")),
    ("2 true 100", failed(1, "100 doesn't fit step 2 either")),
    ("3 true 1e1001", failed(1, "1e1001 doesn't fit step 3 either")),
    (`3 true '"6"'`, failed(1, `"6" doesn't fit step 3 either`)),
    ("2 none 0", failed(2, model.not_scalar)),
    ("4 true '[0]'", failed(2, model.not_scalar)),
  )
  with_store(() => {
    write_file(steps_file, remedied_steps)
    expect run_command("add-remedy {remedy}") == reply
    expect read_file(steps_file) == remedied_steps
  })
}

test "remedies outlast a retry of their step, and are withdrawn with it" with scenarios {
  conversions: List<Str> = ["convert a inch mm", "convert b inch mm"]
  first = "1: convert a from inch to mm\n  takes null as 0\n  takes false as 1\n"
  second = "2: convert b from inch to mm\n"
  with_store(() => {
    add_steps(conversions)
    add_remedies(["1 null 0", "2 null 2", "1 false 1"])
    add_steps(conversions)
    expect run_command("steps") == printed(first + second + "  takes null as 2\n")

    expect run_command("withdraw-step 2").exit_code == 0
    add_steps(conversions)
    expect run_command("steps") == printed(first + second)
  })
}

test "a steps.json is damaged if it has a remedy that isn't a conversion's" with scenarios {
  with_store(() => {
    write_file(steps_file, remedied_steps.replace("[[2", each("[[0", "[[1", "[[4")))
    expect run_command("steps")
      == failed(4, "{steps_file} is damaged: " + `breaks a rule on "steps" and "remedies"`)
  })
}

test "a remedy can be withdrawn at any time, and what it has freed stays as it is" with scenarios {
  with_store(() => {
    add_steps(["convert a mm inch"])
    without_remedies = read_file(steps_file)
    add_remedies(["1 -1 0.0", "1 true 254", "1 false 127"])
    for id in ["barn", "mill"] { save(id, 0, `{"a":-1}`) }
    expect run_command("read mill") == printed(record(1, `{"a":0}`))

    expect run_command("withdraw-remedy 1 -10e-1") == printed("step 1 no longer takes -1 as 0.0\n")
    expect run_command("withdraw-remedy 1 -1") == failed(1, "step 1 has no remedy for -1")
    expect run_command("withdraw-remedy 2 true") == failed(1, "there's no step 2")
    expect run_command("withdraw-remedy 1 '[]'") == failed(2, model.not_scalar)
    expect run_command("steps")
      == printed("1: convert a from mm to inch\n  takes true as 254\n  takes false as 127\n")
    expect run_command("read barn").exit_code == 3

    add_remedies(["1 -1 25.4"])
    expect run_command("read barn") == printed(record(1, `{"a":1}`))
    expect run_command("read mill") == printed(record(1, `{"a":0}`))

    for value in ["false", "-1", "true"] {
      expect run_command("withdraw-remedy 1 {value}").exit_code == 0
    }

    expect read_file(steps_file) == without_remedies
  })
}

test "what surveyors typed is seen, remedied and replaced, in an older store" with scenarios {
  replace_types = `replace walls[].type: "cav" with "cavity", 1 with 2, 2 with 1, `
    + `null with "unknown", if present`
  with_store(() => {
    write_file(
      steps_file,
      `{"steps": [{"field": "walls[].depth", `
        + `"change": {"convert": {"from": "inch", "to": "mm"}}, "if_present": true}]}`,
    )
    save(
      "barn",
      0,
      `{"walls":[{"type":"cav","depth":"6"},{"type":1.0,"depth":"none"},`
        + `{"type":2,"depth":2},{"type":"1"}]}`,
    )
    write_file(record_file("cut-short"), `{"version":0,"fie`)
    save("flat", 0, `{"walls":[{"type":"Cav","depth":"6"},{}]}`)
    save("lodge", 0, `{"walls":[{"type":"cav","depth":"6"},{"type":"cob","depth":"thin"}]}`)
    save("mill-lane", 1, `{"walls":[{"type":"cav","depth":101.6},{"type":null}]}`)

    expect run_command("values 'walls[].depth' --before 1")
      == printed_lines([`3 "6"`, `1 "none"`, `1 "thin"`, "1 2", "records left out: 2"])
    expect run_command(`add-remedy 1 '"6"' 6`) == printed_lines([`step 1 now takes "6" as 6`])
    expect run_command(`add-remedy 1 '"none"' null`)
      == printed_lines([`step 1 now takes "none" as null`])
    expect run_command("add-remedy 1 2 3") == failed(1, "2 already fits step 1")
    expect run_command(
      `add-step 2 replace 'walls[].type' '"cav"' '"cavity"' 1 2 2 1 null '"unknown"' --if-present`
    ) == printed("registered step 2: {replace_types}\n")

    barn = `{"walls":[{"type":"cavity","depth":152.4},{"type":2,"depth":null},`
      + `{"type":1,"depth":50.8},{"type":"1"}]}`
    expect run_command("read barn") == printed(record(2, barn))
    expect run_command("values 'walls[].type'") == printed_lines([
      `2 "cavity"`,
      `1 "1"`,
      `1 "Cav"`,
      `1 "unknown"`,
      "1 1",
      "1 2",
      "records left out: 2",
    ])
    expect run_command("steps") == printed_lines([
      "1: convert walls[].depth from inch to mm, if present",
      `  takes "6" as 6`,
      `  takes "none" as null`,
      "2: {replace_types}",
    ])
  })
}
