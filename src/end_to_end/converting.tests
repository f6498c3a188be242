// The convert step, and what keeps it from being applied twice.
import server/scenarios { read_file, run_command, write_file }
import ../main {
  add_steps, failed, printed, reconversion, record, record_file, save, steps_file, steps_lost,
  with_store,
}

test "a conversion rounds only where its step says so" with scenarios {
  with_store(() => {
    add_steps(["convert a mm inch --round 1", "convert b mm inch"])
    save("fits", 0, `{"a":100,"b":127}`)
    save("mill", 0, `{"a":100,"b":100}`)
    expect run_command("read fits") == printed(record(2, `{"a":3.9,"b":5}`))
    expect run_command("read mill") == failed(
      3,
      "mill is left at version 0: step 2 (convert b from mm to inch) failed: "
        + "b is 100, which can't be converted without rounding",
    )
    expect run_command("steps")
      == printed("1: convert a from mm to inch, rounded to 1 place\n2: convert b from mm to inch\n")
    expect run_command("add-step 3 convert a mm mm") == failed(2, "the two units are the same")
  })
}

test "a depth is converted once, however often it's read and saved again" with scenarios {
  with_store(() => {
    save("mill", 0, `{"depth":4}`)
    add_steps(["convert depth inch mm"])
    taken_away = run_command("read mill").stdout
    expect taken_away == record(1, `{"depth":101.6}`)

    // The copy names its own version, so it's still right after the schema has moved on.
    expect run_command("add-step 2 convert depth mm cm").exit_code == 0
    expect run_command("read mill") == printed(record(2, `{"depth":10.16}`))
    expect run_command("save mill", input: taken_away).exit_code == 0
    expect run_command("read mill") == printed(record(2, `{"depth":10.16}`))
  })
}

test "a depth isn't converted again under the next step number" with scenarios {
  with_store(() => {
    save("mill", 0, `{"depth":4}`)
    add_steps(["convert depth inch mm"])
    expect run_command("add-step 2 convert depth inch mm") == reconversion(1, "depth", "inch")
    expect run_command("read mill") == printed(record(1, `{"depth":101.6}`))
  })
}

test "a reconversion is refused whatever its TO, its options and the steps in between"
    with scenarios {
  step = each(
    "depth inch cm --if-present",
    "depth inch foot --round 2",
    "depth inch mm --lost",
    `'d\epth' inch mm`,
  )
  with_store(() => {
    save("mill", 0, `{"depth":4,"width":10}`)
    add_steps(["convert depth inch mm", "convert width foot m", "remove depth", "default depth 4"])
    steps_before = read_file(steps_file)
    expect run_command("add-step 5 convert {step}") == reconversion(1, "depth", "inch")
    expect read_file(steps_file) == steps_before
  })
}

test "only a field's latest conversion counts, and only under that name" with scenarios {
  with_store(() => {
    add_steps([
      "convert depth inch mm",
      "convert depth mm inch",
      "convert depth inch mm",
      "rename depth d",
      "convert d inch mm",
      "nest d loft d",
      "convert loft.d inch mm",
    ])
    expect run_command("add-step 8 convert depth inch mm") == reconversion(3, "depth", "inch")
  })
}

test "--again allows a reconversion, and isn't part of the step" with scenarios {
  with_store(() => {
    save("mill", 0, `{"depth":4}`)
    add_steps(["default a 0 --again", "convert depth inch mm --again", "convert depth mm cm"])
    expect run_command("add-step 4 convert depth mm cm --again")
      == printed("registered step 4: convert depth from mm to cm\n")
    number = each(3, 4)
    expect run_command("add-step {number} convert depth mm cm {each("", "--again")}")
      == printed("step {number} was already registered: convert depth from mm to cm\n")
    expect run_command("add-step 5 remove a") == printed("registered step 5: remove a\n")
    expect run_command("read mill") == printed(record(5, `{"depth":1.016}`))
  })
}

test "--again lifts no other refusal" with scenarios {
  option = each("", "--again")
  with_store(() => {
    add_steps(["convert a inch mm"])
    write_file(record_file("mill"), record(2, `{}`))
    expect run_command("add-step 1 convert a inch cm {option}")
      == failed(1, "step 1 is already registered, as: convert a from inch to mm")
    expect run_command("add-step 3 convert a inch mm {option}")
      == failed(1, "the next step is 2, not 3")
    expect run_command("add-step 2 convert a inch inch {option}")
      == failed(2, "the two units are the same")
    expect run_command("add-step 2 convert a inch mm") == reconversion(1, "a", "inch")
    expect run_command("add-step 2 convert a inch cm --again") == steps_lost("mill", 2, 2)
    expect run_command("add-step 2 convert a inch mm --again") == steps_lost("mill", 2, 2)
    expect run_command("add-step 2 convert a inch mm --again --lost").exit_code == 0
  })
}

test "a half is rounded away from zero, and so is one that a remedy gives" with scenarios {
  with_store(() => {
    write_file(
      steps_file,
      `{"steps": [{"field": "depths[]", `
        + `"change": {"convert": {"from": "mm", "to": "cm", "round": 0}}, "if_present": true}], `
        + `"remedies": [[1, [{"from": "a\u007f", "to": 15.0}]]]}`,
    )
    save("mill", 0, `{"depths":[25,-25,-4,null,"a\u007f"]}`)
    expect run_command("read mill") == printed(record(1, `{"depths":[3,-3,0,null,2]}`))
  })
}
