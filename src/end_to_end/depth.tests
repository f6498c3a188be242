// The limit on how deeply a record's fields may nest.
import server/scenarios { CommandResult, run_command, write_file }
import ../main {
  Shape, add_steps, failed, nested, printed, record, record_file, save, stored, with_store,
}

const too_deep = "the fields are nested over 100 levels deep"

test "a record that's nested too deeply is refused, and says so" with scenarios {
  with_store(() => {
    expect run_command("save deep", input: record(0, nested([true], 101)))
      == failed(2, "that isn't a record: {too_deep}")
    expect stored("deep") is none
  })
}

test "wherever JSON is read, too many levels are given as the reason" (shape: Shape)
    with scenarios {
  set_time_limit(120s)
  levels = each(100, 101, 102, 10_002)
  value = nested(shape, levels - 1)
  text = record(0, "\{\"a\":{value}}")
  with_store(() => {
    saved = run_command("save deep", input: text)
    write_file(record_file("deep"), text)
    inspected = run_command("inspect deep")
    added = run_command("add-step 1 default a '{value}'")
    if levels <= 100 {
      expect saved.exit_code == 0 and inspected == printed(text) and added.exit_code == 0
    } else {
      expect saved == failed(2, "that isn't a record: {too_deep}")
      expect inspected == failed(4, "{record_file("deep")} is damaged: {too_deep}")
      expect added == failed(2, "the value would be nested too deeply")
    }
  })
}

test "a default can't make a record too deep to read back" with scenarios {
  lists = nested([false], 99, around: "")
  with_store(() => {
    save("mill", 0, `{}`)
    expect run_command("add-step 1 default x [{lists}]")
      == failed(2, "the value would be nested too deeply")
    add_steps(["default x {lists}"])

    deepest = printed(record(1, "\{\"x\":{lists}}"))
    expect run_command("read mill") == deepest
    expect run_command("inspect mill") == deepest
  })
}

test "a record that nest would make too deep is left, until a later step frees it" with scenarios {
  shape: Shape = each([true], [false], [true, false])
  problem = "deep is left as it was: at version 1 it would be too large to read back, "
    + "with fields nested over 100 levels deep"
  with_store(() => {
    deepest = "\{\"a\":{nested(shape, 99)}}"
    save("deep", 0, deepest)
    save("fits", 0, "\{\"a\":{nested(shape, 98)}}")
    add_steps(["nest a b c"])
    for command in ["read", "inspect"] {
      expect run_command("{command} fits")
        == printed(record(1, "\{\"b\":\{\"c\":{nested(shape, 98)}}}"))
    }

    expect run_command("read deep") == failed(3, problem)
    expect run_command("list")
      == CommandResult { exit_code: 3, stdout: "{problem}\nfits is at version 1 of 1\n" }
    expect run_command("values a") == printed("records left out: 1\n")
    expect stored("deep") == record(0, deepest)

    expect run_command("add-step 2 remove b.c").exit_code == 0
    expect run_command("read deep") == printed(record(2, `{"b":{}}`))
  })
}

test "a record's depth counts at the latest version, and not just before a step" with scenarios {
  with_store(() => {
    for (id, levels) in [("deep", 99), ("fits", 98)] {
      save(id, 0, "\{\"built\":1930,\"a\":{nested([false], levels, around: "")}}")
    }

    add_steps(["nest a b c", "default cavity false"])
    lines = "deep is left as it was: at version 2 it would be too large to read back, "
      + "with fields nested over 100 levels deep\n"
      + "fits is at version 0 of 2\n"
    expect run_command("list") == CommandResult { exit_code: 3, stdout: lines }
    expect run_command("values built --before 2") == printed("2 1930\n")
  })
}
