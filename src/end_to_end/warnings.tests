// The warning that a step with --if-present has nothing to work on.
import server/scenarios { CommandResult, remove_file, run_command, write_file }
import ../main {
  add_steps, failed, printed, record, record_file, save, steps_lost, stored, warning, with_store,
}

test "a misspelled field is warned of, while its step can still be withdrawn" with scenarios {
  with_store(() => {
    save("mill-lane", 0, `{"loft":{"depth":4}}`)
    save("flat", 0, `{"loft":null}`)
    write_file(record_file("cut-short"), `{"version":0,"fie`)
    expect run_command("add-step 1 convert loft.dpeth inch mm --if-present") == CommandResult {
      stdout: "registered step 1: convert loft.dpeth from inch to mm, if present\n",
      stderr: warning(1, "loft.dpeth"),
    }

    remove_file(record_file("cut-short"))
    expect run_command("withdraw-step 1") == printed("withdrew step 1\n")
    expect run_command("add-step 1 convert loft.depth inch mm --if-present")
      == printed("registered step 1: convert loft.depth from inch to mm, if present\n")
  })
}

test "one odd record doesn't hide a misspelled field, but an odd value is a field" with scenarios {
  with_store(() => {
    save("mill", 0, `{"loft":{"depth":4}}`)
    save("flat", 0, `{"loft":"none"}`)
    step = "convert loft.dpeth from inch to mm, if present"
    expect run_command("add-step 1 convert loft.dpeth inch mm --if-present")
      == CommandResult { stdout: "registered step 1: {step}\n", stderr: warning(1, "loft.dpeth") }
    reason = `loft is the text "none", not an object`
    expect run_command("read flat")
      == failed(3, "flat is left at version 0: step 1 ({step}) failed: {reason}")

    expect run_command("withdraw-step 1").exit_code == 0
    save("mill", 0, `{"loft":{"depth":"thin"}}`)
    expect run_command("add-step 1 convert loft.depth inch mm --if-present")
      == printed("registered step 1: convert loft.depth from inch to mm, if present\n")
  })
}

test "a step is judged on the records as they'd be after the earlier steps" with scenarios {
  with_store(() => {
    add_steps(["rename loft.d depth"])
    save("stuck", 0, `{"loft":{"d":4,"depth":5}}`)
    expect run_command("add-step 2 remove nowhere --if-present")
      == printed("registered step 2: remove nowhere, if present\n")

    save("mill-lane", 0, `{"loft":{"d":4}}`)
    save("yard", 2, `{}`)
    expect run_command("add-step 3 convert loft.d inch mm --if-present") == CommandResult {
      stdout: "registered step 3: convert loft.d from inch to mm, if present\n",
      stderr: warning(3, "loft.d"),
    }

    expect run_command("add-step 4 convert loft.depth inch mm --if-present")
      == printed("registered step 4: convert loft.depth from inch to mm, if present\n")
    expect stored("mill-lane") == record(0, `{"loft":{"d":4}}`)
  })
}

test "there's no warning of a retry, a lost step, or one that's refused" with scenarios {
  with_store(() => {
    save("mill", 0, `{"a":1}`)
    expect run_command("add-step 1 remove b --if-present --lost")
      == printed("registered step 1: remove b, if present\n")
    expect run_command("add-step 1 remove b --if-present")
      == printed("step 1 was already registered: remove b, if present\n")

    // The first record settles the warning either way, but the later ones still have to be seen.
    write_file(record_file("yard"), record(2, `{}`))
    expect run_command("add-step 2 remove {each("a", "b")} --if-present")
      == steps_lost("yard", 2, 2)
  })
}
