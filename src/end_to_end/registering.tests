// Adding a step of any kind, and withdrawing it.
import server/scenarios { CommandResult, run_command, write_file }
import ../main { add_steps, failed, lacks_fields, printed, record, record_file, save, with_store }

test "steps are registered in order, and once each" with scenarios {
  with_store(() => {
    expect run_command("add-step 2 rename a b") == failed(1, "the next step is 1, not 2")
    expect run_command("add-step 1 rename a b") == printed("registered step 1: rename a to b\n")
    expect run_command("add-step 1 rename a b")
      == printed("step 1 was already registered: rename a to b\n")
    expect run_command("add-step 1 rename a c")
      == failed(1, "step 1 is already registered, as: rename a to b")
    expect run_command("add-step 2 rename 'walls[].a' b --if-present").exit_code == 0
    expect run_command("init") == CommandResult {}
    expect run_command("steps")
      == printed("1: rename a to b\n2: rename walls[].a to b, if present\n")
  })
}

test "a step that could never be applied isn't registered" with scenarios {
  with_store(() => {
    expect run_command("add-step 1 rename loft.a a") == failed(2, "the field already has that name")
    expect run_command("add-step 1 rename 'walls[]' a")
      == failed(2, "the field has to end in a name, not in []")
    expect run_command("add-step 1 rename a..b c")
      == failed(2, "'a..b' must be a field, such as depth, loft.depth or walls[].depth")
    expect run_command("add-step 0 rename a b").exit_code == 2
    expect run_command("steps") == printed("")
  })
}

test "a mistaken step can be withdrawn, until a record has been through it" with scenarios {
  with_store(() => {
    add_steps(["default wall 0", "rename dpeth depth_mm"])
    save("mill", 0, `{"depth":4}`)
    expect run_command("read mill").exit_code == 3
    expect run_command("withdraw-step 1")
      == failed(1, "only the last step, which is 2, can be withdrawn")
    expect run_command("withdraw-step 2") == printed("withdrew step 2\n")
    expect run_command("withdraw-step 2") == failed(1, "there's no step 2")

    expect run_command("add-step 2 rename depth depth_mm").exit_code == 0
    expect run_command("read mill") == printed(record(2, `{"wall":0,"depth_mm":4}`))
    expect run_command("withdraw-step 2")
      == failed(1, "step 2 has to stay, since a record has been through it")

    write_file(record_file("mill"), `{"version":2}`)
    expect run_command("withdraw-step 2") == failed(4, lacks_fields("mill"))
    expect run_command("steps") == printed("1: default wall to 0\n2: rename depth to depth_mm\n")
  })
}
