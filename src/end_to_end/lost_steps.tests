// A steps.json that is older than the records, or is gone, and the way back by --lost.
import io
import server/scenarios {
  CommandResult, main_host, read_file, remove_file, run_command, write_file,
}
import ../drawing { Draft, Sketch }
import ../main {
  add_steps, failed, printed, record, record_file, records_folder, save, steps_file, steps_lost,
  steps_missing, stored, with_machine, with_store,
}
import ../model { Key }
import ./stores { with_steps_deleted }

const no_steps = `{"steps": []}`

test "a depth isn't converted again after its step is lost" with scenarios {
  with_store(() => {
    save("mill", 0, `{"depth":4}`)
    add_steps(["convert depth inch mm"])
    converted = record(1, `{"depth":101.6}`)
    expect run_command("read mill") == printed(converted)

    write_file(steps_file, no_steps)
    expect run_command(`add-step 1 default surveyor '"unknown"'`) == steps_lost("mill", 1, 1)
    expect run_command("add-step 2 convert depth inch mm") == failed(1, "the next step is 1, not 2")
    expect read_file(steps_file) == no_steps
    expect stored("mill") == converted
  })
}

test "lost steps are put back one at a time, with --lost" with scenarios {
  with_store(() => {
    save("barn", 0, `{"depth":6}`)
    write_file(record_file("cut-short"), `{"version":0,"fie`)
    write_file(record_file("mill-lane"), record(2, `{"depth_mm":101.6}`))
    expect run_command(`add-step 1 default surveyor '"unknown"'`) == steps_lost("mill-lane", 2, 1)
    expect run_command("add-step 1 convert depth inch mm --lost")
      == printed("registered step 1: convert depth from inch to mm\n")
    expect run_command("add-step 2 rename depth depth_mm") == steps_lost("mill-lane", 2, 2)
    expect run_command("read barn") == printed(record(1, `{"depth":152.4}`))

    expect run_command("add-step --lost 2 rename depth depth_mm").exit_code == 0
    expect run_command("read mill-lane") == printed(record(2, `{"depth_mm":101.6}`))
    expect run_command("add-step 3 remove depth_mm").exit_code == 0
  })
}

test "--lost lifts no other refusal, and isn't part of the step" with scenarios {
  option = each("", "--lost")
  with_store(() => {
    write_file(record_file("mill"), record(3, `{}`))
    add_steps(["remove a --lost"])
    expect run_command("add-step 1 remove a {option}")
      == printed("step 1 was already registered: remove a\n")
    expect run_command("add-step 1 remove b {option}")
      == failed(1, "step 1 is already registered, as: remove a")
    expect run_command("add-step 3 remove b {option}") == failed(1, "the next step is 2, not 3")
    expect run_command("add-step 2 rename b b {option}")
      == failed(2, "the field already has that name")
    expect run_command("steps") == printed("1: remove a\n")
  })
}

// As a file, mill-2.json comes before mill.json.
test "lost steps are blamed on the first record in list's order, and no bad file" with scenarios {
  with_store(() => {
    write_file(record_file("barn"), `{"version":5}`)
    write_file("{record_file("byre")}/inside", "")
    write_file("{records_folder}/.hidden.json", record(5, `{}`))
    add_steps(["remove a"])

    write_file(record_file("mill-2"), record(3, `{}`))
    write_file(record_file("mill"), record(2, `{}`))
    expect run_command("add-step 2 remove b") == steps_lost("mill", 2, 2)
  })
}

test "damaged or lost steps are never replaced by none" with scenarios {
  with_store(() => {
    save("mill", 0, `{}`)
    write_file(steps_file, `{}`)
    expect run_command("add-step 1 rename a b {each("", "--lost")}")
      == failed(4, "{steps_file} is damaged: " + `"steps": is needed`)

    remove_file(steps_file)
    expect run_command("init") == steps_missing()
  })
}

test "the steps can be typed again with --lost, after steps.json is deleted" with scenarios {
  with_steps_deleted(() => {
    expect run_command("add-step 1 convert depth inch mm") == steps_missing()
    expect run_command("add-step 1 convert depth inch mm --lost")
      == printed("registered step 1: convert depth from inch to mm\n")
    expect run_command("read barn") == printed(record(1, `{"depth":152.4}`))
    expect run_command("read mill") == printed(record(1, `{"depth":101.6}`))
  })
}

// One of each command but init, and with no --lost.
const commands_needing_a_store: List<Text> = [
  "save mill",
  "read barn",
  "inspect mill",
  "list",
  "values depth",
  "add-step 1 convert depth inch mm --if-present --again",
  "withdraw-step 1",
  "add-remedy 1 true 0",
  "withdraw-remedy 1 true",
  "steps",
]

test "with records but no steps.json, every command says so, and changes nothing" with scenarios {
  command = each(commands_needing_a_store + ["init"])
  with_steps_deleted(() => {
    expect run_command(command, input: record(0, `{}`)) == steps_missing()
    expect read_file(steps_file) is none
    expect stored("barn") == record(0, `{"depth":6}`)
    expect stored("mill") == record(1, `{"depth":101.6}`)
  })
}

test "with records but no steps.json, any step with --lost answers as if there were no steps" (
  draft: Draft,
  fields: Map<Key, Sketch>,
  is_first: Bool,
) with scenarios {
  step = draft.aimed_at(Sketch.object(fields).value())
  command = "add-step {if is_first { 1 } else { 2 }} {step.arguments()} --lost"
  with_steps_deleted(() => {
    reply = run_command(command)
    written = read_file(steps_file)
    write_file(steps_file, no_steps)
    expect reply == run_command(command)
    expect written == if reply.exit_code == 0 { read_file(steps_file) } else { none }
  })
}

test "whatever in records/ makes init refuse, --lost gets past it" with scenarios {
  name = each("mill (1).json", ".hidden", "mill.json", "folder/inside")
  with_machine(() => {
    write_file("{records_folder}/{name}", "")
    for command in ["init", "list"] { expect run_command(command) == steps_missing() }
    add_steps(["remove a --lost"])
  })
}

test "with no records and no steps.json, there's no store until init makes one" with scenarios {
  folder: Path = each("elsewhere", "survey-store", records_folder)
  with_machine(() => {
    main_host().run_function(() => io.make_folders(folder))
    for command in commands_needing_a_store + ["add-step 1 remove a --lost"] {
      expect run_command(command, input: record(0, `{}`))
        == failed(1, "there's no store at survey-store (init makes one)")
    }

    expect run_command("init") == CommandResult {}
  })
}
