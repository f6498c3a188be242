// The commands init, save and inspect.
import server/scenarios { CommandResult, run_command, write_file }
import ../main {
  add_steps, failed, lacks_fields, printed, record, record_file, save, stored, with_store,
}

test "stores are apart, and only init makes one" with scenarios {
  with_store(() => {
    save("mill", 0, `{}`)
    expect run_command("--store other save mill", input: record(0, `{}`))
      == failed(1, "there's no store at other (init makes one)")
    expect run_command("--store other init") == CommandResult {}
    expect run_command("--store other inspect mill") == failed(1, "there's no record mill")
  })
}

test "a record is saved from standard input or a file, and replaced by its id" with scenarios {
  with_store(() => {
    save("mill", 0, `{"depth":4}`)
    expect run_command("inspect mill") == printed(record(0, `{"depth":4}`))

    write_file("new.json", `{ "fields": { "depth": 6 }, "version": 0 }`)
    expect run_command("save mill new.json") == printed("saved mill at version 0\n")
    expect run_command("init") == CommandResult {}
    expect run_command("inspect mill") == printed(record(0, `{"depth":6}`))
  })
}

test "a save that's refused leaves the old record" with scenarios {
  with_store(() => {
    save("mill", 0, `{"depth":4}`)
    expect run_command("save mill", input: `{"fields":{}}`)
      == failed(2, `that isn't a record: "version": is needed`)
    expect run_command("save mill", input: record(1, `{}`))
      == failed(1, "mill is at version 1, but the store's latest version is 0")
    expect run_command("save ../mill", input: record(0, `{}`)).exit_code == 2
    expect stored("mill") == record(0, `{"depth":4}`)
  })
}

test "a record may be saved at any version that the store has" with scenarios {
  with_store(() => {
    add_steps(["rename a b"])
    save("old", 0, `{"a":1}`)
    save("new", 1, `{"b":1}`)
    expect run_command("save next", input: record(2, `{}`))
      == failed(1, "next is at version 2, but the store's latest version is 1")
  })
}

test "a damaged record is reported" with scenarios {
  with_store(() => {
    write_file(record_file("mill"), `{"version":0}`)
    expect run_command("inspect mill") == failed(4, lacks_fields("mill"))
  })
}
