// These tests run the real main on a simulated machine.
import server/scenarios { CommandResult, read_file, remove_file, run_command, write_file }

// Runs a test's commands on a machine that has an empty store.
fn with_store(scene: fn()) {
  scenarios.run(main, autostart: false, () => {
    expect run_command("init") == CommandResult {}
    scene()
  })
}

fn record(version: Int, fields: Str) -> Text { "\{\"version\":{version},\"fields\":{fields}}\n" }

fn save(id: Str, version: Int, fields: Str) {
  expect run_command("save {id}", input: record(version, fields))
    == printed("saved {id} at version {version}\n")
}

fn add_steps(steps: [Str]) {
  for index, step in steps {
    expect run_command("add-step {index + 1} {step}").exit_code == 0
  }
}

fn stored(id: Str) -> Text? { read_file("survey-store/records/{id}.json") }

fn printed(stdout: Str) -> CommandResult { CommandResult { stdout } }

fn failed(exit_code: Int, message: Str) -> CommandResult {
  CommandResult { exit_code, stderr: "surveys: {message}\n" }
}

test "a record is saved from standard input or a file, and replaced by its id" with scenarios {
  with_store(() => {
    save("mill", 0, `{"depth":4}`)
    expect run_command("inspect mill") == printed(record(0, `{"depth":4}`))

    write_file("new.json", `{ "fields": { "depth": 6 }, "version": 0 }`)
    expect run_command("save mill new.json") == printed("saved mill at version 0\n")
    expect run_command("init") == CommandResult {}
    expect run_command("inspect mill") == printed(record(0, `{"depth":6}`))
  })
}

test "a save that's refused leaves the old record" with scenarios {
  with_store(() => {
    save("mill", 0, `{"depth":4}`)
    expect run_command("save mill", input: `{"fields":{}}`)
      == failed(2, `that isn't a record: "version": is needed`)
    expect run_command("save mill", input: record(1, `{}`))
      == failed(1, "mill is at version 1, but the store's latest version is 0")
    expect run_command("save ../mill", input: record(0, `{}`)).exit_code == 2
    expect stored("mill") == record(0, `{"depth":4}`)
  })
}

test "stores are apart, and only init makes one" with scenarios {
  with_store(() => {
    save("mill", 0, `{}`)
    expect run_command("--store other save mill", input: record(0, `{}`))
      == failed(1, "there's no store at other (init makes one)")
    expect run_command("--store other init") == CommandResult {}
    expect run_command("--store other inspect mill") == failed(1, "there's no record mill")
  })
}

test "a damaged record is reported" with scenarios {
  with_store(() => {
    write_file("survey-store/records/mill.json", `{"version":0}`)
    expect run_command("inspect mill")
      == failed(4, `survey-store/records/mill.json is damaged: "fields": is needed`)
  })
}

test "steps are registered in order, and once each" with scenarios {
  with_store(() => {
    expect run_command("add-step 2 rename a b") == failed(1, "the next step is 1, not 2")
    expect run_command("add-step 1 rename a b") == printed("registered step 1: rename a to b\n")
    expect run_command("add-step 1 rename a b")
      == printed("step 1 was already registered: rename a to b\n")
    expect run_command("add-step 1 rename a c")
      == failed(1, "step 1 is already registered, as: rename a to b")
    expect run_command("add-step 2 rename 'walls[].a' b --if-present").exit_code == 0
    expect run_command("init") == CommandResult {}
    expect run_command("steps")
      == printed("1: rename a to b\n2: rename walls[].a to b, if present\n")
  })
}

test "a step that could never be applied isn't registered" with scenarios {
  with_store(() => {
    expect run_command("add-step 1 rename loft.a a") == failed(2, "the field already has that name")
    expect run_command("add-step 1 rename 'walls[]' a")
      == failed(2, "the field has to end in a name, not in []")
    expect run_command("add-step 1 rename a..b c").exit_code == 2
    expect run_command("add-step 0 rename a b").exit_code == 2
    expect run_command("steps") == printed("")
  })
}

test "a record may be saved at any version that the store has" with scenarios {
  with_store(() => {
    add_steps(["rename a b"])
    save("old", 0, `{"a":1}`)
    save("new", 1, `{"b":1}`)
    expect run_command("save next", input: record(2, `{}`))
      == failed(1, "next is at version 2, but the store's latest version is 1")
  })
}

test "damaged or lost steps are never replaced by none" with scenarios {
  with_store(() => {
    save("mill", 0, `{}`)
    write_file("survey-store/steps.json", `{}`)
    expect run_command("add-step 1 rename a b")
      == failed(4, `survey-store/steps.json is damaged: "steps": is needed`)

    remove_file("survey-store/steps.json")
    expect run_command("init")
      == failed(4, "survey-store is damaged: it has records, but no steps.json")
  })
}
