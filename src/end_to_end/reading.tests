// The commands read and list.
import server/scenarios { CommandResult, run_command, write_file }
import ../main {
  add_steps, failed, lacks_fields, printed, record, record_file, records_folder, save, steps_file,
  stored, with_store,
}

test "reading takes a record through just its missing steps, and leaves the others" with scenarios {
  with_store(() => {
    add_steps(["rename a b", "rename b c", "rename c a"])
    save("first", 0, `{"a":1}`)
    save("later", 2, `{"b":0,"c":2}`)
    save("unread", 0, `{"a":3}`)
    expect run_command("inspect first") == printed(record(0, `{"a":1}`))

    for _ in 0..2 {
      expect run_command("read first") == printed(record(3, `{"a":1}`))
      expect run_command("read later") == printed(record(3, `{"b":0,"a":2}`))
    }

    expect stored("first") == record(3, `{"a":1}`)
    expect stored("unread") == record(0, `{"a":3}`)
    expect run_command("read nobody") == failed(1, "there's no record nobody")
  })
}

test "a record that doesn't fit a step is untouched, until someone mends it" with scenarios {
  with_store(() => {
    add_steps(["rename a b", "rename walls[].x y"])
    by_hand = `{ "version": 0, "fields": { "a": 1, "walls": [{ "x": 1 }, { "z": 2 }] } }`
    write_file(record_file("mill"), by_hand)
    expect run_command("read mill") == failed(
      3,
      "mill is left at version 0: step 2 (rename walls[].x to y) failed: walls[1].x is missing",
    )
    expect stored("mill") == by_hand

    save("mill", 0, `{"a":1,"walls":[{"x":1}]}`)
    expect run_command("read mill") == printed(record(2, `{"walls":[{"y":1}],"b":1}`))
  })
}

test "a record from beyond the last step isn't passed off as the latest" with scenarios {
  with_store(() => {
    write_file(record_file("mill"), record(1, `{}`))
    expect run_command("read mill")
      == failed(1, "mill is at version 1, but the store's latest version is 0")
    expect stored("mill") == record(1, `{}`)
  })
}

test "list says where each record stands, and upgrades none" with scenarios {
  with_store(() => {
    expect run_command("list") == printed("")
    add_steps(["rename a b"])
    save("mill-2", 1, `{"b":1}`)
    save("mill", 0, `{"a":1}`)
    write_file("{records_folder}/.half-written.json", `{`)
    readable = "mill is at version 0 of 1\nmill-2 is at version 1 of 1\n"
    expect run_command("list") == printed(readable)
    expect stored("mill") == record(0, `{"a":1}`)

    save("yard", 0, `{}`)
    stuck = "yard is left at version 0: step 1 (rename a to b) failed: a is missing\n"
    expect run_command("list") == CommandResult { exit_code: 3, stdout: readable + stuck }

    write_file(record_file("barn"), `{"version":0}`)
    damaged = "{lacks_fields("barn")}\n"
    expect run_command("list") == CommandResult { exit_code: 4, stdout: damaged + readable + stuck }
  })
}

test "a file that can't be read is told from a missing record, and doesn't end a list"
    with scenarios {
  with_store(() => {
    expect run_command("save mill nowhere.json")
      == failed(2, `"nowhere.json": no such file or folder`)

    save("mill", 0, `{}`)
    write_file("{record_file("barn")}/inside", "")
    problem = "\"{record_file("barn")}\": it's a folder"
    expect run_command("read barn") == failed(4, problem)
    expect run_command("list")
      == CommandResult { exit_code: 4, stdout: "{problem}\nmill is at version 0 of 0\n" }
  })
}

test "list gives each record's own reason, and values leaves out just those" with scenarios {
  with_store(() => {
    write_file(
      steps_file,
      `{"steps": [{"field": "loft.layers", "change": {"default": [1, 2, 3, 4, 5]}, `
        + `"if_present": false}]}`,
    )
    write_file(record_file("ahead"), record(2, `{"built":1900}`))
    write_file(record_file("barn"), `{"version":0}`)
    save("flat", 0, `{"built":1972}`)
    save("mill", 0, `{"built":1930,"loft":{}}`)
    write_file("{records_folder}/yard (1).json", record(0, `{"built":1930,"loft":{}}`))

    lines = "ahead is at version 2, but the store's latest version is 1\n"
      + "{lacks_fields("barn")}\n"
      + "flat is left at version 0: step 1 (default loft.layers to [1,2,3,4,5]) failed: "
      + "loft is missing\n"
      + "mill is at version 0 of 1\n"
    expect run_command("list") == CommandResult { exit_code: 4, stdout: lines }
    expect run_command("values built") == printed("1 1930\nrecords left out: 3\n")
  })
}
