// The command values.
import json
import server/scenarios { run_command, write_file }
import ../main {
  add_steps, failed, printed, printed_lines, record, record_file, save, stored, with_store,
}

test "values counts places, with the commonest first and ties by their bytes" with scenarios {
  with_store(() => {
    expect run_command("values a") == printed("")
    save("barn", 0, `{"walls":[{"a":4.0},{"a":10},{"a":null},{},null,7,{"a":4},{"a":null}]}`)
    save("flat", 0, `{"walls":{"a":1}}`)
    save("mill", 0, `{"walls":[{"a":"4"},{"a":{"b": [1]}},{"a":[4,4]}]}`)
    save("yard", 0, `{}`)
    expect run_command("values 'walls[].a'")
      == printed_lines(["2 null", `1 "4"`, "1 10", "1 4", "1 4.0", "1 [4,4]", `1 {"b":[1]}`])
    expect run_command("values 'walls[].a[]'") == printed("2 4\n")
    expect run_command("values walls.0") == printed("")
    expect run_command("values a..b")
      == failed(2, "'a..b' must be a field, such as depth, loft.depth or walls[].depth")
  })
}

test "values leaves out the records that it can't take to that step, and saves none"
    with scenarios {
  with_store(() => {
    add_steps(["rename d depth", "convert depth inch mm"])
    save("old", 0, `{"d":1}`)
    save("stuck", 1, `{"depth":"6"}`)
    save("new", 2, `{"depth":25.4}`)
    write_file(record_file("ahead"), record(3, `{"depth":3}`))
    write_file(record_file("cut-short"), `{"version":0,"fie`)
    write_file("{record_file("folder")}/inside", "")
    expect run_command("values depth") == printed_lines(["2 25.4", "records left out: 4"])
    expect run_command("values depth --before 2")
      == printed_lines([`1 "6"`, "1 1", "records left out: 4"])
    expect run_command("values depth --before 1") == printed("records left out: 5\n")
    for number in [3, 0, -1, Int.min_value()] {
      expect run_command("values depth --before {number}") == failed(1, "there's no step {number}")
    }

    expect stored("old") == record(0, `{"d":1}`)
  })
}

test "values prints any value as inspect does" (sample: json.Sample) with scenarios {
  value = each(sample.tree(), json.Tree.text("\n\u{7f}\u{85}\u{2028}"))
  with_store(() => {
    save("mill", 0, json.object().put("a", value).finish())
    shown = run_command("values a").stdout.trim_prefix("1 ").trim_suffix("\n")
    expect run_command("inspect mill") == printed(record(0, "\{\"a\":{shown}}"))
  })
}
