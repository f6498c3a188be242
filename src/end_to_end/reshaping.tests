// The steps rename, default, replace and nest, as they're typed and shown.
import server/scenarios { CommandResult, run_command, write_file }
import ../main { add_steps, failed, printed, record, save, steps_file, with_store }
import ../model

test "a new name has a dot in it only on purpose" with scenarios {
  with_store(() => {
    expect run_command("add-step 1 rename loft.a loft.b")
      == failed(2, "give just the new name, since a field stays in its object")
    expect run_command(`add-step 1 rename 'no\.' 'ref\.'`)
      == printed(`registered step 1: rename no\. to ref\.` + "\n")
    save("mill", 0, `{"no.":1}`)
    expect run_command("read mill") == printed(record(1, `{"ref.":1}`))
  })
}

test "a rename's misfit spells the name that's taken as it would be typed" with scenarios {
  problem = `mill is left at version 0: step 1 (rename d to a\.b) failed: `
    + `d can't be renamed, since a\.b is already there`
  with_store(() => {
    save("mill", 0, `{"d":1,"a.b":2}`)
    add_steps([`rename d 'a\.b'`])
    expect run_command("read mill") == failed(3, problem)
    expect run_command("list") == CommandResult { exit_code: 3, stdout: "{problem}\n" }
  })
}

test "any JSON value can be a default" with scenarios {
  value = each("null", "-1.50", `"né"`, `[]`, `{"b":1,"a":[true]}`)
  with_store(() => {
    save("mill", 0, `{"old":1}`)
    add_steps(["default x '{value}'", "remove old"])
    expect run_command("add-step 1 default x '{value}'")
      == printed("step 1 was already registered: default x to {value}\n")
    expect run_command("read mill") == printed(record(2, "\{\"x\":{value}}"))
    expect run_command("add-step 3 default y unknown")
      == failed(2, `the value has to be JSON, such as 0, false or '"unknown"'`)
  })
}

test "a replace step swaps two codes once, however often it's added or read" with scenarios {
  step = `replace 'a[]' 1 2 2 1 -1 null '"cav"' '"cavity"' true -2.50e1`
  shown = `replace a[]: 1 with 2, 2 with 1, -1 with null, "cav" with "cavity", true with -2.50e1`
  with_store(() => {
    save("mill", 0, `{"a":[1,2,-1.0,"cav","Cav",true,false]}`)
    expect run_command("add-step 1 {step}") == printed("registered step 1: {shown}\n")
    for _ in 0..2 {
      expect run_command("read mill")
        == printed(record(1, `{"a":[2,1,null,"cavity","Cav",-2.50e1,false]}`))
      expect run_command("add-step 1 {step}") == printed("step 1 was already registered: {shown}\n")
    }

    expect run_command("add-step 1 {step.replace("1 2 2 1", each("2 1 1 2", "1.0 2 2 1"))}")
      == failed(1, "step 1 is already registered, as: {shown}")
  })
}

test "read and list show the first three pairs of a failed replace" with scenarios {
  three = "1 with 2, 2 with 3, 3 with 4"
  long = "replace loft.type 1 2 2 3 3 4 4 5 5 6 --if-present"
  in_full = "replace loft.type: {three}, 4 with 5, 5 with 6, if present"
  with_store(() => {
    save("barn", 0, `{"loft":{"type":1}}`)
    save("flat", 0, `{"code":1,"loft":"none"}`)
    save("mill", 0, `{"code":1,"loft":{"type":5}}`)
    add_steps(["replace code 1 2 2 3 3 4"])
    expect run_command("add-step 2 {long}") == printed("registered step 2: {in_full}\n")
    expect run_command("add-step 2 {long}") == printed("step 2 was already registered: {in_full}\n")
    expect run_command("add-step 2 remove a")
      == failed(1, "step 2 is already registered, as: {in_full}")
    expect run_command("steps") == printed("1: replace code: {three}\n2: {in_full}\n")

    barn = "barn is left at version 0: step 1 (replace code: {three}) failed: code is missing"
    flat = "flat is left at version 0: step 2 (replace loft.type: {three}, and 2 more, if present) "
      + `failed: loft is the text "none", not an object`
    expect run_command("read flat") == failed(3, flat)
    expect run_command("list")
      == CommandResult { exit_code: 3, stdout: "{barn}\n{flat}\nmill is at version 0 of 2\n" }
  })
}

test "a replace step needs whole pairs of single values, with no two OLDs alike" with scenarios {
  (values, reason) = each(
    ("", "there are no values to replace"),
    ("1", "each old value needs a new one after it"),
    ("1 2 3", "each old value needs a new one after it"),
    ("4 1 5 1 40e-1 1", "two of the old values match"),
    ("cav 1", model.not_scalar),
    ("'[]' 1", model.not_scalar),
    (`1 '{}'`, model.not_scalar),
  )
  with_store(() => {
    expect run_command("add-step 1 replace a {values}") == failed(2, reason)
    expect run_command("steps") == printed("")
  })
}

test "flat fields are gathered into objects" with scenarios {
  with_store(() => {
    save(
      "mill",
      0,
      `{"loft_depth":4,"built":1930,`
        + `"walls":[{"fill_depth":2.50,"side":"north"},{"side":"east"},{"fill_depth":null}]}`,
    )
    save("barn", 0, `{"loft":{"type":"wool"},"built":1890,"loft_depth":10.5}`)
    save("flat", 0, `{"built":1972,"walls":[]}`)
    expect run_command("add-step 1 nest loft_depth loft depth")
      == printed("registered step 1: nest loft_depth in loft as depth\n")
    expect run_command("add-step 2 convert loft.depth inch mm")
      == printed("registered step 2: convert loft.depth from inch to mm\n")
    expect run_command("add-step 3 nest 'walls[].fill_depth' fill depth --if-present")
      == printed("registered step 3: nest walls[].fill_depth in fill as depth, if present\n")

    mill = `{"built":1930,"walls":[{"side":"north","fill":{"depth":2.50}},{"side":"east"},`
      + `{"fill":{"depth":null}}],"loft":{"depth":101.6}}`
    expect run_command("read mill") == printed(record(3, mill))
    expect run_command("read barn")
      == printed(record(3, `{"loft":{"type":"wool","depth":266.7},"built":1890}`))
    expect run_command("read flat") == failed(
      3,
      "flat is left at version 0: step 1 (nest loft_depth in loft as depth) failed: "
        + "loft_depth is missing",
    )
  })
}

test "a nest step needs a named field, and one name each for its object and in it" with scenarios {
  (arguments, reason) = each(
    ("built built year", "the object can't have the field's own name"),
    (`house.built 'b\uilt' year`, "the object can't have the field's own name"),
    ("'walls[]' b c", "the field has to end in a name, not in []"),
    (
      "'walls[].fill_depth' 'walls[].fill' depth",
      "give just the object's name, since it's beside the field",
    ),
    ("a 'b[]' c", "give just the object's name, since it's beside the field"),
    ("a b b.c", "give just the name that the field will have in the object"),
    ("a b ''", "'' must be a field, such as depth, loft.depth or walls[].depth"),
  )
  with_store(() => {
    expect run_command("add-step 1 nest {arguments}") == failed(2, reason)
    expect run_command("steps") == printed("")
  })
}

test "a nest's misfit spells its object and its name as they would be typed" with scenarios {
  blame =
    `is left at version 0: step 1 (nest walls[].d in fill\.v2 as depth\[in\], if present) failed`
  barn = `walls[1].d can't be nested, since fill\.v2 is null, not an object`
  mill = `walls[0].d can't be nested, since fill\.v2.depth\[in\] is already there`
  with_store(() => {
    write_file(
      steps_file,
      `{"steps": [{"field": "walls[].d", `
        + `"change": {"nest": {"object": "fill.v2", "name": "depth[in]"}}, "if_present": true}]}`,
    )
    save("barn", 0, `{"walls":[{},{"d":4,"fill.v2":null}]}`)
    save("mill", 0, `{"walls":[{"d":4,"fill.v2":{"depth[in]":5}}]}`)
    expect run_command("list")
      == CommandResult { exit_code: 3, stdout: "barn {blame}: {barn}\nmill {blame}: {mill}\n" }
  })
}
