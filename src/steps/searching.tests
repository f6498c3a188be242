import ../replacements { tree }

fn finds_nothing(field: Str, change: Change, fields: Str) -> Bool {
  step(field, change, if_present: true).finds_nothing(tree(fields))
}

fn every_change() -> List<Change> {
  [:rename("b"), :default(:null), :remove, inches_to_mm, :replace(pairs("1 2")), into_loft]
}

test "no step finds work in a missing or null holder, or in an empty list" {
  change = each(Change.rename("b"), Change.default(:null), Change.remove, inches_to_mm)
  fields = each(`{}`, `{"walls":null}`, `{"walls":[]}`, `{"walls":[null,null]}`)
  expect finds_nothing("walls[].a", change, fields)
}

test "a holder of the wrong kind has nothing to work on, and still doesn't fit" {
  change = each(every_change())
  (fields, misfit) = each(
    (`{"walls":[null,4]}`, "walls[1] is 4, not an object"),
    (`{"walls":[[{"a":1}]]}`, "walls[0] is a list, not an object"),
    (`{"walls":{}}`, "walls is an object, not a list"),
  )
  expect finds_nothing("walls[].a", change, fields)
  expect outcome(step("walls[].a", change, if_present: true), fields) == misfit
}

test "every step finds its field, whether or not that fits" {
  change = each(every_change())
  fields = each(`{"walls":[null,{"a":0}]}`, `{"walls":[{"a":"4","b":1}]}`, `{"walls":[4,{"a":0}]}`)
  expect not finds_nothing("walls[].a", change, fields)
}

test "only a default finds work in a missing field, and only a conversion none in a null one" {
  change = each(Change.rename("b"), Change.default(:null), Change.remove, inches_to_mm)
  expect finds_nothing("a", change, `{}`) == (change is not :default(_))
  expect finds_nothing("a", change, `{"a":null}`) == (change is :convert(_))
}

test "replace finds any field that's there, whether or not it matches" {
  change = Change.replace(pairs("1 2"))
  expect not finds_nothing("a", change, each(`{"a":null}`, `{"a":3}`, `{"a":[]}`))
  expect not finds_nothing("a[]", change, each(`{"a":[null]}`, `{"a":[3]}`))
  expect finds_nothing("a[]", change, each(`{}`, `{"a":null}`, `{"a":[]}`))
}

expect finds_nothing("a[]", inches_to_mm, each(`{"a":[]}`, `{"a":[null]}`))
expect not finds_nothing("a[]", inches_to_mm, `{"a":[null,0]}`)

expect not finds_nothing("a", into_loft, each(`{"a":null}`, `{"a":1,"loft":null}`))
expect finds_nothing("wings[].a", into_loft, each(`{"wings":{}}`, `{"wings":[4]}`))
