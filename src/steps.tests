fn step(field: Str, change: Change, if_present: Bool = false) -> Step {
  Step { field: Field.read(field) else panic("not a field"), change, if_present }
}

// Returns the fields after the step, or why they don't fit it.
fn outcome(step: Step, fields: Str) -> Text {
  tree = Tree.read_json(fields) else panic("not JSON")
  step.apply(tree).json() catch misfit { "{misfit}" }
}

test "rename moves a value, whatever it is" {
  value = each("4.50", "null", `"x"`, `{"a":[1]}`)
  expect outcome(step("loft.a", :rename("b")), "\{\"loft\":\{\"a\":{value}},\"a\":1}")
    == "\{\"loft\":\{\"b\":{value}},\"a\":1}"
}

test "rename never overwrites a field, even a null one" {
  expect outcome(step("a", :rename("b"), if_present: each(false, true)), `{"a":1,"b":null}`)
    == "a can't be renamed, since b is already there"
}

test "a step reaches every item of a list, and a misfit says which one it's in" {
  rename = step("walls[].a", :rename("b"))
  expect outcome(rename, `{"walls":[{"a":1},{"a":2}]}`) == `{"walls":[{"b":1},{"b":2}]}`
  expect outcome(rename, `{"walls":[]}`) == `{"walls":[]}`
  expect outcome(rename, `{"walls":[{"a":1},{}]}`) == "walls[1].a is missing"
  expect outcome(rename, `{"walls":[null]}`) == "walls[0] is null, not an object"
  expect outcome(rename, `{"walls":{"a":1}}`) == "walls is an object, not a list"
  expect outcome(rename, `{}`) == "walls is missing"
}

test "if_present passes over what's missing or null, but not what's of another kind" {
  rename = step("walls[].a", :rename("b"), if_present: true)
  expect outcome(rename, `{"walls":[null,{},{"a":1}]}`) == `{"walls":[null,{},{"b":1}]}`
  expect outcome(rename, `{"walls":null}`) == `{"walls":null}`
  expect outcome(rename, `{}`) == `{}`
  expect outcome(rename, `{"walls":"none"}`) == `walls is the text "none", not a list`
}

test "default fills a gap, and never replaces a value" {
  default = step("walls[].cavity", :default(:bool(false)))
  expect outcome(default, `{"walls":[{},{"cavity":true},{"cavity":null}]}`)
    == `{"walls":[{"cavity":false},{"cavity":true},{"cavity":null}]}`
}

test "default doesn't make up the object that would hold the field" {
  expect outcome(step("loft.boarded", :default(:null)), `{}`) == "loft is missing"
  expect outcome(step("loft.boarded", :default(:null), if_present: true), `{}`) == `{}`
}

test "remove drops just its field" {
  expect outcome(step("loft.a", :remove), `{"a":1,"loft":{"a":2,"b":3}}`)
    == `{"a":1,"loft":{"b":3}}`
  expect outcome(step("a", :remove), `{"b":1}`) == "a is missing"
  expect outcome(step("a", :remove, if_present: true), `{"b":1}`) == `{"b":1}`
}

const inches_to_mm = Change.convert(Conversion { from: :inch, to: :mm })

test "convert changes a length where it stands, or each one in a list" {
  expect outcome(step("a", inches_to_mm), `{"a":3,"b":3}`) == `{"a":76.2,"b":3}`
  expect outcome(step("a[]", inches_to_mm), `{"a":[1,10]}`) == `{"a":[25.4,254]}`
  expect outcome(step("a[]", inches_to_mm, if_present: true), `{"a":[null,10]}`)
    == `{"a":[null,254]}`
}

test "convert doesn't guess a length" {
  convert = step("a", inches_to_mm)
  expect outcome(convert, `{"a":"4"}`) == `a is the text "4", not a number`
  expect outcome(convert, `{"a":null}`) == "a is null, not a number"
  expect outcome(convert, `{"a":[4]}`) == "a is a list, not a number"
  expect outcome(convert, `{}`) == "a is missing"
  expect outcome(convert, `{"a":1e9999}`)
    == "a has more than 1000 digits, or an exponent beyond that"
}

fn is_passed_over(field: Str, change: Change, fields: Str) -> Bool {
  tree = Tree.read_json(fields) else panic("not JSON")
  step(field, change, if_present: true).passes_over(tree)
}

test "every step passes over a missing or null holder, and an empty list has no places" {
  change = each(Change.rename("b"), Change.default(:null), Change.remove, inches_to_mm)
  fields = each(`{}`, `{"walls":null}`, `{"walls":[]}`, `{"walls":[null,null]}`)
  expect is_passed_over("walls[].a", change, fields)
}

test "no step passes over its field, or a place that doesn't fit" {
  change = each(Change.rename("b"), Change.default(:null), Change.remove, inches_to_mm)
  fields = each(
    `{"walls":[null,{"a":0}]}`,
    `{"walls":[{"a":"4","b":1}]}`,
    `{"walls":[null,4]}`,
    `{"walls":{}}`,
  )
  expect not is_passed_over("walls[].a", change, fields)
}

test "only a default works on a missing field, and only a conversion passes over a null one" {
  change = each(Change.rename("b"), Change.default(:null), Change.remove, inches_to_mm)
  expect is_passed_over("a", change, `{}`) == (change is not :default(_))
  expect is_passed_over("a", change, `{"a":null}`) == (change is :convert(_))
}

expect is_passed_over("a[]", inches_to_mm, each(`{"a":[]}`, `{"a":[null]}`))
expect not is_passed_over("a[]", inches_to_mm, `{"a":[null,0]}`)
