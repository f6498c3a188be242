import ../replacements { tree }

test "rename moves a value, whatever it is" {
  value = each("4.50", "null", `"x"`, `{"a":[1]}`)
  expect outcome(step("loft.a", :rename("b")), "\{\"loft\":\{\"a\":{value}},\"a\":1}")
    == "\{\"loft\":\{\"b\":{value}},\"a\":1}"
}

test "rename never overwrites a field, even a null one" {
  expect outcome(step("a", :rename("b"), if_present: each(false, true)), `{"a":1,"b":null}`)
    == "a can't be renamed, since b is already there"
}

test "a step reaches every item of a list, and a misfit says which one it's in" {
  rename = step("walls[].a", :rename("b"))
  expect outcome(rename, `{"walls":[{"a":1},{"a":2}]}`) == `{"walls":[{"b":1},{"b":2}]}`
  expect outcome(rename, `{"walls":[]}`) == `{"walls":[]}`
  expect outcome(rename, `{"walls":[{"a":1},{}]}`) == "walls[1].a is missing"
  expect outcome(rename, `{"walls":[null]}`) == "walls[0] is null, not an object"
  expect outcome(rename, `{"walls":{"a":1}}`) == "walls is an object, not a list"
  expect outcome(rename, `{}`) == "walls is missing"
}

test "if_present passes over what's missing or null, but not what's of another kind" {
  rename = step("walls[].a", :rename("b"), if_present: true)
  expect outcome(rename, `{"walls":[null,{},{"a":1}]}`) == `{"walls":[null,{},{"b":1}]}`
  expect outcome(rename, `{"walls":null}`) == `{"walls":null}`
  expect outcome(rename, `{}`) == `{}`
  expect outcome(rename, `{"walls":"none"}`) == `walls is the text "none", not a list`
}

test "default fills a gap, and never replaces a value" {
  default = step("walls[].cavity", :default(:bool(false)))
  expect outcome(default, `{"walls":[{},{"cavity":true},{"cavity":null}]}`)
    == `{"walls":[{"cavity":false},{"cavity":true},{"cavity":null}]}`
}

test "default doesn't make up the object that would hold the field" {
  expect outcome(step("loft.boarded", :default(:null)), `{}`) == "loft is missing"
  expect outcome(step("loft.boarded", :default(:null), if_present: true), `{}`) == `{}`
}

test "remove drops just its field" {
  expect outcome(step("loft.a", :remove), `{"a":1,"loft":{"a":2,"b":3}}`)
    == `{"a":1,"loft":{"b":3}}`
  expect outcome(step("a", :remove), `{"b":1}`) == "a is missing"
  expect outcome(step("a", :remove, if_present: true), `{"b":1}`) == `{"b":1}`
}

test "convert changes a length where it stands, or each one in a list" {
  expect outcome(step("a", inches_to_mm), `{"a":3,"b":3}`) == `{"a":76.2,"b":3}`
  expect outcome(step("a[]", inches_to_mm), `{"a":[1,10]}`) == `{"a":[25.4,254]}`
  expect outcome(step("a[]", inches_to_mm, if_present: true), `{"a":[null,10]}`)
    == `{"a":[null,254]}`
}

test "convert doesn't guess a length" {
  convert = step("a", inches_to_mm)
  expect outcome(convert, `{"a":"4"}`) == `a is the text "4", not a number`
  expect outcome(convert, `{"a":null}`) == "a is null, not a number"
  expect outcome(convert, `{"a":[4]}`) == "a is a list, not a number"
  expect outcome(convert, `{}`) == "a is missing"
  expect outcome(convert, `{"a":1e9999}`)
    == "a has more than 1000 digits, or an exponent beyond that"
}

test "replace changes each matching value once, where it stands" {
  expect outcome(step("a", :replace(pairs("1 2 2 3"))), `{"a":1.0,"b":1}`) == `{"a":2,"b":1}`
  expect outcome(step("a[]", :replace(pairs("1 2 2 1"))), `{"a":[1,20e-1,"1",3.0,[1],{"a":1}]}`)
    == `{"a":[2,1,"1",3.0,[1],{"a":1}]}`
}

test "to replace, a null field is a value, but a null holder isn't" {
  if_present = each(false, true)
  expect outcome(step("a", :replace(pairs("1 2")), if_present), `{"a":null}`) == `{"a":null}`

  change = Change.replace(pairs("null 0"))
  expect outcome(step("a", change, if_present), `{"a":null}`) == `{"a":0}`
  expect outcome(step("a[]", change, if_present), `{"a":[null]}`) == `{"a":[0]}`
  expect outcome(step("a[]", change, if_present), `{"a":null}`)
    == if if_present { `{"a":null}` } else { "a is null, not a list" }
  expect outcome(step("a", change, if_present), `{}`)
    == if if_present { `{}` } else { "a is missing" }
}

test "a remedy stands in for a length that doesn't fit, whatever is wrong with it" {
  remedies = `"25.4" 25.4 100 101.6 1e9999 0 null 254 true 2.54`
  expect outcome(step("a[]", mm_to_inches), `{"a":["25.4",1e2,1e9999,null,true,127]}`, remedies)
    == `{"a":[1,4,0,10,0.1,5]}`
  expect outcome(step("a", mm_to_inches, if_present: true), `{"a":"none"}`, `"none" null`)
    == `{"a":null}`
}

test "a remedy is only for a length, and not for a missing one or what would hold one" {
  convert = step("a[].b", inches_to_mm)
  remedies = `"none" 0 null 0`
  expect outcome(convert, `{"a":"none"}`, remedies) == `a is the text "none", not a list`
  expect outcome(convert, `{"a":[null]}`, remedies) == "a[0] is null, not an object"
  expect outcome(convert, `{"a":[{"b":null},{}]}`, remedies) == "a[1].b is missing"
  expect outcome(convert, `{"a":[{"b":"none"},{"b":"None"}]}`, remedies)
    == `a[1].b is the text "None", not a number`
}

// Only a steps.json that was edited by hand could have these remedies.
test "a remedy never touches a length that fits, and never leads to another" {
  expect outcome(step("a", inches_to_mm), `{"a":1}`, "1 2") == `{"a":25.4}`
  expect outcome(step("a", inches_to_mm, if_present: true), `{"a":null}`, "null 2") == `{"a":null}`
  expect outcome(step("a", inches_to_mm), `{"a":"x"}`, `"x" "y" "y" 1`)
    == `a is the text "y", not a number`
}

test "nest moves any value to the end of its object, which is made last if it's missing" {
  nest = step("a", into_loft, if_present: each(false, true))
  value = each("4.50", "1E+9999", "null", `"x"`, `{"z":[1],"a":{}}`)
  (before, after) = each(
    (`{"a":*,"b":1}`, `{"b":1,"loft":{"depth":*}}`),
    (`{"loft":{"z":2},"b":1,"a":*}`, `{"loft":{"z":2,"depth":*},"b":1}`),
    (`{"a":*,"loft":{},"depth":1}`, `{"loft":{"depth":*},"depth":1}`),
  )
  expect outcome(nest, before.replace("*", value)) == after.replace("*", value)
}

test "nest never overwrites a value, even a null one" {
  (loft, reason) = each(
    (`{"depth":4}`, "loft.depth is already there"),
    (`{"depth":null}`, "loft.depth is already there"),
    ("null", "loft is null, not an object"),
    ("[]", "loft is a list, not an object"),
    (`"none"`, `loft is the text "none", not an object`),
  )
  expect outcome(step("a", into_loft, if_present: each(false, true)), "\{\"a\":4,\"loft\":{loft}}")
    == "a can't be nested, since {reason}"
}

test "nest gives each item its own object, and a misfit says which item it's in" {
  nest = step("wings[].depth", into_loft)
  expect outcome(nest, `{"wings":[{"depth":1},{"depth":2}],"loft":0}`)
    == `{"wings":[{"loft":{"depth":1}},{"loft":{"depth":2}}],"loft":0}`
  expect outcome(nest, `{"wings":[{"depth":1},{"loft":{"depth":2}}]}`)
    == "wings[1].depth is missing"
  expect outcome(nest, `{"wings":[{"depth":1},{"depth":2,"loft":0}]}`)
    == "wings[1].depth can't be nested, since loft is 0, not an object"
}

test "nest passes over what a rename would, whatever its object is, and makes none there" {
  fields = each(
    `{}`,
    `{"wings":null}`,
    `{"wings":[]}`,
    `{"wings":[null,{},{"loft":0},{"loft":{"depth":1}}]}`,
  )
  nest = step("wings[].a", into_loft, if_present: true)
  expect outcome(nest, fields) == fields
  expect nest.finds_nothing(tree(fields))
}
