fn nest_a(object: Name, name: Name) -> Step { step("a", :nest(Nesting { object, name })) }

test "whatever name a misfit gives, typing it names that very field" (start: Name, end: Text) {
  name: Name = "{start}{each(".", "[]", `\`, "x")}{end}"
  field = Field { hops: [:member(name)] }
  (tried, fields, message) = each(
    (Step { field, change: :remove }, `{}`, "* is missing"),
    (Step { field, change: mm_to_inches }, `{*:true}`, "* is true, not a number"),
    (step("a", :rename(name)), `{"a":1,*:2}`, "a can't be renamed, since * is already there"),
    (nest_a(name, "b"), `{"a":1,*:2}`, "a can't be nested, since * is 2, not an object"),
    (nest_a(name, "b"), `{"a":1,*:{"b":2}}`, "a can't be nested, since *.b is already there"),
    (nest_a("b", name), `{"a":1,"b":{*:2}}`, "a can't be nested, since b.* is already there"),
  )
  (lead, some(rest)) = message.cut('*') else panic("each message has a * for the name")
  told = outcome(tried, fields.replace("*", Tree.text(name).json()))
  expect Field.read(told.trim_prefix(lead).trim_suffix(rest)) == field
}
