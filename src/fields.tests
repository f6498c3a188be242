expect Field.read("depth") == Field { hops: [:member("depth")] }
expect Field.read("walls[].é") == Field { hops: [:member("walls"), :each_item, :member("é")] }
expect Field.read("grid[][]") == Field { hops: [:member("grid"), :each_item, :each_item] }
expect Field.read(`no\. of \[rooms\]\\`) == Field { hops: [:member(`no. of [rooms]\`)] }
expect Field.read(each("", ".", "a.", ".a", "a..b", "[]", "a[0]", "a[]b", "a.[]", `a\`)) is none
expect spell_name(`no. of [rooms]\`) == `no\. of \[rooms\]\\`

// A registered step is stored with its field as text.
test "a field reads back as it's written" (first: Name, rest: List<Hop>) {
  field = Field { hops: [Hop.member(first)] + rest }
  expect Field.read("{field}") == field
}
