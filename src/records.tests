test "a record keeps its order and each number's digits" {
  line = "\{\"version\":2,\"fields\":\{\"z\":1.50,\"a\":[12345678901234567890123,null,\"é\"]}}\n"
  expect parse(line).line() == line
}

test "anything that would need a guess, or would lose data, isn't a record" {
  text = each(
    `{"fields":{}}`,
    `{"version":-1,"fields":{}}`,
    `{"version":0}`,
    `{"version":0,"fields":[]}`,
    `{"version":0,"fields":{},"notes":"x"}`,
    `{"version":0,"fields":{"depth":1,"depth":2}}`,
    `{"version":0,"fields":{"name":"\ud83d"}}`,
    `{"version":0,"fields":{}} {}`,
    "",
  )
  expect parse(text) fails json.Error { .. }
}

test "depth is only blamed on fields that are too deep" {
  deep = "[".repeat(200) + "]".repeat(200)
  text = each(
    "\{\"version\":{deep},\"fields\":\{}}",
    "\{\"notes\":{deep},\"version\":0,\"fields\":\{}}",
    `{"version":0,"fields":{"\ud83d":1}}`,
  )
  _ = parse(text) catch e {
    expect not e.public_message().contains("nested")
    return
  }

  panic("it was taken for a record")
}

expect is_id("12-Mill_Lane.2019") and is_id("a".repeat(250))
expect not is_id(each("", ".hidden", "..", "a/b", "a b", "a".repeat(251)))
