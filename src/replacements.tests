pub fn tree(text: Str) -> Tree { Tree.read_json(text) else panic("not JSON") }

test "values match just when they're in the same group" {
  groups: List<List<Text>> = [
    ["4", "4.0", "40e-1", "0.04E+2", "4e00000000000000000000"],
    ["-4", "-4.00"],
    ["40", "4e1"],
    ["0", "-0", "0.0", "-0e-5"],
    ["9007199254740992"],
    ["9007199254740993"],
    [`"4"`, `"\u0034"`],
    [`"4.0"`],
    [`"cav"`],
    [`"Cav"`],
    [`"cav "`],
    [`""`],
    [`"null"`],
    ["null"],
    ["true"],
    ["false"],

    // These are at a conversion's limits, and the ones after them are beyond.
    ["1e1000", "10e999"],
    ["10e1000"],
    ["1" + "0".repeat(1000)],
    ["1e1001"],
    ["1E1001"],
    ["0e1001"],
    ["4." + "0".repeat(1000)],
    ["1e99999999999999999999"],
  ]

  for i, group in groups {
    for j, other in groups {
      expect group.all(a => other.all(b => matches(tree(a), tree(b)) == (i == j)))
    }
  }
}

expect not matches(tree("4"), tree(each("[4]", `{"4":4}`)))

type Small = Int where -2 <= it <= 2

// The parts are few, so that two spellings often have the same value.
data Spelling { digit: Small, shift: Small, exponent: Small }

fn Spelling.number(self) -> json.Number {
  digits = (F64(@digit) * F64(10).powi(@shift)).to_fixed(2 - @shift)
  json.Number.of("{digits}e{@exponent}") else panic("not a number")
}

test "numbers match just when JSON's own comparison finds them equal" (spellings: List<Spelling>) {
  numbers = spellings.map(spelling => spelling.number())
  for a in numbers {
    for b in numbers {
      expect matches(:number(a), :number(b)) == (a.compare(b) == 0)
    }
  }
}

test "pairs are saved as they were spelled, and aren't read if two OLDs match" {
  text = `[{"from":4.0,"to":null},{"from":null,"to":"4"}]`
  replacements = json.decode<Replacements>(text)
  expect json.encode(replacements) == text
  expect replacements.find(tree("4")) == Pair { from: tree("4.0"), to: :null }
  expect replacements.find(tree(`"4"`)) is none
  expect json.try_decode<Replacements>(text.replace(`"from":null`, `"from":4`)) is none
  expect json.try_decode<Replacements>(text.replace("4.0", "[]")) is none
}
