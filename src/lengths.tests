fn converted(number: Str, from: Unit, to: Unit, round: Places? = none) -> Text {
  Conversion { from, to, round }.apply(Number.of(number) else panic("not a number")).source
}

// The units' definitions.
expect converted("1", :inch, :mm) == "25.4"
expect converted("1", :foot, :inch) == "12"
expect converted("1", :cm, :mm) == "10"
expect converted("1", :mm, :m) == "0.001"

test "a result is exact, however the number was written" {
  expect converted(each("3", "3.000", "3e0", "0.3E+1", "300e-2"), :inch, :mm) == "76.2"
  expect converted("2e3", :mm, :m) == "2"
  expect converted("-0.05", :cm, :m) == "-0.0005"
  expect converted(each("0", "-0", "0.0e5"), :mm, :inch) == "0"
  expect converted("38.1", :mm, :foot) == "0.125"
  expect converted("0.30000000000000004", :m, :mm) == "300.00000000000004"
  expect converted("99999999999999999999999", :cm, :mm) == "999999999999999999999990"
}

test "a result is only rounded if the step says so" {
  expect converted("100", :mm, :inch) fails :inexact
  expect converted("100", :mm, :inch, 2) == "3.94"
  expect converted("254", :mm, :inch, 2) == "10"
  expect converted("25", :mm, :cm, 0) == "3"
  expect converted("-25", :mm, :cm, 0) == "-3"
  expect converted("-4", :mm, :cm, 0) == "0"
}

test "a huge number is refused, and not worked out" {
  expect converted("1e1000", :cm, :mm) == "1" + "0".repeat(1001)
  expect converted("1e-1000", :cm, :mm) == "0." + "0".repeat(998) + "1"
  expect converted("7".repeat(1000), :cm, :mm) == "7".repeat(1000) + "0"
  expect converted("7".repeat(1001), :cm, :mm) fails :too_long
  expect converted(each("1e1001", "1e-1001", "1e99999999999999999999"), :cm, :mm) fails :too_long
}

test "converting and converting back gives the same length" (thousandths: i32, unit: Unit) {
  length = "{thousandths}e-3"
  back = converted(converted(length, unit, :m), :m, unit)
  expect Number.of(back) is some(a) and Number.of(length) is some(b) and a.compare(b) == 0
}

test "a result is refused only if its decimals never end" (length: u16, from: Unit, to: Unit) {
  ends = i128(length) * from.tenths * 1_000_000_000_000 % to.tenths == 0
  is_accepted = {
    _ = converted("{length}", from, to)
    true
  } catch _ {
    false
  }

  expect is_accepted == ends
}

type Few = Int where 0 <= it <= 6

// A number as someone might write it, such as -12.050E+3.
data Spelling {
  is_negative: Bool,
  whole: u16,
  fraction: List<Digit>,
  exponent: (ExponentMark, Few)?,
} where fraction.size <= 6

type Digit = Int where 0 <= it <= 9

table ExponentMark | text: Str | sign: Int {
  plain            | "e"       | 1
  plus             | "E+"      | 1
  minus            | "e-0"     | -1
}

fn Spelling.text(self) -> Text {
  var text = if @is_negative { "-{@whole}" } else { "{@whole}" }
  if not @fraction.is_empty() { text.add("." + @fraction.map(digit => "{digit}").join("")) }
  if @exponent is some((mark, size)) { text.add("{mark.text}{size}") }
  text
}

// Returns the number's size as a numerator and a denominator.
fn Spelling.ratio(self) -> (i128, i128) {
  var above = i128(@whole), below = i128(1)
  for digit in @fraction { (above, below) = (above * 10 + digit, below * 10) }
  (mark, size) = @exponent else return (above, below)
  scale = Int(10).pow(size)
  if mark.sign > 0 { (above * scale, below) } else { (above, below * scale) }
}

// The proofs stop short of reading and writing the digits. Here the right answer comes from long
// division, and JSON's own comparison reads what was written.
test "a number in any spelling converts as it would on paper" (
  number: Spelling,
  from: Unit,
  to: Unit,
  round: Few?,
) {
  (above, below) = number.ratio()
  divisor = below * to.tenths
  var quotient = above * from.tenths / divisor, remainder = above * from.tenths % divisor
  var places = 0
  while remainder != 0 and places < (round else 20) {
    (quotient, remainder) = (quotient * 10 + remainder * 10 / divisor, remainder * 10 % divisor)
    places += 1
  }

  if remainder != 0 and round is none {
    expect converted(number.text(), from, to) fails :inexact
    return
  }

  if 2 * remainder >= divisor { quotient += 1 }
  expected = Number.of("{if number.is_negative { -quotient } else { quotient }}e-{places}")
  text = converted(number.text(), from, to, round)
  expect Number.of(text) is some(got) and expected is some(right) and got.compare(right) == 0
  expect text != "-0" and not text.lower_ascii().has('e')
  expect not (text.has('.') and text.ends_with("0"))
}
