fn converted(number: Str, from: Unit, to: Unit, round: Places? = none) -> Text {
  Conversion { from, to, round }.apply(Number.of(number) else panic("not a number")).source
}

// The units' definitions.
expect converted("1", :inch, :mm) == "25.4"
expect converted("1", :foot, :inch) == "12"
expect converted("1", :cm, :mm) == "10"
expect converted("1", :mm, :m) == "0.001"

test "a result is exact, however the number was written" {
  expect converted(each("3", "3.000", "3e0", "0.3E+1", "300e-2"), :inch, :mm) == "76.2"
  expect converted("2e3", :mm, :m) == "2"
  expect converted("-0.05", :cm, :m) == "-0.0005"
  expect converted(each("0", "-0", "0.0e5"), :mm, :inch) == "0"
  expect converted("38.1", :mm, :foot) == "0.125"
  expect converted("0.30000000000000004", :m, :mm) == "300.00000000000004"
  expect converted("99999999999999999999999", :cm, :mm) == "999999999999999999999990"
}

test "a result is only rounded if the step says so" {
  expect converted("100", :mm, :inch) fails :inexact
  expect converted("100", :mm, :inch, 2) == "3.94"
  expect converted("254", :mm, :inch, 2) == "10"
  expect converted("25", :mm, :cm, 0) == "3"
  expect converted("-25", :mm, :cm, 0) == "-3"
  expect converted("-4", :mm, :cm, 0) == "0"
}

test "a huge number is refused, and not worked out" {
  expect converted("1e1000", :cm, :mm) == "1" + "0".repeat(1001)
  expect converted("1e-1000", :cm, :mm) == "0." + "0".repeat(998) + "1"
  expect converted("7".repeat(1000), :cm, :mm) == "7".repeat(1000) + "0"
  expect converted("7".repeat(1001), :cm, :mm) fails :too_long
  expect converted(each("1e1001", "1e-1001", "1e99999999999999999999"), :cm, :mm) fails :too_long
}

test "converting and converting back gives the same length" (thousandths: i32, unit: Unit) {
  length = "{thousandths}e-3"
  back = converted(converted(length, unit, :m), :m, unit)
  expect Number.of(back) is some(a) and Number.of(length) is some(b) and a.compare(b) == 0
}

test "a result is refused only if its decimals never end" (length: u16, from: Unit, to: Unit) {
  ends = i128(length) * from.tenths * 1_000_000_000_000 % to.tenths == 0
  is_accepted = {
    _ = converted("{length}", from, to)
    true
  } catch _ {
    false
  }

  expect is_accepted == ends
}
