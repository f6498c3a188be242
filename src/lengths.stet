// Converts lengths between units in exact decimal arithmetic, so 3 inches is 76.2 mm and not the
// 76.19999999999999 that floats give.
import big { Integer, power }
import json { Json, Number }

// The limit on a number's digits and on its exponent, since 1e999999999 would fill the memory.
pub const max_digits = 1000

// Every unit is a whole number of tenths of a millimeter.
pub table Unit | tenths: Int {
  mm           | 10
  cm           | 100
  m            | 10_000
  inch         | 254
  foot         | 3_048
}

claim Unit.cm.tenths == 10 * Unit.mm.tenths and Unit.m.tenths == 100 * Unit.cm.tenths
claim 10 * Unit.inch.tenths == 254 * Unit.mm.tenths and Unit.foot.tenths == 12 * Unit.inch.tenths

// An exact result never needs more extra decimal places than this, which is for mm to m or to feet.
const max_extra_places = 4

pub type Places = Int where 0 <= it <= max_digits

// Without `round`, only an exact result will do. With it, a half is rounded away from zero.
pub data Conversion { from: Unit, to: Unit, round: Places? = none }

pub Conversion is Json

pub Conversion is Shown {
  fn text(self) -> Text {
    units = "from {@from.name} to {@to.name}"
    if @round is some(places) {
      "{units}, rounded to {places.with_noun("place", "places")}"
    } else {
      units
    }
  }
}

pub type Refusal = too_long | inexact

// The number `units` / 10^`places`.
data Amount { units: Integer, places: Size }

pub fn Conversion.apply(self, number: Number) -> Number {
  claim if succeeds { @gives(number, result) and @refusal(number) is none }
  claim if fails refusal { @refusal(number) == refusal }

  amount = parse(number) else fail Refusal.too_long
  converted = if @round is some(places) {
    convert_rounded(amount, @from, @to, places)
  } else {
    convert_exactly(amount, @from, @to) else fail Refusal.inexact
  }

  converted.number() else panic("an amount is written as a JSON number")
}

fn convert_exactly(amount: Amount, from: Unit, to: Unit) -> Amount? {
  claim if result is some(converted) { is_same_length(amount, from, converted, to) }
  claim if result is none { not has_exact_length(amount, from, to) }

  scaled = amount.units.mul_int(from.tenths).mul(power_of_ten(max_extra_places))
  division = scaled.div_rem_truncated(Integer.from_int(to.tenths)) else panic("no unit is 0 long")
  if not division.remainder.is_zero() {
    spec tenths = amount.units.value() * from.tenths
    prove tenths * power(10, max_extra_places) % to.tenths != 0
    prove every other: Amount { not is_same_length(amount, from, other, to) } by {
      more_places_never_help(tenths, other.places, to)
    }

    return none
  }

  Amount { units: division.quotient, places: amount.places + max_extra_places }
}

fn convert_rounded(amount: Amount, from: Unit, to: Unit, places: Places) -> Amount {
  claim result.places == places and is_nearest_length(amount, from, result, to)

  scaled = amount.units.mul_int(from.tenths).mul(power_of_ten(places))
  divisor = power_of_ten(amount.places).mul_int(to.tenths)
  units = scaled.div_rounded(divisor, :half_up) else panic("no unit is 0 long")
  Amount { units, places }
}

fn power_of_ten(exponent: Size) -> Integer { Integer.from_int(10).pow(exponent) }

// Returns none if the number is beyond `max_digits`.
fn parse(number: Number) -> Amount? {
  source = number.source.lower_ascii()
  (mantissa, written_exponent) = source.cut('e')
  exponent = if written_exponent is some(digits) { try digits.to_int() } else { 0 }
  if exponent < -max_digits or exponent > max_digits { return none }

  (whole, written_fraction) = mantissa.cut('.')
  fraction = written_fraction else ""
  units = try Integer.parse_decimal("{whole}{fraction}", max_digits)
  places = fraction.size - exponent
  if places >= 0 { return Amount { units, places } }
  Amount { units: units.mul(power_of_ten(-places)), places: 0 }
}

// Returns the same text for any two numbers of the same value, or none for one beyond `max_digits`.
pub fn plain_spelling(number: Number) -> Text? { parse(number)?.text() }

fn Amount.number(self) -> Number? { Number.of(@text()) }

// Writes the amount with no exponent and no trailing zeros.
fn Amount.text(self) -> Text {
  sign = if @units.negative { "-" } else { "" }
  digits = @units.magnitude.decimal().pad_start(@places + 1, '0')
  point = digits.size - @places
  var end = digits.size
  while end > point and digits[end - 1] == '0' { end -= 1 }
  if end == point {
    "{sign}{digits[..point]}"
  } else {
    "{sign}{digits[..point]}.{digits[point..end]}"
  }
}

// Whether `after` is the length `before`, converted once. Reading and writing the digits are only
// tested.
pub spec fn Conversion.gives(self, before: Number, after: Number) -> Bool {
  opaque

  parse(before) is some(amount) and any converted: Amount {
    converted.number() == after
      and if @round is some(places) {
        converted.places == places and is_nearest_length(amount, @from, converted, @to)
      } else {
        is_same_length(amount, @from, converted, @to)
      }
  }
}

// The only reasons not to convert a number.
pub spec fn Conversion.refusal(self, number: Number) -> Refusal? {
  opaque

  amount = parse(number) else return :too_long
  if @round is none and not has_exact_length(amount, @from, @to) { :inexact } else { none }
}

// The fractions on both sides are multiplied out.
spec fn is_same_length(amount: Amount, from: Unit, converted: Amount, to: Unit) -> Bool {
  converted.units.value() * to.tenths * power(10, amount.places)
    == amount.units.value() * from.tenths * power(10, converted.places)
}

// Whether any number of decimal places would hold the length exactly.
spec fn has_exact_length(amount: Amount, from: Unit, to: Unit) -> Bool {
  any converted: Amount { is_same_length(amount, from, converted, to) }
}

// It's off by at most half of its last place, and by just that much only away from zero.
spec fn is_nearest_length(amount: Amount, from: Unit, converted: Amount, to: Unit) -> Bool {
  last_place = to.tenths * power(10, amount.places)
  error = converted.units.value() * last_place
    - amount.units.value() * from.tenths * power(10, converted.places)

  if amount.units.negative {
    -last_place <= 2 * error < last_place
  } else {
    -last_place < 2 * error <= last_place
  }
}

// If a unit divides `tenths` with any number of zeros added, it does with `max_extra_places`.
proof fn more_places_never_help(tenths: Int, places: Int, unit: Unit) {
  require places >= 0
  decreases places
  claim if tenths * power(10, places) % unit.tenths == 0 {
    tenths * power(10, max_extra_places) % unit.tenths == 0
  }

  if places > 0 { more_places_never_help(10 * tenths, places - 1, unit) }
}
