// A decimal number that's held exactly, and how it's read from JSON and written to it.
import big { Integer }
import json { Number, RawJson }

const max_decimals = 40
const max_whole_digits = 15

// `units` counts in the 40th decimal.
pub data Amount { units: Integer }

pub type Places = Int where 0 <= it <= 9

pub spec fn ten_to(exponent: Int) -> Int { big.power(10, exponent) }

pub fn Amount.whole(number: Int) -> Amount {
  claim result.units.value() == number * ten_to(40)

  Amount { units: power_of_ten(max_decimals).mul_int(number) }
}

// Returns none for a number that's out of range, or that has a nonzero digit beyond its 40th
// decimal. Neither is worked out, so 1e999999999 takes no longer than 1.
pub fn Amount.read(number: Number) -> Amount? {
  claim if result is some(amount) { amount.is_in_range() }

  (mantissa, written_exponent) = shortest_spelling(number).cut('e')
  exponent = try (written_exponent else "0").to_int()
  if exponent < -max_decimals or exponent >= max_whole_digits { return none }

  (whole, written_fraction) = mantissa.cut('.')
  fraction = written_fraction else ""
  decimals = fraction.size - exponent
  if decimals > max_decimals { return none }

  digits = Integer.parse_decimal("{whole}{fraction}") else panic("a number is made of digits")
  amount = Amount { units: digits.mul(power_of_ten(max_decimals - decimals)) }
  if amount.is_in_range() { amount } else { none }
}

// It has no trailing zeros after the point, and no more than 21 digits before it.
pub fn shortest_spelling(number: Number) -> Text {
  json.normalize(number.source) catch _ { panic("a Number holds valid JSON") }
}

// Has no exponent, no trailing zeros after the point, and no minus on zero.
pub fn Amount.written(self) -> RawJson {
  sign = if @units.negative { "-" } else { "" }
  digits = @units.magnitude.decimal().pad_start(max_decimals + 1, '0')
  point = digits.size - max_decimals
  fraction = ".{digits[point..]}".trim_chars("0").trim_suffix(".")
  RawJson.read_json("{sign}{digits[..point]}{fraction}") else panic("that's a JSON number")
}

// Whether it's less than 10^15 in magnitude.
pub fn Amount.is_in_range(self) -> Bool {
  claim result == (-ten_to(55) < @units.value() < ten_to(55))

  @units.magnitude.compare(power_of_ten(max_whole_digits + max_decimals).magnitude) < 0
}

pub fn Amount.is_below(self, other: Amount) -> Bool { @units.compare(other.units) < 0 }

// Multiplies and adds exactly, and only then rounds, with halves away from zero.
pub fn Amount.times_plus(self, times: Amount, plus: Amount, places: Places) -> Amount {
  claim result.units.value() == rounded_sum(self, times, plus, places)

  // A product counts in the 80th decimal.
  exact = @units.mul(times.units).add(plus.units.mul(power_of_ten(max_decimals)))
  rounded = exact.div_rounded(power_of_ten(2 * max_decimals - places), :half_up)
    else panic("a power of ten isn't zero")
  Amount { units: rounded.mul(power_of_ten(max_decimals - places)) }
}

// The units of `value * times + plus`, once half a step is added to its magnitude and the rest of a
// step is dropped.
pub spec fn rounded_sum(value: Amount, times: Amount, plus: Amount, places: Places) -> Int {
  exact = value.units.value() * times.units.value() + plus.units.value() * ten_to(40)
  step = ten_to(80 - places)
  steps = (2 * max(exact, -exact) + step) / (2 * step)
  (if exact < 0 { -steps } else { steps }) * ten_to(40 - places)
}

fn power_of_ten(exponent: Size) -> Integer {
  claim result.value() == ten_to(exponent)

  Integer.from_int(10).pow(exponent)
}
