// Exact numbers. A float would put 9.45 - 9.1 just under a threshold of 0.35.

// Enough for all 17 digits that a spreadsheet writes, down to a value of 0.00001.
const exact_places = 22
const whole_digits = 15
pub const max_places = 6
const one: i128 = 10_000_000_000_000_000_000_000
const limit: i128 = one * 1_000_000_000_000_000

// A result or a threshold, counted in units of 10^-22.
pub type Amount = i128 where -limit < it < limit

// How many decimal places a figure shows.
pub type Places = Int where 0 <= it <= max_places

pub fn whole(number: i32) -> Amount { i128(number) * one }

// Reads a number such as 9.42, -3 or 1.2e-4. Returns none if it's anything else, or if it has more
// digits than an Amount holds, since dropping some would round it.
pub fn parse(text: Str) -> Amount? {
  lowered = text.lower_ascii()
  (mantissa, exponent_text) = lowered.cut('e')
  exponent = if exponent_text is some(written) { try i16.of(try written.to_int()) } else { 0 }
  unsigned = mantissa.strip_prefix("-") else mantissa.trim_prefix("+")
  (before_point, after_point) = unsigned.cut('.')
  digits = "{before_point}{after_point else ""}"
  if digits.is_empty() { return none }

  var units: i128 = 0
  for at, byte in digits.bytes {
    digit = try byte.to_digit(10)
    if digit == 0 { continue }
    power = before_point.size - 1 - at + exponent
    if not -exact_places <= power < whole_digits { return none }
    units += i128(digit) * power_of_ten(power + exact_places)
  }

  Amount.of(if mantissa.starts_with("-") { -units } else { units })
}

fn power_of_ten(exponent: Int) -> i128 {
  var power: i128 = 1
  for _ in 0..exponent { power *= 10 }
  power
}

// The size of one step in the last place that's shown.
table step(places: Places) -> i128 {
  0 => one
  1 => one / 10
  2 => one / 100
  3 => one / 1_000
  4 => one / 10_000
  5 => one / 100_000
  6 => one / 1_000_000
}

// Returns the nearest whole number of steps. A half goes away from zero, as in a spreadsheet.
pub fn steps_in(value: Amount, places: Places) -> i128 {
  // A figure is never off by more than half of its last place.
  claim -step(places) <= 2 * (result * step(places) - value) <= step(places)

  size = step(places)
  if value < 0 { -((size / 2 - value) / size) } else { (value + size / 2) / size }
}

pub fn is_exact_at(value: Amount, places: Places) -> Bool { value % step(places) == 0 }

pub fn rounded_text(value: Amount, places: Places) -> Text {
  with_point(steps_in(value, places), places)
}

// Writes every digit of an amount, or of the gap between two.
pub fn exact_text(units: i128) -> Text { with_point(units, exact_places).without_trailing_zeros() }

fn with_point(steps: i128, places: Size) -> Text {
  sign = if steps < 0 { "-" } else { "" }
  digits = "{steps}".trim_prefix("-").pad_start(places + 1, '0')
  point = digits.size - places
  if places == 0 { "{sign}{digits}" } else { "{sign}{digits[..point]}.{digits[point..]}" }
}
