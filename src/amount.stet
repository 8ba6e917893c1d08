// Exact numbers. A float would put 9.45 - 9.1 just under a threshold of 0.35.

// Enough for all 17 digits that a spreadsheet writes, down to a value of 0.00001.
pub const exact_places = 22
const whole_digits = 15
pub const max_places = 6
const one: i128 = 10_000_000_000_000_000_000_000
const limit: i128 = one * 1_000_000_000_000_000

// A result or a threshold, counted in units of 10^-22.
pub type Amount = i128 where -limit < it < limit

// How many decimal places a figure shows.
pub type Places = Int where 0 <= it <= max_places

pub fn whole(number: i32) -> Amount { i128(number) * one }

// Reads a number such as 9.42, -3 or 1.2e-4. Returns none if it's anything else, or if it has more
// digits than an Amount holds, since dropping some would round it.
pub fn parse(text: Str) -> Amount? {
  // What's read is exactly the number that was written, and a plain decimal that fits is read.
  claim if result is some(value) { spells(text.lower_ascii(), value) }
  claim if is_plain_decimal(text.lower_ascii()) { result is not none }

  lowered = text.lower_ascii()
  (mantissa, exponent_text) = lowered.cut('e')
  exponent = if exponent_text is some(written) { try i16.of(try written.to_int()) } else { 0 }
  unsigned = mantissa.strip_prefix("-") else mantissa.trim_prefix("+")
  (before_point, after_point) = unsigned.cut('.')
  digits = "{before_point}{after_point else ""}"
  if digits.is_empty() { return none }

  units = try units_in(digits, before_point.size + exponent)
  Amount.of(if mantissa.starts_with("-") { -units } else { units })
}

// Returns the value of some digits, of which the first `point` are before the decimal point.
fn units_in(digits: [u8], point: Int) -> i128? {
  claim if result is some(units) {
    are_digits(digits)
      and is_scaled(units, value_of_digits(digits, 10), point - digits.size + exact_places)
  }

  claim if are_digits(digits) and point <= whole_digits and digits.size - point <= exact_places {
    result is some(units) and 0 <= units < limit
  }

  var units: i128 = 0
  for at, byte in digits {
    // `units` is the digits so far, as a whole number, moved to the place of the last of them.
    invariant is_scaled(units, value_of_digits(digits[..at], 10), point - at + exact_places)
    invariant are_digits(digits[..at])
    invariant 0 <= units
    invariant if point <= whole_digits and at - point <= exact_places {
      units + Int(10).power(point - at + exact_places) <= Int(10).power(point + exact_places)
    }

    digit = try byte.to_digit(10)

    // Adding this digit at its place keeps `units` equal to the digits that have been read.
    proof one_more_digit(units, value_of_digits(digits[..at], 10), point - at + exact_places, digit)
    if digit == 0 { continue }
    power = point - 1 - at
    if not -exact_places <= power < whole_digits { return none }
    units += i128(digit) * power_of_ten(power + exact_places)
  }

  prove Int(10).power(37) == limit by { unfold Int(10).power(37) 38 }

  units
}

// Why the first invariant of `units_in` survives each digit.
proof fn one_more_digit(units: Int, number: Int, shift: Int, digit: Int) {
  claim if is_scaled(units, number, shift) and (digit == 0 or shift > 0) {
    is_scaled(units + digit * Int(10).power(shift - 1), 10 * number + digit, shift - 1)
  }
}

fn power_of_ten(exponent: Int) -> i128 {
  claim result == Int(10).power(exponent)

  var power: i128 = 1
  for done in 0..exponent {
    invariant power == Int(10).power(done)

    power *= 10
  }

  power
}

// The size of one step in the last place that's shown.
table step(places: Places) -> i128 {
  0 => one
  1 => one / 10
  2 => one / 100
  3 => one / 1_000
  4 => one / 10_000
  5 => one / 100_000
  6 => one / 1_000_000
}

// Returns the nearest whole number of steps. A half goes away from zero, as in a spreadsheet.
pub fn steps_in(value: Amount, places: Places) -> i128 {
  // A figure is never off by more than half of its last place.
  claim -step(places) <= 2 * (result * step(places) - value) <= step(places)
  claim rounds_to(value, places, result)

  size = step(places)
  if value < 0 { -((size / 2 - value) / size) } else { (value + size / 2) / size }
}

pub fn is_exact_at(value: Amount, places: Places) -> Bool { value % step(places) == 0 }

pub fn rounded_text(value: Amount, places: Places) -> Text {
  // The digits that are shown are those of the rounded value, with as many places as were asked
  // for.
  claim shows(result, steps_in(value, places), places)

  with_point(steps_in(value, places), places)
}

// Writes every digit of an amount, or of the gap between two.
pub fn exact_text(units: i128) -> Text { with_point(units, exact_places).without_trailing_zeros() }

fn with_point(steps: i128, places: Size) -> Text {
  claim shows(result, steps, places)

  place_point(steps < 0, "{steps}".trim_prefix("-"), places)
}

// Writes a number of steps, of any size, from its sign and its digits.
pub fn place_point(is_negative: Bool, magnitude: Str, places: Size) -> Text {
  claim if are_digits(magnitude) and (value_of_digits(magnitude, 10) > 0 or not is_negative) {
    shows(result, value_of_digits(magnitude, 10) * if is_negative { -1 } else { 1 }, places)
  }

  sign = if is_negative { "-" } else { "" }
  digits = magnitude.pad_start(places + 1, '0')
  point = digits.size - places
  proof zeros_add_nothing(places + 1 - magnitude.char_count(), magnitude)
  if places == 0 { "{sign}{digits}" } else { "{sign}{digits[..point]}.{digits[point..]}" }
}

// What a written number means. These share no code with the functions above.

spec fn are_digits(bytes: [u8]) -> Bool {
  every byte in bytes { '0' <= byte <= '9' }
}

// Whether `units` is `number` times ten to the power of `shift`, which may be negative.
spec fn is_scaled(units: Int, number: Int, shift: Int) -> Bool {
  if shift >= 0 {
    units == number * Int(10).power(shift)
  } else {
    units * Int(10).power(-shift) == number
  }
}

// Returns the digits on each side of the point.
spec fn sides(number: [u8]) -> ([u8], [u8]) {
  (left, right) = number[Int(number.get(0) is some('-' | '+'))..].cut('.')
  (left, right else [])
}

// "-9.45e2" is the whole number 945, negated, with its point moved 2 places left and 2 right.
pub spec fn spells(text: [u8], value: Int) -> Bool {
  (number, suffix) = text.cut('e')
  exponent = parsed_int(suffix else "0") else return false
  (left, right) = sides(number)
  magnitude = if number.get(0) == '-' { -value } else { value }
  left.size + right.size > 0
    and are_digits(left + right)
    and is_scaled(magnitude, value_of_digits(left + right, 10), exponent - right.size + 22)
}

// Up to 15 digits before the point and 22 after, with no exponent.
pub spec fn is_plain_decimal(text: [u8]) -> Bool {
  (left, right) = sides(text)
  not text.has('e')
    and are_digits(left + right)
    and left.size + right.size > 0
    and left.size <= 15
    and right.size <= 22
}

// "-0.50" shows -50 steps at 2 places.
pub spec fn shows(text: [u8], steps: Int, places: Int) -> Bool {
  start = Int(steps < 0)
  point = if places == 0 { text.size } else { text.size - places - 1 }
  if places < 0 or point <= start { return false }
  digits = text[start..point] + text[text.size - places..]
  (steps >= 0 or text[0] == '-')
    and (places == 0 or text[point] == '.')
    and are_digits(digits)
    and value_of_digits(digits, 10) == max(steps, -steps)
}

proof fn zeros_add_nothing(count: Int, digits: [u8]) {
  claim value_of_digits(repeated_byte('0', count) + digits, 10) == value_of_digits(digits, 10)
}

// The nearest number of steps, or of two that are as near, the one that's further from zero.
pub spec fn rounds_to(value: Int, places: Int, steps: Int) -> Bool {
  size = Int(10).power(22 - places)
  excess = 2 * (steps * size - value)
  if value < 0 { -size <= excess < size } else { -size < excess <= size }
}
