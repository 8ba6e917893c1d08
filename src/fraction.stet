// Exact gaps and percents. A mean or a percent needn't end at any decimal place, so each is kept as
// a fraction until it's rounded.
import big { Integer, Nat }
import ./amount { Amount }

// `percent_gap` is the gap as a percent of the second value, and `share` is the first value as one.
pub table Form | sign: Str {
  gap          | "vs"
  percent_gap  | "% vs"
  share        | "% of"
}

pub type Fraction { pub readonly top: Integer, pub readonly bottom: Integer }
  claim @bottom.value() > 0

// A number as it's written. 0.40 is 40 steps at 2 places.
pub data Rounded { steps: Integer, places: Size }

// Compares the mean of `firsts` with the mean of `seconds`. Returns none if either has no values,
// or for a percent of a mean that isn't above zero.
pub fn between(form: Form, firsts: [Amount], seconds: [Amount]) -> Fraction? {
  claim (result is not none) == is_defined(form, firsts, seconds)
  claim if result is some(value) {
    value.top.value() == exact_top(form, firsts, seconds)
      and value.bottom.value() == exact_bottom(form, firsts, seconds)
  }

  if firsts.is_empty() or seconds.is_empty() { return none }

  // Both means are multiplied by both counts, which makes them whole.
  first = total(firsts).mul_int(seconds.size)
  second = total(seconds).mul_int(firsts.size)
  if form is not :gap and second.sign() <= 0 { return none }
  match form {
    :gap => Fraction {
      top: first.sub(second).abs(),
      bottom: Integer.from_i128(amount.whole(1)).mul_int(firsts.size).mul_int(seconds.size),
    }
    :percent_gap => Fraction { top: first.sub(second).abs().mul_int(100), bottom: second }
    :share => Fraction { top: first.mul_int(100), bottom: second }
  }
}

fn total(values: [Amount]) -> Integer {
  claim result.value() == values.sum()

  var sum = Integer.from_int(0)
  for value in values { sum = sum.add(Integer.from_i128(value)) }

  sum
}

fn times_power_of_ten(number: Integer, exponent: Size) -> Integer {
  claim result.value() == number.value() * Int(10).power(exponent)

  var product = copy number
  for done in 0..exponent {
    invariant product.value() == number.value() * Int(10).power(done)

    product = product.mul_int(10)
  }

  product
}

// A half goes away from zero, as it does for a result.
pub fn Fraction.rounded(self, places: Size) -> Rounded {
  claim result.places == places
  claim result.steps.value() == nearest(@top.value(), @bottom.value(), places)

  steps = times_power_of_ten(@top, places).div_rounded(@bottom, :half_up)
    else panic("a fraction's bottom is above zero")
  Rounded { steps, places }
}

// Returns -1, 0 or 1, as the exact value is below, at or above a number.
pub fn Fraction.compare(self, number: Rounded) -> Int {
  claim (result >= 0)
    == (@top.value() * Int(10).power(number.places) >= number.steps.value() * @bottom.value())

  times_power_of_ten(@top, number.places).compare(number.steps.mul(@bottom))
}

// Writes it for an explanation, to as many places as a result can have.
pub fn Fraction.unrounded(self) -> Text {
  exact = @rounded(amount.exact_places)
  if @compare(exact) == 0 { return exact.text().without_trailing_zeros() }
  "about {@rounded(amount.max_places).text()}"
}

pub fn Rounded.text(self) -> Text {
  claim amount.shows(result, @steps.value(), @places)

  amount.place_point(@steps.negative, @steps.magnitude.decimal(), @places)
}

// Reads digits with at most one point, which has digits on both sides.
pub fn Rounded.parse(text: Str) -> Rounded? {
  claim if result is some(number) { amount.shows(text, number.steps.value(), number.places) }

  (whole, after_point) = text.cut('.')
  if whole.is_empty() or after_point == "" { return none }
  decimals = after_point else ""
  steps = try Nat.parse_decimal("{whole}{decimals}")
  Rounded { steps: steps.to_integer(), places: decimals.size }
}

// The rules, in exact arithmetic. They share no code with the functions above. With sums A and B of
// n and m values, the means differ by (Am - Bn) / nm, and the second is Bn / nm.

pub spec fn is_defined(form: Form, firsts: [Amount], seconds: [Amount]) -> Bool {
  firsts.size > 0 and seconds.size > 0 and (form is :gap or seconds.sum() > 0)
}

pub spec fn exact_top(form: Form, firsts: [Amount], seconds: [Amount]) -> Int {
  difference = firsts.sum() * seconds.size - seconds.sum() * firsts.size
  match form {
    :gap => max(difference, -difference)
    :percent_gap => 100 * max(difference, -difference)
    :share => 100 * firsts.sum() * seconds.size
  }
}

pub spec fn exact_bottom(form: Form, firsts: [Amount], seconds: [Amount]) -> Int {
  if form is :gap {
    firsts.size * seconds.size * 10_000_000_000_000_000_000_000
  } else {
    seconds.sum() * firsts.size
  }
}

// The number of steps that's nearest to top / bottom, with a half going away from zero.
pub spec fn nearest(top: Int, bottom: Int, places: Int) -> Int {
  if bottom <= 0 { return 0 }
  scaled = top * Int(10).power(places)
  if scaled < 0 {
    -((bottom - 2 * scaled) / (2 * bottom))
  } else {
    (bottom + 2 * scaled) / (2 * bottom)
  }
}
