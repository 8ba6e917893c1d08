fn number(text: Str) -> Amount { parse(text) else panic("{text} isn't a number") }

test "a gap is exact" { expect number("9.45") - number("9.1") == number("0.35") }

test "the usual ways to write a number are read" {
  expect parse("+12") == whole(12) and parse("12.") == whole(12) and parse("0012.00") == whole(12)
  expect parse("1.2E+1") == whole(12) and parse("-120e-1") == whole(-12)
  expect exact_text(number(".5")) == "0.5"
  expect exact_text(number("9.423333333333334")) == "9.423333333333334"
  expect exact_text(number("100")) == "100" and exact_text(0) == "0"
}

test "text that isn't a plain number is refused" {
  expect parse(each("", "-", ".", "9.4a", "1,200", "1.2.3", "--1", "-+1", "1e", "e5", "NaN"))
    is none
}

test "a number that doesn't fit is refused, and not rounded" {
  expect parse("999999999999999.9999999999999999999999") is not none
  expect parse(each("1000000000000000", "1e-23", "1e99999999999")) is none
}

test "a half rounds away from zero" {
  expect rounded_text(number("9.45"), 1) == "9.5" and rounded_text(number("-9.45"), 1) == "-9.5"
  expect rounded_text(number("9.4499999999"), 1) == "9.4"
  expect rounded_text(number("9.96"), 1) == "10.0" and rounded_text(number("0.5"), 0) == "1"
  expect rounded_text(number("-0.04"), 1) == "0.0" and rounded_text(number("0.05"), 3) == "0.050"
}

test "an amount reads back from its exact text" (value: Amount) {
  expect parse(exact_text(value)) == value
}

test "a figure's text is within half a step of its value" (millionths: i32, places: Places) {
  value = number("{millionths}e-6")
  error = number(rounded_text(value, places)) - value
  expect -number("0.5e-{places}") <= error <= number("0.5e-{places}")
}
