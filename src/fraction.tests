import ./amount { Places }

fn numbers(text: Str) -> List<Amount> {
  text.words().map(word => amount.parse(word) else panic("{word} isn't a number"))
}

fn shown(form: Form, firsts: Str, seconds: Str, places: Size) -> Text? {
  (try between(form, numbers(firsts), numbers(seconds))).rounded(places).text()
}

test "a gap has no sign, and a percent is of the second value" {
  expect shown(:gap, "9.862", "9.417", 3) == "0.445" and shown(:gap, "9.417", "9.862", 2) == "0.45"
  expect shown(:percent_gap, "9.862", "9.417", 1) == "4.7"
  expect shown(:percent_gap, "9.417", "9.862", 1) == "4.5"
  expect shown(:share, "9.862", "9.417 8.703", 1) == "108.9"
  expect shown(:gap, "-1", "-3 -4", 1) == "2.5" and shown(:share, "-1", "8", 0) == "-13"
}

test "there's no percent of a value that isn't above zero, and no mean of nothing" {
  expect shown(each(:percent_gap, :share), "1", each("0", "-2", "1 -1"), 0) is none
  expect shown(:gap, "", "1", 0) is none and shown(:gap, "1", "", 0) is none
}

test "a mean isn't rounded on the way" {
  // The gap is a third of the last place that a result has under 0.5.
  expect shown(:gap, "1", "0.5 0.5 0.5000000000000000000001", 0) == "0"
  expect shown(:gap, "1", "0.5 0.5 0.5", 0) == "1"
}

test "the largest results don't overflow" {
  largest = "999999999999999.9999999999999999999999"
  expect shown(:gap, "-{largest}", "{largest} ".repeat(500), 0) == "2000000000000000"
  expect shown(:share, largest, "1e-22", 6) == "{"9".repeat(37)}00.000000"
}

test "a gap from zero is rounded just as a result is" (value: Amount, places: Places) {
  gap = between(:gap, [value], [0]) else panic("two results have a gap")
  expect gap.rounded(places).text() == amount.rounded_text(value.abs(), places)
  expect gap.unrounded() == amount.exact_text(value.abs())
}

test "an explanation doesn't pass off a rounded value as exact" {
  expect between(:share, numbers("2"), numbers("3"))?.unrounded() == "about 66.666667"
}

test "a number is read with the places that it's written to" {
  text = each("0", "7", "0.40", "1200.000000000000000000000000001")
  expect Rounded.parse(text)?.text() == text
  expect Rounded.parse(each("", ".4", "4.", "1.2.3", "-1", "1,2", "2 June")) is none
}
