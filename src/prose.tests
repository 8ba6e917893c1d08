test "the marks are taken out, and their places kept" {
  expect of("é.{mark} b{mark}{mark}") == Prose { text: "é. b", marks: [3, 5, 5] }
  expect of("a \{dis{mark}missed} b") == Prose { text: "a  b", marks: [2, 2] }
}

test "braces that don't make an exact mark are words" {
  text = each(`{Dismissed}`, `{ dismissed }`, `{dismissed`, `dismissed}`, "")
  expect of(text) == Prose { text, marks: [] }
}

test "offsets in the report and the prose agree" (has_marks: List<Bool>) {
  found = of(has_marks.map(is_mark => if is_mark { mark } else { "a" }).join(""))
  var in_report: Size = 0, in_prose: Size = 0
  for is_mark in has_marks {
    size = if is_mark { mark.size } else { 1 }
    for inside in 0..size { expect found.from_report(in_report + inside) == in_prose }
    if not is_mark {
      expect found.to_report(in_prose) == in_report
      in_prose += 1
    }

    in_report += size
  }

  expect found.from_report(in_report) == in_prose and found.to_report(in_prose) == in_report
}
