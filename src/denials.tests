import ./report { Report }
import ./trial { control_trial_with, full_trial, verdicts_on }

test "a denial is read across “however”" {
  (text, verdict) = each(
    ("Avalon did not, however, outyield Brio.", "untrue"),
    ("Brio did not, however, have the highest protein.", "untrue"),
    ("Brio did not, however, outyield Avalon.", "holds"),
  )
  expect verdicts_on(text, full_trial()).map(found => found.name) == [verdict]
}

test "it's listed when a reload makes it false" {
  var report =
    Report.new("Avalon did not, however, outyield Brio.", control_trial_with("9.862", "9.7"))
  expect report.problems().is_empty()
  report.reload(full_trial())
  expect report.problems().map(finding => report.status(finding)) == ["no longer true"]
}

test "a false denial doesn't pass with another interruption" {
  text = each(
    "Brio was not, on average, taller than Cora.",
    "Avalon did not, in 2026, outyield Brio.",
    "Avalon has not yet outyielded the control.",
  )
  expect verdicts_on(text, full_trial()) == [:uncheckable]
}
