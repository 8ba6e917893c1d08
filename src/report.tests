import ./trial { corrected, results_of, trial, trial_csv }

const draft = `Avalon ({Avalon | Yield (t/ha) | 1}) outyielded Brio.  Brio was the tallest. Cora was the latest.`

fn listed(report: Report) -> List<Text> {
  report.problems().map(finding => "{report.status(finding)}: {report.wording(finding)}")
}

test "a reload updates the figures, and lists what's no longer true" {
  var report = Report.new(draft, trial())
  expect listed(report) == ["not true: Cora was the latest."]
  report.reload(corrected(trial_csv, "9.45,88", "9.21,"))
  expect report.text == draft and report.former_figures.values() == ["9.5"]
  expect listed(report) == [
    "no longer true: Avalon (9.2) outyielded Brio.",
    "no longer checkable: Brio was the tallest.",
    "not true: Cora was the latest.",
  ]
}

test "what a reload breaks goes to the top of the list" {
  var report =
    Report.new("It was the latest. Cora was the tallest. Avalon outyielded Brio.", trial())
  report.reload(corrected(trial_csv, "9.45", "9.2"))
  expect report.problems().map(finding => report.status(finding))
    == ["no longer true", "not true", "uncheckable"]
}

test "a claim can fail though no figure changes" {
  var report = Report.new(draft, trial())
  report.reload(corrected(trial_csv, "0.35", "0.36"))
  expect report.former_figures.is_empty() and listed(report)[0].starts_with("no longer true")
}

test "a sentence stays marked through later reloads, until it's true again" {
  var report = Report.new(draft, trial())
  report.reload(corrected(trial_csv, "9.45", "9.2"))
  report.reload(corrected(trial_csv, "9.45", "9.3"))
  expect listed(report)[0] == "no longer true: Avalon (9.3) outyielded Brio."
  report.reload(trial())
  expect listed(report).size == 1
}

test "rewording a sentence checks it again" {
  var report = Report.new("Brio outyielded Cora.", trial())
  report.splice(5, 15, "was similar in yield to")
  expect report.text == "Brio was similar in yield to Cora." and listed(report).is_empty()
}

test "a dismissal hides a claim on a variety that has gone, but not once it's back and false" {
  var report =
    Report.new(`Brio had more protein than Cora.{dismissed}`, corrected(trial_csv, "Cora", "Elan"))
  expect listed(report).is_empty()
  report.reload(trial())
  expect listed(report) == ["uncheckable: Brio had more protein than Cora."]
  report.reload(corrected(trial_csv, "NA", "13"))
  expect listed(report) == ["not true: Brio had more protein than Cora."]
  report.reload(corrected(trial_csv, "NA", "11"))
  expect report.is_dismissed_at(0)

  // It's remembered as having been true, though it's off the list in between.
  report.reload(corrected(trial_csv, "Cora", "Elan"))
  expect listed(report).is_empty()
  report.reload(corrected(trial_csv, "NA", "13"))
  expect listed(report) == ["no longer true: Brio had more protein than Cora."]
}

test "a dismissed ranking is listed if any variety lacks its result" {
  report = Report.new(`Brio had the highest protein.{dismissed}`, trial())
  expect listed(report) == ["uncheckable: Brio had the highest protein."]
}

test "a claim that's uncheckable with nothing missing can be dismissed" {
  (text, loaded) = each(
    ("Avalon was 5% earlier than Brio.", trial()),
    ("Avalon had the highest yield.", results_of("Variety,Yield\nAvalon,9\nLSD,1")),
  )
  expect listed(Report.new(text, loaded)) == ["uncheckable: {text}"]
  expect listed(Report.new(text + `{dismissed}`, loaded)).is_empty()
}

test "a dismissed sentence that's reworded into a false one is listed" {
  var report = Report.new(`Brio beat Avalon.{dismissed}`, trial())
  report.splice(5, 9, "outyielded")
  expect listed(report) == ["not true: Brio outyielded Avalon."] and not report.is_dismissed_at(0)
}

test "a sentence that echoes a dismissed one is still listed" {
  report = Report.new(`Avalon beat Brio.{dismissed} So did Cora.`, trial())
  expect listed(report) == ["uncheckable: So did Cora."]
}
