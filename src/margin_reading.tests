import ./explain
import ./judge { Verdict }
import ./report { Report }
import ./trial {
  control_csv, control_trial, corrected, demo_csv, explanation, results_of, verdicts_on, why,
}

test "a right margin is true" {
  text = each(
    "Avalon outyielded Brio by 0.4 t/ha (5%).",
    "Avalon outyielded Brio by 5% (0.4 t/ha).",
    "Dunlin yielded 12% (1.2 t/ha) less than Avalon.",
    "Avalon outyielded Brio by at least 4% (0.3 t/ha).",
    `Avalon outyielded Brio by 5% ({Avalon vs Brio (C) | Yield (t/ha) | 2} t/ha).`,
    "Avalon outyielded the control by about 0.45 t/ha.",
    "The control was 7 cm taller than Avalon.",
    "Avalon headed 4 days earlier than Brio.",
    "Dunlin yielded 12% less than Avalon.",
    "Dunlin was outyielded by Avalon by 13%.",
    "Brio had 1.2 percentage points more protein than Avalon.",
    "Avalon outyielded Brio and Cora by 0.4 and 0.6 t/ha, respectively.",
    "Avalon outyielded all the others by at least 0.4 t/ha.",
    "Avalon had the highest yield, by 0.4 t/ha.",
    "Avalon and Brio outyielded Dunlin by at least 0.7.",
    "Brio was about 7 and 13 cm taller than Avalon and Cora.",
    "Brio was 7 taller than Avalon.",
    "Brio had 1 point more protein than Avalon.",
    "Brio outyielded Dunlin by 0.7 t/ha but not Cora.",
    `Avalon outyielded Brio by {Avalon % vs controls | Yield (t/ha) | 1}%.`,
  )
  expect verdicts_on(text, control_trial()) == [:holds]
}

test "a wrong margin is not true" {
  text = each(
    "Avalon outyielded Brio by 0.5 t/ha.",
    "Avalon outyielded Brio by 0.40 t/ha.",
    "Avalon outyielded Brio by 0 t/ha.",
    "Avalon outyielded Brio by 0.4 t/ha (30%).",
    "Avalon outyielded Brio by 5% (3 t/ha).",
    "Avalon outyielded Brio by at least 0.45 t/ha.",
    "Avalon outyielded Brio by at least 0.4 t/ha (5%).",
    "Dunlin yielded 13% less than Avalon.",
    "Avalon outyielded Brio and Cora by 0.4 t/ha.",
    "Brio outyielded Cora by 0.1 t/ha.",
    `Avalon outyielded Brio by {Avalon vs Cora | Yield (t/ha) | 1} t/ha.`,
    "Avalon outyielded Brio and Cora by 0.6 and 0.4 t/ha.",
    "Avalon outyielded all the others by 0.4 t/ha.",
    "Dunlin was outyielded by Avalon by 12%.",
    `Avalon outyielded Brio by {Avalon % vs controls | Yield (t/ha) | 1}.`,
  )
  expect verdicts_on(text, control_trial()) == [:untrue]
}

test "a margin that can't be judged is uncheckable, and the explanation says why" {
  (text, reason) = each(
    ("Brio had 1.2% more protein than Avalon.", "“percentage points”"),
    ("Brio had 1.2 points (10%) more protein than Avalon.", "“percentage points”"),
    ("Brio had 0.6 points more protein than Cora.", "Cora has no result."),
    ("Avalon outyielded Brio by 445 kg/ha.", "isn't"),
    ("Avalon outyielded Brio by 5% (4 cm).", "the unit of Yield (t/ha)"),
    ("Avalon outyielded Brio by 5% (4 weeks).", "the unit of Yield (t/ha)"),
    ("Avalon outyielded Brio by 5% (445 kg/ha).", "can't be checked"),
    ("Avalon outyielded Brio by 5% (-0.4 t/ha).", "can't be checked"),
    ("Avalon outyielded Dunlin by 1 to 2 t/ha.", "“1 to 2 t/ha” can't be checked"),
    ("Avalon yielded -0.4 t/ha more than Brio.", "can't be checked"),
    ("Avalon outyielded Brio by 0,445 t/ha.", "“0,445” can't be checked"),
    ("Brio did not outyield Cora by 2 t/ha.", "in a denial"),
    ("Brio was similar in yield to Cora by 0.1 t/ha.", "in a denial"),
    ("Avalon was among the highest in yield by 0.4 t/ha.", "in a denial"),
    ("Avalon outyielded Brio and was 7 cm higher than Cora.", "the unit of Yield (t/ha)"),
    ("Avalon outyielded Brio by 0.4 points.", "the unit of Yield (t/ha)"),
    ("Avalon headed 4% earlier than Brio.", "no percent of a date"),
    ("Avalon outyielded Brio by 0.4 and 0.6 t/ha.", "for each named rival"),
    ("Avalon and Brio outyielded Dunlin by 1.2 and 0.7 t/ha.", "for each named rival"),
    ("Avalon outyielded the others by 0.4, 0.6 and 1.2 t/ha.", "for each named rival"),
    (`Avalon outyielded Brio by {Avalon vs Zora | Yield (t/ha) | 1}.`, "figure is missing"),
    (`Avalon was earlier than Brio by {Avalon | Heading | 0}.`, "“2 June” can't be checked"),
    ("By 0.4 t/ha, Avalon outyielded Brio.", "which claim “0.4 t/ha” is the margin of"),
  )
  (verdict, line) = explanation(text, control_trial())[0]
  expect verdict is :uncheckable and line.contains(reason)
}

test "the explanation of a wrong margin gives the right number" {
  (margin, correction) = each(
    ("Brio by 3.0 t/ha", "Brio (C) is 0.4, not 3.0."),
    ("Brio by 0 t/ha", "Brio (C) is 0.4, not 0."),
    ("Brio by at least 0.45 t/ha", "Brio (C) is 0.445, not at least 0.45."),
    ("Brio by 0.4 t/ha (30%)", "Brio (C) is 5%, not 30%."),
    ("Brio by 5% (3.0 t/ha)", "Brio (C) is 0.4, not 3.0."),
    ("Brio and Cora by 0.4 t/ha", "Cora is 0.6, not 0.4."),
    ("Dunlin and Cora by at least 2 t/ha", "Cora is 1, not at least 2."),
  )
  expect why("Avalon outyielded {margin}.", control_trial())
    .ends_with("The margin between Avalon and {correction}")
}

test "the margin of a shared ranking has to be right for each of its subjects" {
  loaded = results_of(demo_csv)
  expect verdicts_on("Brio and Dunlin were the latest, by at least 3 days.", loaded) == [:holds]
  exact = "Brio and Dunlin were the latest, by 3 days."
  expect verdicts_on(exact, loaded) == [:untrue]
  expect why(exact, loaded).ends_with("The margin between Dunlin and Cora is 6, not 3.")
}

test "a gap is in its column's own unit" {
  (heading, wording, verdict) = each(
    ("Yield (kg/ha)", "yielded 1,200 kg/ha more", Verdict.holds),
    ("Yield kg/ha", "yielded 1200 kg/ha more", Verdict.holds),
    ("Yield (t/ha at 15% moisture)", "yielded 1200 t/ha (150%) more", Verdict.holds),
    ("Yield", "yielded 1200 t/ha more", Verdict.uncheckable),
    ("Yield (kg/ha)", "yielded 1200 t/ha more", Verdict.uncheckable),
    ("Yield (% of controls)", "yielded 1200 points more", Verdict.holds),
    ("Yield (% of controls)", "yielded 150% more", Verdict.uncheckable),
    ("Protein%", "had 150% more protein", Verdict.uncheckable),
    ("Days to heading", "was 1200 days (150%) later", Verdict.holds),
    ("Heading (DAS)", "was 1200 days later", Verdict.holds),
    ("Heading date (weeks)", "was 1200 days later", Verdict.uncheckable),
    ("Vigour at 30 days", "had 1200 days more vigour at 30 days", Verdict.uncheckable),
  )
  loaded = results_of("Variety,{heading}\nAvalon,2000\nBrio,800\nLSD,1")
  expect verdicts_on("Avalon {wording} than Brio.", loaded) == [verdict]
}

test "after a reload, a typed margin is no longer true, and a linked one follows" {
  text = `Avalon outyielded Brio by 0.4 t/ha. Avalon outyielded the control by {Avalon vs controls | Yield (t/ha) | 1} t/ha.`
  var report = Report.new(text, control_trial())
  expect report.findings.map(finding => report.status(finding)) == ["true", "true"]

  report.reload(corrected(control_csv, "9.862", "10.1"))
  expect report.findings.map(finding => "{report.status(finding)}: {report.wording(finding)}") == [
    "no longer true: Avalon outyielded Brio by 0.4 t/ha.",
    "true: Avalon outyielded the control by 0.7 t/ha.",
  ]
  expect explain.lines(report.findings[0], report.loaded)[0].1.ends_with("is 0.7, not 0.4.")

  report.reload(corrected(control_csv, "9.862", "9.7"))
  expect report.findings.map(finding => report.status(finding))
    == ["no longer true", "no longer true"]
  expect report.text == text
}
