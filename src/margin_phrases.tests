// Wherever a margin stands, a wrong one mustn't pass. Other numbers mustn't be taken for one.
import ./trial { control_trial, passing, verdicts_on, wordings }

// Each wording, with the number that's right in place of N.
const checked: List<(Str, Str)> = [
  ("Avalon outyielded Brio by N.", "0.4"),
  ("Avalon outyielded Brio (by N t/ha).", "0.4"),
  ("Avalon outyielded Brio (by about N t/ha; P < 0.05) and was taller than Cora.", "0.4"),
  ("Avalon outyielded Brio (9.4 t/ha) by N t/ha (Table 2).", "0.4"),
  ("Avalon outyielded Brio, the control, by N t/ha.", "0.4"),
  ("Avalon outyielded Brio, which lodged, by N t/ha.", "0.4"),
  ("Avalon outyielded Brio – by N t/ha – but lodged.", "0.4"),
  ("Avalon outyielded Brio by 0.4 t/ha (by N%).", "5"),
  ("Avalon outyielded Brio by 0.4 t/ha, by N%.", "5"),
  ("Avalon outyielded Brio by a clearly N t/ha.", "0.4"),
  ("Avalon yielded 9.9 t/ha, N t/ha more than Brio.", "0.4"),
  ("Avalon yielded 9.9 t/ha (N t/ha more than Brio).", "0.4"),
  ("Avalon had a N% higher yield than Brio.", "5"),
  ("Avalon had N t/ha of yield more than Brio.", "0.4"),
  ("Brio was outyielded by N t/ha by Avalon.", "0.4"),
  ("Brio was taller by N cm than Avalon.", "7"),
  ("Brio was taller (by N cm) than Avalon.", "7"),
  ("Brio was N cm (8%) taller than Avalon.", "7"),
  ("Brio was 7 cm (N%) taller than Avalon.", "8"),
  ("Brio was N cm (Table 2) taller than Avalon.", "7"),
  ("Brio was N cm significantly taller than Avalon.", "7"),
  ("Brio was at least N cm taller than all the others.", "4"),
  ("Brio was the tallest by N cm.", "5"),
  ("Brio was N cm the tallest.", "5"),
  ("Cora was the shortest, by N%.", "7"),
  ("Brio was the tallest at 95 cm and N days later than Avalon.", "4"),
  ("Avalon was N cm shorter and 4 days earlier than Brio.", "7"),
  ("Avalon was 7 cm shorter and N days earlier than Brio.", "4"),
  ("Avalon was taller than Cora by N cm and 4 days earlier than Brio.", "7"),
  ("Avalon was taller than Cora by 7 cm and N days earlier than Brio.", "4"),
  ("Brio was 7, N and 5 cm taller than Avalon, Cora and Dunlin respectively.", "13"),
  ("Brio was taller than Avalon and Cora by 7 and N.", "13"),
  ("Avalon outyielded Brio and Cora by 0.4 (5%) and 0.6 t/ha (N%).", "6"),
  ("Avalon outyielded Brio and Cora, by 5 and N%, respectively.", "6"),
  ("Avalon outyielded Brio by 0.4 t/ha, Cora by N t/ha and Dunlin by 1.2 t/ha.", "0.6"),
  ("Avalon outyielded Cora (by 0.6 t/ha) and the control (by N t/ha).", "0.4"),
  ("Avalon outyielded Brio by 5% (N t/ha).", "0.4"),
  ("Avalon outyielded Brio by N% (0.4 t/ha).", "5"),
  ("Avalon outyielded Brio, by 5% (about N t/ha), but lodged.", "0.4"),
  ("Avalon outyielded Brio (by 5% [N t/ha]).", "0.4"),
  ("Dunlin yielded 12% (N t/ha) less than Avalon.", "1.2"),
  ("Cora was the shortest, by 7% (N cm).", "7"),
  ("Avalon outyielded Brio by 5% (0.4 t/ha) and Cora by 6% (N t/ha).", "0.6"),
  ("Avalon outyielded Brio and Cora by 5% (0.4 t/ha) and 6% (N t/ha).", "0.6"),
  ("Avalon outyielded Brio, Cora and Dunlin by 5 (N t/ha), 6 (0.6 t/ha) and 13%.", "0.4"),
]

test "a margin is checked wherever it stands" {
  (wording, right) = each(checked)
  expect verdicts_on(wording.replace("N", right), control_trial()) == [:holds]
  for wrong in ["30", "0", `{Dunlin | Height (cm) | 0}`] {
    expect verdicts_on(wording.replace("N", wrong), control_trial()) == [:untrue]
  }
}

test "a line break doesn't hide a wrong margin" {
  expect passing(control_trial(), checked.map(((wording, _)) => wording.replace("N", "30"))) == []
}

test "nothing between by and a wrong margin hides it" {
  expect passing(
    control_trial(),
    wordings([
      "Brio was taller than Avalon",
      " |, |, but |, and |, which lodged, |, but lodged, | but not Brio, |, which was the earliest, ",
      "by |by, on average, |by: |by -|by >|by from 7 to |by a height of |by 7 cm, |by 7 cm or |by 7-",
      "30 cm.",
    ]),
  ) == []
}

test "brackets don't hide a wrong margin, though more words are passed over in them" {
  expect passing(
    control_trial(),
    wordings([
      "Brio was taller than Avalon (by ",
      "a margin of |a gap of about |< |height |a ",
      "30 cm).|30 cm margin).",
    ]),
  ) == []
}

test "nothing between a wrong margin and its comparing word hides it" {
  expect passing(
    control_trial(),
    wordings([
      "Brio was |Brio lodged but was |Brio outyielded Dunlin and was |Brio was by ",
      "30|30.0 cm|30% and 7 cm|30 to 7 cm|30 cm (8%)|7 cm (30%; P < 0.05)|-7 cm",
      " |, on average, | (a lot) | in height ",
      "taller than Avalon.",
    ]),
  ) == []
}

test "a right number doesn't pass in another unit, or for another measure or claim" {
  expect passing(control_trial(), [
    "Avalon was earlier than Brio (by 4 weeks).",
    "Brio was taller than Avalon by 7 in.",
    "Brio was 6.7 in taller than Avalon.",
    "Avalon had a higher yield than Brio (by 5% in protein).",
    "Avalon had a higher yield than Brio, by 5% in protein.",
    "Dunlin was later than Brio, which was the tallest, by 5.",
    "Avalon was shorter and earlier than Brio, by 4.",
    "Brio by 30% was 7 and 13 cm taller than Avalon and Cora.",
    "Brio was the 5 tallest.",
    "Brio was the tallest; by 5, Avalon outyielded Cora.",
    "Avalon outyielded Brio and Cora by 0.4 t/ha and Dunlin by 0.6 and 1.2 t/ha.",
  ]) == []
}

test "a number that isn't a margin isn't checked" {
  text = each(
    "Avalon outyielded Brio, and the gap was 3 t/ha.",
    "Avalon outyielded Brio (30%).",
    "Avalon outyielded Brio by 5% (9.9 vs 9.4 t/ha).",
    "Avalon outyielded Brio by 5% (9.9 t/ha vs 9.4 t/ha).",
    "Avalon outyielded Brio by 5% (Table 2).",
    "Avalon outyielded Brio by 5% (20 plots).",
    "Avalon outyielded Brio by 5% (3.0).",
    "Avalon outyielded Brio by 0.4 t/ha (3 t/ha).",
    "Avalon outyielded Brio by 0.4 (3 t/ha).",
    "Avalon outyielded Brio by 5% (0.4 t/ha) (3 t/ha).",
    "Avalon yielded 105% (3 t/ha), 0.4 t/ha more than Brio.",
    "Avalon outyielded Brio by 0.4 t/ha (P < 30%).",
    "Avalon outyielded Brio by far, at 3 t/ha.",
    "Avalon outyielded Brio, but Cora lodged by 30%.",
    "Avalon outyielded Brio, but Cora lodged (by 30%).",
    "Avalon yielding 3 t/ha outyielded Brio.",
    "Avalon yielded 3 t/ha, significantly more than Brio.",
    "Avalon (3 t/ha) yielded more than Brio.",
    "Avalon was the highest by yield, at 3 t/ha.",
    "Brio was at 30 cm the tallest.",
    "Brio was at 30 cm clearly taller than Avalon.",
    "Brio was in 2026 taller than Avalon.",
    "Brio stood 30 cm with a higher protein than Avalon.",
    "By 5 June, Brio was taller than Avalon.",
    "By 2026, Avalon outyielded Brio.",
    "By October 2026, Avalon outyielded Brio.",
  )
  expect verdicts_on(text, control_trial()) == [:holds]
}

test "the words that go with a margin mean nothing without one" {
  text = each(
    "Avalon had the highest yield, at about 9.9 t/ha.",
    "Avalon at least outyielded Brio.",
    "Avalon and Brio outyielded Dunlin, respectively.",
  )
  expect verdicts_on(text, control_trial()) == [:uncheckable]
}
