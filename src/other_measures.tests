import ./trial { full_trial, verdicts_on }

test "a claim about two measures is uncheckable, though a year or a figure follows one" {
  text = each(
    "Avalon had the highest yield and protein in 2026.",
    `Avalon had the highest yield and protein at {Avalon | Yield (t/ha) | 1} t/ha and {Avalon | Protein (%) | 1}%.`,
    "Avalon was higher than Brio in yield and protein in 2026.",
    "Brio and Cora were similar in yield and height in 2026.",
    "Cora was the shortest, and yield in 2026 and protein were highest in Brio.",
  )
  expect verdicts_on(text, full_trial()) == [:uncheckable]
}
