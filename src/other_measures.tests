import ./trial { control_csv, corrected, full_trial, verdicts_on }

test "a claim about two measures is uncheckable, though a year or a figure follows one" {
  text = each(
    "Avalon had the highest yield and protein in 2026.",
    `Avalon had the highest yield and protein at {Avalon | Yield (t/ha) | 1} t/ha and {Avalon | Protein (%) | 1}%.`,
    "Avalon was higher than Brio in yield and protein in 2026.",
    "Avalon had the highest yield and protein in the trial drilled in Norfolk.",
    "Cora lodged, and with a yield of 9.4 t/ha and a protein of 12.4%, Brio was the highest.",
    "Avalon was highest at 9.9 t/ha in yield and at 11.2% in protein.",
    "Brio and Cora were similar in yield and height in 2026.",
    "Cora was the shortest, and yield in 2026 and protein were highest in Brio.",
  )
  expect verdicts_on(text, full_trial()) == [:uncheckable]
}

const tails: List<Str> = [
  "",
  " in 2026",
  " in the 2026 trial",
  " in Norfolk",
  " at Cambridge",
  " at 3 sites",
  " when drilled early",
  " in plots that were drilled early",
  " harvested in 2026",
  " recorded in 2026",
  " at 11.2%",
  " of 11.2%",
  " 11.2%",
  " (11.2%)",
  ", at 11.2%,",
  " with 11.2%",
  ` at {Avalon | Protein (%) | 1}%`,
]

// M and N are the measures. Returns the sentences that are given a verdict.
fn judged(wording: Str) -> List<Text> {
  loaded = full_trial()
  tails
    .flat_map(
      first => tails.map(
        second => wording.replace("N", "protein{second}").replace("M", "yield{first}")
      )
    )
    .filter(text => verdicts_on(text, loaded) != [:uncheckable])
}

test "a claim about two measures is uncheckable, wherever they stand and whatever follows them" {
  wording = each(
    "Avalon had the highest M and N.",
    "Avalon had the highest M, and also N.",
    "Avalon had the highest M, N and an earlier heading than Brio.",
    "Avalon had the highest M and N, but lodged.",
    "Avalon was higher than Brio in M and in N.",
    "Avalon was higher than Brio in M but also in N.",
    "Avalon was higher than Brio in M (also in N).",
    "Brio did not have the highest M and N.",
    "Brio and Cora were similar in M and N.",
    "Both M and N were highest in Brio.",
    "Cora lodged, and M and N were highest in Brio.",
    "Cora lodged, and M and, on average, N were highest in Brio.",
    "Cora was the shortest; M and N were highest in Brio.",
    "Cora lodged, but in M and in N, Brio was higher than Avalon.",
  )
  expect judged(wording) == []
}

test "a year or a figure doesn't hide a measure that leads up to a claim" {
  text = each(
    "In straw yield in 2026, Avalon outyielded Brio.",
    "Straw yield in 2026: Avalon outyielded Brio.",
    "Brio yielded 9.4 t/ha and had a straw yield of 12.4, both higher than Avalon.",
  )
  expect verdicts_on(text, corrected(control_csv, "Protein (%)", "Straw yield")) == [:uncheckable]
}

// Otherwise a reader that doubted every second measure would pass the tests above.
test "another measure can have a result or a claim of its own" {
  text = each(
    "Avalon had the highest yield in 2026.",
    "Avalon had the highest yield, and protein was highest in Brio.",
    "Avalon had the highest yield, with a protein of 11.2%.",
    "Avalon had the highest yield, with protein at 11.2% and height at 88 cm.",
    "Avalon had the highest yield, with a protein of 11.2%, and height was greatest in Brio.",
    "Avalon had the highest yield and a protein of 11.2%.",
    "Avalon had the highest yield, at 11.2% protein.",
    "Avalon had the highest yield; protein 11.2%.",
    "Avalon had the highest yield (protein 11.2%).",
    "Avalon had the highest yield, and protein was 11.2%.",
    "Avalon had the highest yield, but protein suffered.",
    "Avalon outyielded Brio: yield 9.9 t/ha.",
    "Brio was the tallest, yielding 9.4 t/ha.",
    "Yielding 9.4 t/ha, Brio was the tallest.",
    "At 95 cm in height, Brio outyielded Dunlin.",
    "Yield results in 2026: Avalon outyielded Brio.",
    "Yields were good, and protein was highest in Brio.",
    "Yield ranged from 8.7 to 9.9 t/ha, and protein was highest in Brio.",
    "Yield varied, and protein was highest in Brio.",
  )
  expect verdicts_on(text, full_trial()) == [:holds]
}
