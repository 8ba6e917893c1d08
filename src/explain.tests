import ./trial { corrected, results_of, trial, trial_csv, why }

test "a verdict comes with its unrounded evidence" {
  expect why("Avalon outyielded Brio.", corrected(trial_csv, "9.45", "9.449"))
    == "Yield (t/ha): Avalon higher than Brio? Avalon 9.449, Brio 9.1: gap 0.349, threshold 0.35."
  expect why("Avalon was earlier than Cora.", trial())
    == "Heading: Avalon earlier than Cora? Avalon 2026-06-02, Cora 2026-06-03: gap 1, threshold 2."
}

test "a ranking is restated in the author's terms" {
  expect why("Cora was not among the tallest.", trial())
    .contains("Cora not among the highest in the trial?")
}

test "the evidence is the pair that decides" {
  (text, pair) = each(
    ("Brio was the tallest.", "Brio 95, KWS Dune 90"),
    ("Avalon was the shortest.", "Avalon 88, Cora 81"),
    ("Brio did not outyield Cora or KWS Dune.", "Brio 9.1, KWS Dune 8.4"),
    ("Brio was not the highest in yield.", "Brio 9.1, Avalon 9.45"),
    ("Avalon, Brio and Cora were similar in height.", "Brio 95, Cora 81"),
  )
  expect why(text, trial()).contains(pair)
}

test "an uncheckable claim says what's missing" {
  expect why("Brio had the highest protein.", trial()).ends_with("Cora has no result.")
  expect why("Avalon outyielded Brio.", corrected(trial_csv, "0.35", ""))
    .ends_with("The column has no threshold.")
  expect why("A had the highest yield.", results_of("Variety,Yield\nA,1\nLSD,1"))
    .ends_with("no other variety.")
}

test "a missing figure says whether it lacks its row, its column or its result" {
  expect why(`{Elan | Heading | 0}`, trial()) == "The table has no row for Elan."
  expect why(`{Cora | Oil | 0}`, trial()) == "The table has no column for Oil."
  expect why(`{Cora | Protein (%) | 0}`, trial()) == "Cora has no result for Protein (%)."
}

test "the false claim in a sentence comes first" {
  expect why("Avalon outyielded Brio and was the tallest.", trial()).starts_with("Height")
}
