import ./trial { Tenths, corrected, demo_csv, results_of, trial, trial_csv, verdicts_on }

test "each sentence with a claim gets a verdict" {
  text = "It rained. Avalon outyielded Brio. Brio outyielded Cora. Brio had more protein than Cora."
  expect verdicts_on(text, trial()) == [:holds, :untrue, :uncheckable]
}

test "a false claim outweighs an uncheckable one" {
  expect verdicts_on("Brio outyielded Avalon and had more protein than Cora.", trial()) == [:untrue]
}

test "a missing figure makes its sentence uncheckable" {
  expect verdicts_on(
    `Cora had {Cora | Protein (%) | 1}%. Brio had {Brio | Protein (%) | 1}%.`,
    trial(),
  ) == [:uncheckable]
}

test "the places that a figure shows make no difference" {
  places = each(0..=6)
  text = "Avalon (\{Avalon | Yield (t/ha) | {places}}) outyielded Brio (\{Brio | Yield (t/ha) | {places}})."
  expect verdicts_on(text, trial()) == [:holds]
    and verdicts_on(text, corrected(trial_csv, "9.45", "9.449")) == [:untrue]
}

test "a variety isn't among the highest because it's named with the one that beat it" {
  expect verdicts_on("Avalon and Brio were among the highest yielding.", trial()) == [:untrue]
  expect verdicts_on("Avalon and Cora were among the earliest.", trial()) == [:holds]
}

test "the rest are all the others, even one that the sentence has already ranked" {
  text = "Dunlin was later than the rest. Dunlin was the latest, and Brio was later than the rest."
  expect verdicts_on(text, results_of(demo_csv)) == [:holds, :untrue]
}

fn cell(value: Tenths?) -> Text {
  if value is some(tenths) { "0.{tenths}" } else { "NA" }
}

// The model works on whole tenths, from the words of the spec.
fn beats(a: Int, b: Int, threshold: Int) -> Bool { a - b >= max(threshold, 1) }

fn expected(is_true: Bool) -> Verdict {
  if is_true { :holds } else { :untrue }
}

test "from CSV and prose to verdicts, as a plain model has it" (
  a: Tenths?,
  b: Tenths?,
  c: Tenths?,
  lsd: Tenths?,
) {
  loaded =
    results_of("Variety,Yield\nB,{cell(b)}\nA,{cell(a)}\nMean,9\nLSD,{cell(lsd)}\nC,{cell(c)}")
  var pair = List.filled(4, Verdict.uncheckable), ranking = List.filled(3, Verdict.uncheckable)
  if (a, b, lsd) is (some(x), some(y), some(t)) {
    pair = [
      beats(x, y, t),
      beats(y, x, t),
      not beats(x, y, t),
      not beats(x, y, t) and not beats(y, x, t),
    ].map(expected)
    if c is some(z) {
      ranking =
        [beats(x, max(y, z), t), beats(min(y, z), x, t), not beats(max(y, z), x, t)].map(expected)
    }
  }

  expect verdicts_on(
    "A outyielded B. A yielded less than B. A did not outyield B. A was similar in yield to B.",
    loaded,
  ) == pair
  expect verdicts_on(
    "A had the highest yield. A had the lowest yield. A was among the highest in yield.",
    loaded,
  ) == ranking
}
