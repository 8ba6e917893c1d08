import ./trial { corrected, results_of, small_csv, small_trial, trial, trial_csv, verdicts_on }

test "each sentence with a claim gets a verdict" {
  text = "It rained. Avalon outyielded Brio. Brio outyielded Cora. Brio had more protein than Cora."
  expect verdicts_on(text, trial()) == [:holds, :untrue, :uncheckable]
}

test "a false claim outweighs an uncheckable one" {
  expect verdicts_on("Brio outyielded Avalon and had more protein than Cora.", trial()) == [:untrue]
}

test "a sentence that echoes a claim is uncheckable" {
  other = each("Cora", "Elan", "101")
  echo = each(
    "So did {other}.",
    "{other} did the same.",
    "{other} did too.",
    "{other} was too.",
    "{other} did not.",
    "{other}, however, did not.",
    "In Norfolk, {other} did likewise.",
    "But not {other}.",
    "Nor did {other}.",
    "The same was true of {other}.",
  )
  expect verdicts_on("Avalon outyielded Brio. {echo}", trial()) == [:holds, :uncheckable]
  expect verdicts_on("Avalon lodged. {echo}", trial()).is_empty()
}

test "a heading or a remark after a claim isn't an echo" {
  next = each(
    "Cora",
    "Cora lodged too.",
    "Cora did well.",
    "Sowing was not later than usual.",
    "Cora was the control.",
    "Cora and KWS Dune",
    "Cora was too tall.",
    "The same drill was used.",
    "Cora has a red chaff.",
  )
  expect verdicts_on("Avalon outyielded Brio.\n{next}", trial()) == [:holds]
}

test "a missing figure makes its sentence uncheckable" {
  expect verdicts_on(
    `Cora had {Cora | Protein (%) | 1}%. Brio had {Brio | Protein (%) | 1}%.`,
    trial(),
  ) == [:uncheckable]
}

test "the places that a figure shows make no difference" {
  places = each(0..=6)
  text = "Avalon (\{Avalon | Yield (t/ha) | {places}}) outyielded Brio (\{Brio | Yield (t/ha) | {places}})."
  expect verdicts_on(text, trial()) == [:holds]
    and verdicts_on(text, corrected(trial_csv, "9.45", "9.449")) == [:untrue]
}

type Tenths = Int where 0 <= it <= 6

fn cell(value: Tenths?) -> Text {
  if value is some(tenths) { "0.{tenths}" } else { "NA" }
}

// The model works on whole tenths, from the words of the spec.
fn beats(a: Int, b: Int, threshold: Int) -> Bool { a - b >= max(threshold, 1) }

fn expected(is_true: Bool) -> Verdict {
  if is_true { :holds } else { :untrue }
}

test "from CSV and prose to verdicts, as a plain model has it" (
  a: Tenths?,
  b: Tenths?,
  c: Tenths?,
  lsd: Tenths?,
) {
  loaded =
    results_of("Variety,Yield\nB,{cell(b)}\nA,{cell(a)}\nMean,9\nLSD,{cell(lsd)}\nC,{cell(c)}")
  var pair = List.filled(4, Verdict.uncheckable), ranking = List.filled(3, Verdict.uncheckable)
  if (a, b, lsd) is (some(x), some(y), some(t)) {
    pair = [
      beats(x, y, t),
      beats(y, x, t),
      not beats(x, y, t),
      not beats(x, y, t) and not beats(y, x, t),
    ].map(expected)
    if c is some(z) {
      ranking =
        [beats(x, max(y, z), t), beats(min(y, z), x, t), not beats(max(y, z), x, t)].map(expected)
    }
  }

  expect verdicts_on(
    "A outyielded B. A yielded less than B. A did not outyield B. A was similar in yield to B.",
    loaded,
  ) == pair
  expect verdicts_on(
    "A had the highest yield. A had the lowest yield. A was among the highest in yield.",
    loaded,
  ) == ranking
}

test "a variety isn't among the highest because it's named with the one that beat it" {
  expect verdicts_on("Avalon and Brio were among the highest yielding.", trial()) == [:untrue]
  expect verdicts_on("Avalon and Cora were among the earliest.", trial()) == [:holds]
}

test "a result that isn't in the table isn't made up from one that looks like it" {
  (text, heading) = each(
    ("Avalon was later than Brio.", "Plant height at 60 DAS (cm)"),
    ("Avalon had a higher seed yield than Brio.", "Tuber yield"),
    ("Avalon had a higher maturity score than Brio.", "Days to maturity"),
    ("Avalon outyielded the trial mean.", "Yield"),
  )
  loaded = results_of("Variety,{heading}\nAvalon,9\nBrio,5\nMean (controls),5\nLSD,1")
  expect verdicts_on(text, loaded) == [:uncheckable]
}

test "a short sentence that leans on the one before it isn't overlooked" {
  next = each("Cora did as well.", "It was also taller.")
  expect verdicts_on("Avalon outyielded Brio. {next}", trial()) == [:holds, :uncheckable]
}

test "an everyday comparison is uncheckable, whether it's true or false" {
  text = each(
    "Cora beat Avalon.",
    "Avalon beat Cora.",
    "Cora had the best yield.",
    "Cora did not differ significantly from Avalon in yield.",
    "Cora yielded above the trial mean.",
    "Zora was the top yielder.",
  )
  expect verdicts_on(text, small_trial()) == [:uncheckable]
}

test "an everyday word isn't listed unless it may compare a variety" {
  text = each("The best plots were sown in October.", "Avalon is described below.")
  expect verdicts_on(text, small_trial()).is_empty()
}

test "an everyday comparison doesn't hide a false claim" {
  text = "Brio was the best, but Cora outyielded Avalon."
  expect verdicts_on(text, small_trial()) == [:untrue]
}

test "a variety called Superior isn't a comparison" {
  loaded = corrected(small_csv, "Cora", "Superior")
  expect verdicts_on("Avalon outyielded Superior.", loaded) == [:holds]
  expect verdicts_on("Superior was sown in October.", loaded).is_empty()
}

fn with_bare_units(first: Str) -> Results {
  corrected(small_csv, "Yield (t/ha),Height (cm),Protein (%)", "{first},\"Height, cm\",Protein %")
}

test "a unit without brackets doesn't hide its column" {
  loaded = with_bare_units("Yield t/ha")
  text = "Avalon outyielded Brio. Avalon had the highest yield. Brio was taller than Avalon."
  expect verdicts_on(text, loaded) == [:holds, :holds, :holds]
  expect verdicts_on("Cora outyielded Brio.", loaded) == [:untrue]
  expect figures.render(`{Avalon | Yield t/ha | 1} {Avalon | Yield (t/ha) | 1}`, loaded)
    == "9.9 [missing]"
  expect verdicts_on("Avalon outyielded Brio.", with_bare_units("Straw yield t/ha"))
    == [:uncheckable]
}

const max_row = "\nMax,9.862,95.0,12.41"

test "Max, Min and Range are quoted, and not ranked" {
  loaded = results_of("{small_csv}{max_row}\nMin,8.9,81.7,11.24\nRange,0.962,13.3,1.17")
  expect verdicts_on("Avalon had the highest yield. Cora had the lowest yield.", loaded)
    == [:holds, :holds]
  expect figures.render(`{Max | Yield (t/ha) | 2}`, loaded) == "9.86"
}

test "Max by itself is an oat" {
  text = "Avalon had the highest yield. Max outyielded Brio."
  expect verdicts_on(text, results_of(small_csv + max_row)) == [:untrue, :holds]
}

test "rows that sum up the varieties change no verdict, and can only be quoted" (
  a: Tenths,
  b: Tenths,
  c: Tenths,
  style: u8,
  is_first: Bool,
) {
  spellings: List<(Str, Str, Str)> = [
    ("Max", "Min", "Range"),
    ("MAX", "min", "range"),
    ("Max.", "Min.", "Range (max-min)"),
    ("Max (n=3)", "Min (n=3)", "RANGE"),
  ]
  (top, bottom, range) = spellings[style % spellings.size]
  (high, low) = (max(a, max(b, c)), min(a, min(b, c)))
  rows = [("A", a), ("B", b), ("C", c), (top, high), (bottom, low)].map(
    ((name, value)) => "{name},0.{value},2026-06-1{value}\n"
  )
  (varieties, summary) =
    (rows[..3].join(""), "{rows[3..].join("")}{range},0.{high - low},{high - low}\n")
  start = "Variety,Yield,Heading\nLSD,0.1,1\n"
  loaded = results_of(start + if is_first { summary + varieties } else { varieties + summary })

  text = "A had the highest yield. A had the lowest yield. A was among the latest. A was the earliest. A outyielded all the others."
  expect verdicts_on(text, loaded) == verdicts_on(text, results_of(start + varieties))
  for name in [top, bottom, range] {
    expect verdicts_on("A outyielded {name}", loaded) == [:uncheckable]
  }

  quotes = [top, bottom, range].map(name => "\{{name} | Yield | 1} \{{name} | Heading | 0}")
  expect figures.render(quotes.join(", "), loaded)
    == "0.{high} 1{high} June, 0.{low} 1{low} June, 0.{high - low} {high - low}"
  expect loaded.warnings.is_empty()
}

test "no variety is dropped from the ranking because its name is like a summary's" {
  (name, others) = each(
    ("Max", ""),
    ("Min", ""),
    ("Max", "Range"),
    ("Max", "Min 2"),
    ("Min", "Max 2"),
    ("Max 2", "Max,Min"),
    ("Max (oat)", "Max,Min"),
    ("Maxé", "Min"),
    ("Ranger", ""),
    ("Range 7", ""),
  )
  rows =
    others.split(',').filter(other => not other.is_empty()).map(other => "\n{other},1").join("")
  loaded = results_of("Variety,Yield\nLSD,1\nAvalon,5\nBrio,1\n{name},9{rows}")
  expect verdicts_on("Avalon had the highest yield.", loaded) == [:untrue]
}

test "a word between above or below and its variety doesn't hide the comparison" {
  text = "Cora ranked below only Avalon. Cora yielded above the control, Brio."
  expect verdicts_on(text, small_trial()) == [:uncheckable, :uncheckable]
}
