// An everyday comparison of a variety is uncheckable, whatever the variety is called, whether or
// not it's in the table, and wherever the line breaks. The words here are those of README.md.
import ./review
import ./trial {
  corrected, corrected_csv, explanation, results_of, small_csv, small_trial, verdicts_on, wordings,
  wrappings,
}

const verbs = """
  beat|beats|has beaten|is beating|outperform|outperforms|outperformed|is outperforming|out-performed
  exceed|exceeds|exceeded|is exceeding|surpass|surpasses|surpassed|is surpassing
  """

const adjectives = """
  better|best|worse|worst|poorer|poorest|superior|inferior|top|different|Best|**best**|top-ranked
  the most even|the least even|among the most even|one of the least even|on a par
  """

// X is a variety.
fn comparisons() -> List<Text> {
  (verb, adjective) = (verbs.replace("\n", "|"), adjectives.replace("\n", "|"))
  wordings(["X |It is true that X ", verb, " the control."])
    + wordings(["It |No variety |Its yield ", verb, " X."])
    + wordings(["X was |Avalon outyielded Brio; X was ", adjective, "."])
    + wordings(["Yield was ", adjective, " with X."])
    + wordings(["X |It ", "did not differ|differs|differed|is differing", " from X."])
    + wordings([
      "There was no |Avalon outyielded Brio, and the ",
      "difference|differences",
      " was 0.4 t/ha for X.",
    ])
    + wordings([
      "It yielded ",
      "above |below ",
      "|both Brio and |that of |the yield of |the new variety ",
      "X.",
    ])
    + wordings([
      "X yielded ",
      "above|below",
      " the mean.| the trial mean.| the site average.| the control mean.| the long-term average.|-average.| the mean yield.| all the others.",
    ])
}

fn is_uncheckable(text: Str, loaded: Results) -> Bool {
  verdicts_on(text, loaded).has(:uncheckable)
}

test "an everyday comparison is uncheckable, whether it's true or false" {
  text = each(
    "Cora beat Avalon.",
    "Avalon beat Cora.",
    "Cora had the best yield.",
    "Cora did not differ significantly from Avalon in yield.",
    "Cora yielded above the trial mean.",
    "Zora was the top yielder.",
  )
  expect verdicts_on(text, small_trial()) == [:uncheckable]
}

test "an everyday word isn't listed unless it may compare a variety" {
  text = each("The best plots were sown in October.", "Avalon is described below.")
  expect verdicts_on(text, small_trial()).is_empty()
}

test "an everyday comparison doesn't hide a false claim" {
  text = "Brio was the best, but Cora outyielded Avalon."
  expect verdicts_on(text, small_trial()) == [:untrue]
}

test "a variety called Superior isn't a comparison" {
  loaded = corrected(small_csv, "Cora", "Superior")
  expect verdicts_on("Avalon outyielded Superior.", loaded) == [:holds]
  expect verdicts_on("Superior was sown in October.", loaded).is_empty()
}

test "a word between above or below and its variety doesn't hide the comparison" {
  text = "Cora ranked below only Avalon. Cora yielded above the control, Brio."
  expect verdicts_on(text, small_trial()) == [:uncheckable, :uncheckable]
}

test "every everyday comparison of a variety is uncheckable" {
  name = each("Cora", "101", "A", "x7", "Red Fife", "St. Ives", "Superior")
  rows = each(name, "Elan", "{name} (C),1,1,1\n{name} (D)", "Trial mean,1,1,1\n{name}")
  loaded = corrected(small_csv, "Cora", rows)
  texts = comparisons().map(text => text.replace("X", name))
  expect texts.filter(text => not is_uncheckable(text, loaded)) == []
}

test "a line break doesn't hide an everyday comparison" {
  loaded = corrected(small_csv, "Cora", each("Cora", "Elan"))
  texts = comparisons().flat_map(text => wrappings(text.replace("X", "Cora")))
  expect texts.filter(text => not is_uncheckable(text, loaded)) == []
}

test "above and below are noticed however they lead on to a variety or a mean" {
  loaded = results_of(small_csv + each("", "\nTrial mean,9,88,11"))
  leads: List<Str> = ["Cora yielded ", "above |below ", "|only |even |either |both ", "|that of "]
  varieties = "Brio.|the new variety Brio.|its parent Brio.|the control, Brio.|the control (Brio)."
  means =
    "their mean.|our five-year mean.|last year's county mean.|regional average.|long-term average."
  texts = wordings(leads + [each(varieties, means)])
  expect texts.filter(text => not is_uncheckable(text, loaded)) == []
}

// Otherwise a reader that listed every sentence would pass the tests above.
test "words such as “best” and “below” aren't listed if they compare no variety" {
  loaded = results_of(small_csv + each("", "\nTrial mean,9,88,11"))
  text = each(
    "Best results came from early sowing.",
    "Differences were small.",
    "Rainfall was above average.",
    "The trial mean exceeded 9 t/ha.",
    "The rain beat down\n\nAvalon was sown in October.",
    "The one to beat\n\nAvalon was sown in October.",
    "The best plots\nAvalon was sown in October.",
    "As shown below, Avalon was sown in October.",
    "The table below lists Avalon.",
    "The table below also lists Avalon.",
    "The table below only lists Avalon.",
    "As noted below the table, Avalon was sown in October.",
    "See above for Avalon.",
    "Avalon is described below. Brio is not.",
    "Avalon is described below the table.",
    "Avalon was sown below the road and Brio in the field.",
    "It was below zero when Avalon was sown.",
    "Avalon lodged in most plots, and in at least one badly.",
    "Avalon performed well, and was exceedingly even.",
  )
  expect review.findings(text, loaded).is_empty()
}

test "a word such as “best” isn't listed if it's used as a name from the table" {
  (row, name, text) = each(
    ("Cora", "Top Gun", "Avalon outyielded Top Gun."),
    ("Cora", "Best (C)", "Best was the shortest."),
    ("Cora", "Mean of top ten", "Avalon outyielded the mean of top ten."),
    ("Protein (%)", "Top weight (g)", "Brio had the highest top weight."),
    (
      "LSD",
      "Least significant difference",
      "For Avalon, the least significant difference was 0.35.",
    ),
  )
  expect not is_uncheckable(text, corrected(small_csv, row, name))
  expect is_uncheckable(text, small_trial())
}

test "a name doesn't hide the same word when it compares" {
  loaded =
    corrected(corrected_csv(small_csv, "Cora", "Superior"), "LSD", "Least significant difference")
  text = each(
    "Superior was superior.",
    "There was no significant difference between Avalon and Brio.",
    "Avalon was the least even.",
  )
  expect is_uncheckable(text, loaded)
}

test "a false claim stays false beside any everyday comparison" {
  loaded = small_trial()
  for text in wordings([
    "Brio was ",
    adjectives.replace("\n", "|"),
    ", but Cora had a higher yield than Avalon.",
  ])
      + wordings(["The one to ", verbs.replace("\n", "|"), "\n\nCora outyielded Avalon."])
      + ["The one to beat\nCora outyielded Avalon."] {
    expect review.findings(text, loaded).last()?.verdict() == :untrue
  }
}

test "the explanation quotes the words, and suggests a wording that's checked" {
  (text, quote) = each(
    ("Cora beat Avalon.", "beat"),
    ("Cora out-performed Avalon.", "out-performed"),
    ("Better yields came from Cora.", "Better"),
    ("Cora was one of the most even.", "the most"),
    ("Cora was on a\npar with Brio.", "on a par"),
    ("Cora yielded above Brio.", "above"),
  )
  loaded = small_trial()
  [(:uncheckable, line)] = explanation(text, loaded) else panic("it has one line")
  [_, quoted_words, suggested] =
    line.split_text("“").map(part => part.cut_text("”").0) else panic("it has two quotations")
  expect quoted_words == quote
  lettered = results_of("Variety,Yield\nA,2\nB,1\nLSD,1")
  expect review.findings(suggested, lettered)[0].verdict() is :holds | :untrue
}

test "an echo of an everyday comparison is uncheckable too" {
  expect verdicts_on("Cora beat Avalon. So did Brio.", small_trial())
    == [:uncheckable, :uncheckable]
}
