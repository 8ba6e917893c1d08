import ./trial { claims_in, corrected, trial, trial_csv, why }

test "a claim isn't moved to another row or column because its own has gone" {
  text = each(
    "For maturity, Avalon was earlier than Brio.",
    "Maturity: Avalon was earlier than Brio.",
    "Avalon matured in 280 days and was earlier than Brio.",
    "In straw yield, Avalon outyielded Brio.",
    "Avalon (late) outyielded Brio.",
  )
  expect claims_in(text, trial()) == ["?"]
}

test "a claim isn't moved if what has gone was called 10.1 or Harvest" {
  text = each(
    "Brio lodged, but 10.1 was later than Avalon.",
    "At harvest, Avalon was earlier than Brio.",
  )
  expect claims_in(text, trial()) == ["?"]
}

test "a claim isn't checked on one measure if it's introduced by another" {
  loaded = corrected(trial_csv, "Protein (%)", "Straw yield")
  expect claims_in(each("In straw yield,", "Straw yield:") + " Avalon outyielded Brio.", loaded)
    == ["?"]
}

test "an aside doesn't hide the measure that a claim is about" {
  text = each(
    "In straw yield, however, Avalon outyielded Brio.",
    "Avalon outyielded Brio (straw yield 5.1 vs. 4.2).",
  )
  expect claims_in(text, corrected(trial_csv, "Protein (%)", "Straw yield")) == ["?"]
}

test "a claim with several doubts gives the reason that comes first in the reader's order" {
  (text, reason) = each(
    ("In the untreated plots Avalon outyielded Brio.", "After “untreated”"),
    ("At harvest, Avalon was almost earlier than Brio.", "“almost” isn't in the table"),
    ("At harvest, Avalon was 4 cm earlier than Brio.", "Say which: Heading."),
    ("For maturity, Avalon was earlier than Brio.", "Say which: Heading."),
    ("For height, Avalon outyielded Brio by 4 cm.", "The margin isn't in the unit"),
    ("For height, like Cora, Avalon outyielded Brio.", "“like Cora” may be part"),
    ("For height, Avalon outyielded Brio (untreated yield 5.1).", "“For height” may be part"),
    ("Avalon outyielded Brio (untreated yield 5.1) and height.", "It may be about “untreated"),
    ("Avalon outyielded Brio, as did Cora, and in height.", "“in height” may be part"),
  )
  expect why(text, corrected(trial_csv, "Protein (%)", "Untreated yield")).starts_with(reason)
}

test "a variant isn't named if the claim's own column is only a guess" {
  loaded = corrected(trial_csv, "Protein (%)", "Heading vigour")
  (verb, reason) = each(("headed", "After “vigour”"), ("was", "Say which: Heading."))
  expect why("Despite low vigour, Avalon {verb} earlier than Brio.", loaded).starts_with(reason)
}
