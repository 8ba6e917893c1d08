import ./trial { claims_in, corrected, trial, trial_csv }

test "words around a claim that may change it put it in doubt" {
  text = each(
    "Avalon outyielded Brio, but not significantly.",
    "Avalon outyielded Brio (not significant).",
    "Avalon outyielded Brio and the untreated control.",
    "Avalon outyielded all the others, except Brio.",
    "Avalon was higher than Brio in yield and protein.",
    "Apart from Brio, however, Avalon was the tallest.",
    "Of the early varieties, Avalon was the tallest.",
    "The data don't show that Avalon outyielded Brio.",
    "Avalon outyielded Brio, as did Cora.",
    "Avalon outyielded Brio, and so did Elan.",
    "Avalon outyielded Brio, but Cora did not.",
    "Avalon outyielded Brio or was taller.",
    "Avalon's parent lodged but outyielded Brio.",
    "Avalon lodged, but the control stood and was taller than Brio.",
    "Avalon lodged but, however, Elan stood and was taller than Brio.",
    "Brio lodged, and no variety outyielded Avalon.",
    "Brio lodged, and the highest yield was 9.4 t/ha.",
  )
  expect claims_in(text, trial()) == ["?"]
}

test "words before a claim that may add a variety to it, or disown it, put it in doubt" {
  other = each("Cora", "Elan", "101", "landrace", "the control")
  text = each(
    "Like {other}, Avalon outyielded Brio.",
    "Avalon, like {other}, outyielded Brio.",
    "Avalon (unlike {other}) outyielded Brio.",
    "Avalon, as well as {other}, outyielded Brio.",
    "We failed to show that Avalon outyielded {other}.",
    "Nobody found that Avalon outyielded {other}.",
    "It is false, however, that Avalon outyielded {other}.",
    "Supposedly, Avalon outyielded {other}.",
  )
  expect claims_in(text, trial()) == ["?"]
}

test "a comma doesn't hide the words that disown a claim" {
  expect claims_in("The results do not, however, show that Avalon outyielded Brio.", trial())
    == ["?"]
}

test "a remark inside a list of subjects doesn't drop the first of them" {
  expect claims_in("Cora, which lodged, and Avalon outyielded Brio.", trial()) == ["?"]
}

test "brackets aren't skipped just because they have a number" {
  aside = each(
    "and Cora, 9.3 t/ha",
    "and Elan, 9.3 t/ha",
    "and landrace, 9.3 t/ha",
    "and 101",
    "and the control, 9.3 t/ha",
    "and all the others, by 0.3 t/ha",
    "and in protein, by 0.3%",
    "only in 1 plot",
    "P > 0.05",
    "2025",
  )
  expect claims_in("Avalon outyielded Brio ({aside}).", trial()) == ["?"]
}

test "a comparison isn't passed over as an observation" {
  expect claims_in("Brio outyielded KWS Dune and was well ahead of Avalon.", trial()) == ["?"]
}

test "a variety that has left the table isn't passed over as an observation" {
  text = each(
    "Avalon outyielded Brio, which lodged, and Harvest.",
    "Avalon outyielded Brio and 10.1.",
    "Avalon outyielded Brio (late drilled).",
  )
  expect claims_in(text, corrected(trial_csv, "Brio", "Brio (early drilled)")) == ["?"]
}
