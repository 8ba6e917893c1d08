import ./trial { brief, claims_in, corrected, trial, trial_csv }
import ./vocabulary { Vocabulary }

// Returns how a sentence of one clause is read, or why it can't be.
fn reading(text: Str, loaded: Results) -> Text {
  [clause] = clauses.split(text, sentences.split(text, Vocabulary.new(loaded))[0].tokens)
    else panic("it isn't one clause")
  brief(read(text, clause, Context {}, loaded) catch doubt { return doubt.reason }, loaded)
}

test "each way to say that one variety yielded more is read alike" {
  text = each(
    "Avalon outyielded Brio.",
    "Avalon (9.4 t/ha) significantly out-yielded the control Brio by 0.3 t/ha.",
    "Avalon yielded more than Brio.",
    "Avalon had a much higher grain yield than Brio.",
    "Avalon's yield was higher than Brio's.",
    "The yield of Avalon was higher than that of Brio.",
    "Yield was higher in Avalon than in Brio.",
    "In this trial Avalon was higher yielding compared to Brio.",
  )
  expect reading(text, trial()) == "Avalon higher Brio: Yield"
}

test "each kind of comparison is read with its varieties and its measure" {
  (text, expected) = each(
    ("Brio was outyielded by Avalon.", "Brio lower Avalon: Yield"),
    ("Brio had less protein than the mean.", "Brio lower Trial mean: Protein"),
    ("Brio was 7 cm taller than Avalon and Cora.", "Brio higher Avalon+Cora: Height"),
    ("Cora was shorter than all the others.", "Cora lower all: Height"),
    ("Avalon was earlier than KWS Dune.", "Avalon lower KWS Dune: Heading"),
    ("Brio headed 4 days later than Avalon.", "Brio higher Avalon: Heading"),
    ("Brio was similar in yield to Cora.", "Brio similar Cora: Yield"),
    ("Brio was similar to Cora in days to heading.", "Brio similar Cora: Heading"),
    ("Brio and Cora had similar yields.", "Brio+Cora similar each other: Yield"),
    ("Avalon was the highest-yielding variety.", "Avalon higher all: Yield"),
    ("Avalon had the highest yield of any variety this year.", "Avalon higher all: Yield"),
    ("The lowest protein came from Avalon.", "Avalon lower all: Protein"),
    ("Avalon and Cora were the earliest to head.", "Avalon+Cora lower all: Heading"),
    ("Brio was among the tallest.", "Brio not_lower all: Height"),
    ("Brio had one of the lowest yields.", "Brio not_higher all: Yield"),
    ("Brio didn't outyield Avalon or Cora.", "Brio NOT higher Avalon+Cora: Yield"),
    ("Neither Brio nor Cora was the tallest.", "Brio+Cora NOT higher all: Height"),
    ("Cora was no earlier than Avalon.", "Cora NOT lower Avalon: Heading"),
  )
  expect reading(text, trial()) == expected
}

test "a word that isn't understood is never skipped" {
  (text, word) = each(
    ("Brio had the second highest yield.", "second"),
    ("Brio almost outyielded Cora.", "almost"),
    ("Brio failed to outyield Cora.", "failed"),
    ("Avalon outyielded Brio Gold.", "Gold"),
    ("Avalon had a higher straw yield than Brio.", "straw"),
    ("Avalon flowered earlier than Brio.", "flowered"),
    ("Avalon outyielded Brio last year.", "last year"),
  )
  expect reading(text, trial()) == "“{word}” isn't in the table or the vocabulary."
}

test "a comparison that could be taken two ways isn't read" {
  (text, reason) = each(
    ("It outyielded Brio.", "name the variety"),
    ("No variety outyielded Avalon.", "which variety this is about"),
    ("Avalon was taller.", "a variety to compare with"),
    ("Avalon was similar in yield.", "a variety to compare with"),
    ("Avalon and Brio were similar in yield to the entry.", "a variety to compare with"),
    ("Avalon and Brio were similar in yield to the control.", "one variety to be marked"),
    ("Avalon yielded more than 9 t/ha with Brio at 8 t/ha.", "which varieties"),
    ("Avalon outyielded Avalon.", "with itself"),
    ("Avalon was higher than Brio.", "needs to name a measure"),
    ("Avalon yielded more protein than Brio.", "more than one measure"),
    ("Avalon yielded earlier than Brio.", "dates or days"),
    ("Avalon was not much taller than Brio.", "denied"),
    ("Avalon was not taller than any other variety.", "denied"),
    ("Avalon outyielded one of the Brio.", "which varieties"),
    ("Avalon was no more than 2 cm taller than Brio.", "a clause of its own"),
    ("The tallest of Brio and Cora was 95 cm.", "whole trial"),
  )
  expect reading(text, trial()).contains(reason)
}

test "familiar words in another order aren't taken for a familiar claim" {
  text = each(
    "Cora lodged but was comparable in yield with Avalon and Brio.",
    "Avalon and Brio were comparable in yield with the control.",
    "Cora lodged but had the highest yield compared with Avalon.",
    "Cora lodged but with Avalon outyielded Brio.",
    "Avalon was outyielded compared with Brio.",
    "Avalon yielded more than 120% of Brio.",
    "Avalon was not the tallest control.",
  )
  expect claims_in(text, trial()) == ["?"]
}

test "a passive isn't turned round" {
  expect claims_in("Avalon was outyielded by both of the others.", trial())
    == ["Avalon lower all: Yield"]
}

test "a measure is only implied if one column fits" {
  loaded = corrected(trial_csv, "Protein (%)", "Maturity (days)")
  expect reading("Avalon was earlier than Brio.", loaded)
    == "Say which: Heading or Maturity (days)."
  expect reading("Avalon matured earlier than Brio.", loaded) == "Avalon lower Brio: Maturity"
  expect reading("Avalon outyielded Brio.", corrected(trial_csv, "Yield", "Straw yield"))
    == "It needs to name a column for yield."
}
