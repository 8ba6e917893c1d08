import ./trial { corrected, trial, trial_csv }

fn texts(text: Str) -> List<Text> {
  split(text, Vocabulary.new(corrected(trial_csv, "Cora", "St. Ives")))
    .map(sentence => text[sentence.start..sentence.end])
}

fn terms(text: Str) -> List<Term> {
  split(text, Vocabulary.new(trial()))[0].tokens.map(token => token.term)
}

test "a sentence ends at its stop" {
  expect texts("One.  Two?! Three") == ["One.", "Two?", "Three"]
  expect texts(each("", " \n", "...")).is_empty()
}

test "a point in a number, a name, a link or an abbreviation isn't a stop" {
  text = each(
    "It gave 9.4 t/ha.",
    "So did St. Ives.",
    `See {St. Ives | x. y | 1}.`,
    "Some, e.g. cv. Brio, fell.",
    "See a.csv.",
  )
  expect texts(text) == [text]
}

test "a title, an item or a paragraph needs no stop" {
  expect texts("Yield\nAvalon led") == ["Yield", "Avalon led"]
  expect texts("- a\n- b\n* c\n\nd") == ["- a", "- b", "c", "d"]
}

test "a sentence can be wrapped by hand" {
  text = each(
    "Avalon\noutyielded Brio.",
    "Avalon outyielded\r\nBrio and\nKWS\nDune.",
    "Avalon outyielded Brio\n(just).",
  )
  expect texts(text) == [text]
}

test "a line break or a point doesn't cut a variety off from its claim" {
  text = each(
    "Brio as well as\nAvalon outyielded KWS Dune.",
    "It is not true that\nAvalon outyielded Brio.",
    "Brio outyielded KWS Dune by .7 t/ha and Avalon by .4 t/ha.",
    "KWS Dune was taller than Avalon by 3 in. and Brio by 2 in.",
  )
  expect texts(text) == [text]
}

test "a sentence or an item can still start in lower case" {
  second = each("x7 fell.", "cv. Brio fell.", "b) Brio fell.")
  expect texts("Avalon led.{each(" ", "\n")}{second}") == ["Avalon led.", second]
  expect texts("Avalon led.\n\nit fell.").size == 2
}

test "a unit goes with its number or its figure" {
  expect terms(`9.4 t/ha {Brio | Height (cm) | 0} cm cm`)
    == [:number, :number, :figure, :number, :number]
  expect terms("cm") == [:unknown]
}

test "a number straight after a name isn't skipped" {
  expect terms("Avalon 2") == [:rows([0]), :unknown]
}

test "a whole number may be a name, unless its neighbors show that it's a quantity" {
  expect terms(each("101", "and 101", "than 101 and 102", "with 2041")).last() == :unknown
  text = each("95 cm", "4 to 6 days", "20 plots", "by 3", "Table 2", "Fig. 3", "in 2026", "9.4")
  expect not split(text, Vocabulary.new(trial()))[0].tokens.any(token => token.may_be_name)
}

test "a capital A may be a name, unless it's placed like an article" {
  expect terms(each("A", "A and Brio", "A was", "A also outyielded", "A yielded"))[0] is :unknown
  expect terms(each("a", "A higher yield", "A significantly lower yield", "A week"))[0] is :filler
}

test "a spelling evens out case and spacing, and only a key drops a possessive" {
  text = "So\n  DID the Control's"
  [echo, _, noun] = split(text, Vocabulary.new(trial()))[0].tokens else panic("it has three tokens")
  expect echo.written(text) == "So\n  DID" and echo.spelling(text) == "so did"
  expect noun.is_word(text, "control's") and not noun.is_word(text, "control")
  expect noun.key(text) == "control"
}

test "any text splits into sentences that don't overlap" (text: Text) {
  found = split(text, Vocabulary.new(trial()))
  for at in 1..found.size { expect found[at - 1].end <= found[at].start }
}
