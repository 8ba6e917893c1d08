import ./trial { corrected, trial }

fn texts(text: Str) -> List<Text> {
  split(text, Vocabulary.new(corrected("Cora", "St. Ives")))
    .map(sentence => text[sentence.start..sentence.end])
}

fn terms(text: Str) -> List<Term> {
  split(text, Vocabulary.new(trial()))[0].tokens.map(token => token.term)
}

test "a sentence ends at its stop" {
  expect texts("One.  Two?! Three") == ["One.", "Two?", "Three"]
  expect texts(each("", " \n", "...")).is_empty()
}

test "a point in a number, a name, a link or an abbreviation isn't a stop" {
  text = each(
    "It gave 9.4 t/ha.",
    "So did St. Ives.",
    `See {St. Ives | x. y | 1}.`,
    "Some, e.g. cv. Brio, fell.",
    "See a.csv.",
  )
  expect texts(text) == [text]
}

test "a title, an item or a paragraph needs no stop" {
  expect texts("Yield\nAvalon led") == ["Yield", "Avalon led"]
  expect texts("- a\n- b\n* c\n\nd") == ["- a", "- b", "c", "d"]
}

test "a sentence can be wrapped by hand" {
  text = each(
    "Avalon\noutyielded Brio.",
    "Avalon outyielded\r\nBrio and\nKWS\nDune.",
    "Avalon outyielded Brio\n(just).",
  )
  expect texts(text) == [text]
}

test "a unit goes with its number or its figure" {
  expect terms(`9.4 t/ha {Brio | Height (cm) | 0} cm cm`)
    == [:number, :number, :figure, :number, :number]
  expect terms("cm") == [:unknown]
}

test "a number straight after a name isn't skipped" {
  expect terms("Avalon 2") == [:rows([0]), :unknown]
}

test "any text splits into sentences that don't overlap" (text: Text) {
  found = split(text, Vocabulary.new(trial()))
  for at in 1..found.size { expect found[at - 1].end <= found[at].start }
}
