import ./sentences
import ./trial { trial }
import ./vocabulary { Vocabulary }

fn clauses_of(text: Str) -> List<Clause> {
  split(text, sentences.split(text, Vocabulary.new(trial()))[0].tokens)
}

// Shows the tokens of each clause, with brackets around the names.
fn outline(text: Str) -> Text {
  clauses_of(text)
    .map(
      clause => clause.tokens
        .map(token => {
          if token.term is :rows(rows) { "{rows}" } else { "{text[token.start..token.end]}" }
        })
        .join(" ")
    )
    .join(" / ")
}

test "a list of names is one token" {
  expect outline("Avalon and Brio beat Cora, KWS Dune, and the mean") == "[0, 1] beat [2, 3, 4]"
  expect outline("Avalon, Brio") == "[0] / [1]"
}

test "a name that starts a new clause isn't in the list before it" {
  expect outline("Avalon outyielded Brio and Cora lodged") == "[0] outyielded [1] / [2] lodged"
  expect outline("Avalon outyielded Brio and Cora, and KWS Dune was tallest")
    == "[0] outyielded [1, 2] / [3] was tallest"
}

test "brackets that only give numbers are dropped" {
  aside = each(
    "9.4 and 9.1 t/ha",
    "95 vs. 88 cm",
    "by 4 days",
    "on 2 June",
    "P < 0.05",
    "LSD = 0.35; see Fig. 3",
    `height {Brio | Height (cm) | 0} cm`,
  )
  expect outline("Avalon outyielded Brio ({aside})") == "[0] outyielded [1]"
}

test "brackets with a number are dropped, and others are clauses" {
  expect outline("Avalon (9.4 t/ha) and Brio (Table 2) led") == "[0, 1] led"
  expect outline("Avalon (the tallest, at 88 cm) led") == "[0] / the tallest / at 88 cm / led"
}

test "each clause knows how it's joined on" {
  expect clauses_of("It led, and won; Brio, which fell").map(clause => clause.joiner)
    == [:contrast, :addition, :contrast, :comma]
}

test "a clause needs a verb or a comparison" {
  expect not clauses_of(each("it lodged", "was tall", "the tallest"))[0].is_fragment()
  expect clauses_of(each("Alfred", "the untreated plots", "untreated Brio"))[0].is_fragment()
}
