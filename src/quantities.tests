import ./trial { trial }
import ./vocabulary { Vocabulary }

// Shows each item at the start of a text, or "?" for one that isn't clear.
fn outline(text: Str) -> Text {
  items = list_at(text, sentences.split(text, Vocabulary.new(trial()))[0].tokens, 0)
  var shown = List<Text>()
  for at, quantities in spelled_out(items) {
    parts = quantities.map(quantity => {
      sign = if quantity.hedge is some(:at_least) { "≥" } else { "" }
      "{sign}{text[quantity.start..quantity.end]}{quantity.unit.replace(" ", "")}"
    })

    shown.push(if items[at].is_clear { parts.join("+") } else { "?" })
  }

  shown.join("; ")
}

test "a quantity has its hedge, its unit and any percent in brackets" {
  (text, expected) = each(
    ("7", "7"),
    ("About 0.45 t/ha more", "0.45t/ha"),
    ("at least 1 percentage point", "≥1percentagepoint"),
    (`{Avalon vs Brio | Heading | 0} days`, `{Avalon vs Brio | Heading | 0}days`),
    ("0.4 t/ha (about 5%)", "0.4t/ha+5%"),
    ("2.5 in taller", "2.5in"),
    ("2.5 in height", "2.5"),
    ("at 7 cm", ""),
    ("7b", ""),
  )
  expect outline(text) == expected
}

test "a percent has any quantity with a unit in brackets" {
  expect outline("5% (0.4 t/ha)") == "5%+0.4t/ha"
  expect outline("5 (0.4 t/ha) and 6% (0.6 t/ha)") == "5%+0.4t/ha; 6%+0.6t/ha"
  expect outline("5 (0.4 t/ha) and 6 cm") == "5"
  expect outline("5% ({each("0.4", "9.9 vs 9.4 t/ha", "0.4 t/ha; P < 0.05", "Table 2")})") == "5%"
}

test "a list shares its hedge and its unit" {
  expect outline("1, 2, 3, and 4 cm, but 5") == "1cm; 2cm; 3cm; 4cm"
  expect outline("at least 0.4 (4%) and about 0.6 t/ha") == "≥0.4t/ha+≥4%; 0.6t/ha"
  expect outline("7 cm and 4 days") == "7cm; 4days"
}

test "a range isn't clear, and nor is a percent that shares its brackets" {
  text = each(
    "1 to 2 t/ha",
    "1-2 t/ha",
    "1 – 2 t/ha",
    "1 t/ha to about 2 t/ha",
    "0.4 t/ha (4–5%)",
    "0.4 t/ha (-5%)",
    "0.4 t/ha (5%; P < 0.05)",
  )
  expect outline(text) == "?"
}

test "brackets that hold no second margin aren't part of a quantity" {
  expect outline("1.2 ({each("P < 5%", "12.4% vs. 11.2%", "445 cm", "Table 2")})") == "1.2"
}
