import ./results_csv
import ./trial { control_trial, results_of, trial }

fn links(query: Str, before_cursor: Str, loaded: Results) -> List<Link> {
  found = choices(query, before_cursor, loaded)
  List.filled_by(found.count(), at => found.get(at) else panic("it was counted"))
}

fn offered(query: Str, before_cursor: Str) -> List<Text> {
  links(query, before_cursor, trial()).map(link => link.markup())
}

test "the beginnings of words narrow the choice, in any order" {
  expect offered(each("av y", "YIELD aval"), "") == [`{Avalon | Yield (t/ha) | 2}`]
  expect offered("dune", "").size == 4
    and offered("", "").size == 28
    and offered("oats", "").is_empty()
}

test "what the sentence is about comes first" {
  expect offered("", "Cora had protein of ")[0] == `{Cora | Protein (%) | 1}`
  expect offered("", "Cora was taller than Brio (")[0] == `{Brio | Height (cm) | 0}`
  expect offered("lsd", "Brio headed first (LSD ")[0] == `{LSD (5%) | Heading | 0}`
}

test "a long result is offered to three digits" {
  loaded = results_of("Variety,A,B,C\nX,9423.7,9.42371,0.042371")
  expect links("", "", loaded).map(link => link.shown(loaded)) == ["9424", "9.42", "0.0424"]
}

fn csv_cell(text: Str) -> Text { `"` + text.replace(`"`, `""`) + `"` }

test "each choice links to its own cell, whatever the names" (row: Text, column: Text) {
  loaded = results_csv.parse("Variety,{csv_cell(column)}\nX,1\n{csv_cell(row)},2") catch _ {
    return
  }

  shown = links("", "", loaded).map(link => figures.render(link.markup(), loaded))
  expect shown == ["1", "2"]
}

test "vs or % after part of a name offers gaps and percents" {
  (query, expected) = each(
    ("cora % of con yield", `{Cora % of controls | Yield (t/ha) | 1}`),
    ("av vs br hea", `{Avalon vs Brio (C) | Heading | 0}`),
    ("yi AV VS du", `{Avalon vs Dunlin | Yield (t/ha) | 2}`),
    ("contr%v dun protein %", `{controls % vs Dunlin | Protein (%) | 1}`),
  )
  expect links(query, "", control_trial()).map(link => link.markup()) == [expected]
}

test "gaps and percents follow the cells, with the sentence's measure first" {
  expect offered("av %", "Brio was taller than ")[..2]
    == [`{Avalon | Protein (%) | 1}`, `{Avalon % vs Brio | Height (cm) | 1}`]
}

test "no gap or percent is offered that could never be shown, or before a name is typed" {
  query = each("vs", "yield vs", "av vs av", "av vs lsd", "av vs con", "av % of br heading")
  expect offered(query, "").is_empty()
}

test "each pair of different names is offered once" {
  loaded = results_of("Variety,Yield\nA1,1\nB1,2\nA2,4\nA3 (C),8\nLSD,1")
  expect links("a vs", "", loaded)
      .map(link => "{link.row.replace(" vs ", "-")} {link.shown(loaded)}")
      .join(", ")
    == "A1-B1 1, A1-A2 3, A1-A3 (C) 7, A1-controls 7, A2-A1 3, A2-B1 2, A2-A3 (C) 4, A2-controls 4, A3 (C)-A1 7, A3 (C)-B1 6, A3 (C)-A2 4, A3 (C)-controls 0"
}

test "the last of millions of choices can be reached" {
  rows = List.filled_by(500, at => "Line {at}{",1".repeat(20)}").join("\n")
  loaded = results_of("Variety,{List.filled_by(20, at => "Score {at}").join(",")}\n{rows}")
  found = choices("l %", "", loaded)
  expect found.count() == 500 * 499 * 20 * 2 and found.get(found.count()) is none
  expect found.get(found.count() - 1)?.markup() == `{Line 499 % of Line 498 | Score 19 | 1}`
}

test "after a claim about two varieties and by, their gap comes first" {
  (text, expected) = each(
    ("Avalon outyielded Brio by ", `{Avalon vs Brio (C) | Yield (t/ha) | 2}`),
    ("It rained. Avalon outyielded\nthe control, by", `{Avalon vs Brio (C) | Yield (t/ha) | 2}`),
    ("Dunlin was outyielded by Cora by ", `{Dunlin vs Cora | Yield (t/ha) | 2}`),
    ("Avalon outyielded Cora and was earlier than Dunlin by ", `{Avalon vs Dunlin | Heading | 0}`),
  )
  expect links("", text, control_trial())[0].markup() == expected
}

test "just the cells are offered where no claim awaits a gap" {
  text = each(
    "Avalon outyielded Brio ",
    "Dunlin was outyielded by ",
    "Avalon outyielded Brio and Cora by ",
    "Avalon outyielded Brio. By ",
    "Avalon outyielded Elan by ",
  )
  expect offered("", text).size == 28
  expect offered("cora", "Avalon outyielded Brio by ").size == 4
}
