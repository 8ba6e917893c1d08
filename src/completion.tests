import ./results_csv
import ./trial { results_of, trial }

fn offered(query: Str, before_cursor: Str) -> List<Text> {
  choices(query, before_cursor, trial()).map(link => link.markup())
}

test "the beginnings of words narrow the choice, in any order" {
  expect offered(each("av y", "YIELD aval"), "") == [`{Avalon | Yield (t/ha) | 2}`]
  expect offered("dune", "").size == 4
    and offered("", "").size == 28
    and offered("oats", "").is_empty()
}

test "what the sentence is about comes first" {
  expect offered("", "Cora had protein of ")[0] == `{Cora | Protein (%) | 1}`
  expect offered("", "Cora was taller than Brio (")[0] == `{Brio | Height (cm) | 0}`
  expect offered("lsd", "Brio headed first (LSD ")[0] == `{LSD (5%) | Heading | 0}`
}

test "a long result is offered to three digits" {
  loaded = results_of("Variety,A,B,C\nX,9423.7,9.42371,0.042371")
  expect choices("", "", loaded).map(link => link.shown(loaded)) == ["9424", "9.42", "0.0424"]
}

fn csv_cell(text: Str) -> Text { `"` + text.replace(`"`, `""`) + `"` }

test "each choice links to its own cell, whatever the names" (row: Text, column: Text) {
  loaded = results_csv.parse("Variety,{csv_cell(column)}\nX,1\n{csv_cell(row)},2") catch _ {
    return
  }

  shown = choices("", "", loaded).map(link => figures.render(link.markup(), loaded))
  expect shown == ["1", "2"]
}
