// Finds the figures that the author may want to insert.
import ./amount { Places }
import ./figures { Link }
import ./results { Column, Results }
import ./sentences
import ./vocabulary { Vocabulary }
import ./words

// Returns the cells whose row or column has a word that starts with each word of the query. Those
// that the sentence so far is about come first.
pub fn choices(query: Str, before_cursor: Str, loaded: Results) -> List<Link> {
  (likely_row, likely_column) = last_mentioned(before_cursor, loaded)
  wanted = words.of(query)
  columns = loaded.columns.map(column => (words.of(column.name), usual_places(column, loaded)))
  var found = List<(Int, Link)>()
  for row_at, row in loaded.rows {
    row_words = words.of(row.name)
    left = wanted.filter(part => not begins_any(part, row_words))
    for column_at, (column_words, places) in columns {
      if not left.all(part => begins_any(part, column_words)) { continue }
      rank = (if likely_row == row_at { 0 } else { 2 })
        + (if likely_column == column_at { 0 } else { 1 })
      found.push((rank, Link { row: row.name, column: loaded.columns[column_at].name, places }))
    }
  }

  found.sort_by_int(((rank, _)) => rank)
  found.map(((_, link)) => link)
}

fn begins_any(part: Str, candidates: [Text]) -> Bool {
  candidates.any(word => word.starts_with(part))
}

fn last_mentioned(text: Str, loaded: Results) -> (Size?, Size?) {
  var row: Size? = none, column: Size? = none
  for token in sentences.split(text, Vocabulary.new(loaded)).flat_map(sentence => sentence.tokens) {
    match token.term {
      :rows(rows) => row = rows.first()
      :measure(columns) => column = columns.first()
      :cue(cue) => column = loaded.columns.find_where(each => cue.quality.implies(each)) else column
      else => {}
    }
  }

  (row, column)
}

// Three significant digits, or fewer if the varieties' results have no more.
fn usual_places(column: Column, loaded: Results) -> Places {
  var values = List<amount.Amount>()
  for at, row in loaded.rows {
    if row.role is :variety and column.value(at) is some(value) { values.push(value) }
  }

  for places in 0..amount.max_places {
    if values.any(value => amount.steps_in(value, places).abs() >= 100)
        or values.all(value => amount.is_exact_at(value, places)) {
      return places
    }
  }

  amount.max_places
}
