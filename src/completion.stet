// Finds the figures that the author may want to insert.
import ./amount { Places }
import ./figures { Link }
import ./formula
import ./pairings { Pairings }
import ./reading
import ./results { Column, Results }
import ./sentences
import ./vocabulary { Vocabulary }
import ./words { begins_any }

pub type Choices { listed: List<Link>, paired: Pairings }

pub fn Choices.count(self) -> Size { @listed.size + @paired.count() }

pub fn Choices.get(self, at: Size) -> Link? { @listed.get(at) else @paired.get(at - @listed.size) }

// Returns the cells whose row or column has a word that starts with each word of the query, and
// then any gaps and percents that it asks for. Those that the sentence so far is about come first.
pub fn choices(query: Str, before_cursor: Str, loaded: Results) -> Choices {
  (likely_row, likely_column) =
    last_mentioned(before_cursor.cut_last('\n').1 else before_cursor, loaded)
  wanted = words.of(query)
  columns = loaded.columns.map(column => (words.of(column.name), usual_places(column, loaded)))
  var found = List<(Int, Link)>()
  for row_at, row in loaded.rows {
    row_words = words.of(row.name)
    left = wanted.filter(part => not begins_any(part, row_words))
    for column_at, (column_words, places) in columns {
      if not left.all(part => begins_any(part, column_words)) { continue }
      rank = (if likely_row == row_at { 0 } else { 2 })
        + (if likely_column == column_at { 0 } else { 1 })
      found.push((rank, Link { row: row.name, column: loaded.columns[column_at].name, places }))
    }
  }

  found.sort_by_int(((rank, _)) => rank)
  in_order = List
    .filled_by(columns.size, at => (Size(at), columns[at].1))
    .sorted_by(((at, _)) => likely_column != at)
  var listed = found.map(((_, link)) => link)
  if wanted.is_empty() and awaited_gap(before_cursor, loaded) is some(gap) { listed.insert(0, gap) }
  Choices { listed, paired: pairings.matching(wanted, in_order, loaded) }
}

// Returns the gap that comes next if the text ends in a claim such as "Avalon outyielded Brio by".
fn awaited_gap(text: Str, loaded: Results) -> Link? {
  if not text.trim_end().last_bytes(2).equals_no_case_ascii("by") { return none }
  sentence = try sentences.split(text, Vocabulary.new(loaded)).last()
  if sentence.tokens.last()?.term is not some(:by) { return none }
  :clear(found) = (try reading.read(text, sentence.tokens, loaded).last()).meaning else return none
  ([subject], :named([rival])) = (found.stated.subjects, found.stated.rivals) else return none
  column = loaded.columns[found.column]
  Link {
    row: formula.written(loaded.rows[subject].name, :gap, loaded.rows[rival].name),
    column: column.name,
    places: usual_places(column, loaded),
  }
}

fn last_mentioned(text: Str, loaded: Results) -> (Size?, Size?) {
  var row: Size? = none, column: Size? = none
  for token in sentences.split(text, Vocabulary.new(loaded)).flat_map(sentence => sentence.tokens) {
    match token.term {
      :rows(rows) => row = rows.first()
      :measure(columns) => column = columns.first()
      :cue(cue) => column = loaded.columns.find_where(each => cue.quality.implies(each)) else column
      else => {}
    }
  }

  (row, column)
}

// Three significant digits, or fewer if the varieties' results have no more.
fn usual_places(column: Column, loaded: Results) -> Places {
  var values = List<amount.Amount>()
  for at, row in loaded.rows {
    if row.role is :variety and column.value(at) is some(value) { values.push(value) }
  }

  for places in 0..amount.max_places {
    if values.any(value => amount.steps_in(value, places).abs() >= 100)
        or values.all(value => amount.is_exact_at(value, places)) {
      return places
    }
  }

  amount.max_places
}
