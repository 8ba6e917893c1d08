// Finds the gaps and percents that a query such as "cora % of con yield" asks for. A large trial
// has millions, so each link is only made when it's shown.
import ./amount { Places }
import ./figures { Link }
import ./formula
import ./fraction { Form }
import ./results { Column, Results }
import ./words

// Each of `firsts` with each of `seconds` but itself. They're rising positions in a list of names.
data Block { column: Text, form: Form, places: Places, firsts: List<Size>, seconds: List<Size> }

// It keeps names and not rows, so that a reload can't change what's chosen.
pub type Pairings { names: List<Text>, blocks: List<(Size, Block)> }

const percent_places = 1

// `columns` are in the order to offer them, each with its usual places.
pub fn matching(query: [Text], columns: [(Size, Places)], loaded: Results) -> Pairings {
  if not query.any(word => word is "vs" | "%") { return Pairings { names: [], blocks: [] } }
  var names = loaded.rows.filter(row => row.role is :variety | :mean).map(row => row.name)
  if loaded.find_row(formula.all_controls) is none and not loaded.controls().is_empty() {
    names.push(formula.all_controls)
  }

  name_words = names.map(name => words.of(name))
  var blocks = List<(Size, Block)>()
  for at in 1..query.size {
    (forms, size) = forms_at(query[at..]) else continue
    named = fitting(name_words, name => query[..at].any(part => words.begins_any(part, name)))
    for (column_at, places) in columns {
      column = loaded.columns[column_at]
      (before, after) = (not_about(column, query[..at]), not_about(column, query[at + size..]))
      firsts = named.filter(first => before.all(part => words.begins_any(part, name_words[first])))
      seconds = fitting(name_words, name => after.all(part => words.begins_any(part, name)))
      for form in forms {
        if column.holds_dates and form is not :gap { continue }
        block = Block {
          column: column.name,
          form,
          places: if form is :gap { places } else { percent_places },
          firsts,
          seconds,
        }

        count = firsts.sum(first => block.rival_count(first))
        if count > 0 { blocks.push((count, block)) }
      }
    }

    // A later "vs" or "%" is the rest of this one, or part of a name or a heading.
    if not blocks.is_empty() { break }
  }

  Pairings { names, blocks }
}

// Returns the forms that these words start with, and how many of the words that takes.
fn forms_at(ahead: [Text]) -> (List<Form>, Size)? {
  match ahead {
    ["vs", ..] => ([:gap], 1)
    ["%", "v" | "vs", ..] => ([:percent_gap], 2)
    ["%", "o" | "of", ..] => ([:share], 2)
    ["%", ..] => ([:percent_gap, :share], 1)
    else => none
  }
}

fn not_about(column: Column, parts: [Text]) -> List<Text> {
  heading = words.of(column.name)
  parts.filter(part => not words.begins_any(part, heading))
}

fn fitting(names: [List<Text>], fits: fn([Text]) -> Bool) -> List<Size> {
  var found = List<Size>()
  for at, name in names {
    if fits(name) { found.push(at) }
  }

  found
}

// Returns where a first name is among the seconds.
fn Block.own_place(self, first: Size) -> Size? {
  at = @seconds.partition_point(second => second < first)
  if @seconds.get(at) == first { at } else { none }
}

fn Block.rival_count(self, first: Size) -> Size {
  @seconds.size - Int(@own_place(first) is not none)
}

pub fn Pairings.count(self) -> Size { @blocks.sum(((count, _)) => count) }

pub fn Pairings.get(self, at: Size) -> Link? {
  var left = at
  for (count, block) in @blocks {
    if left >= count {
      left -= count
      continue
    }

    for first in block.firsts {
      if left < block.rival_count(first) {
        second = block.seconds[left + Int(block.own_place(first) is some(own) and own <= left)]
        row = formula.written(@names[first], block.form, @names[second])
        return Link { row, column: block.column, places: block.places }
      }

      left -= block.rival_count(first)
    }
  }

  none
}
