// A link's first field can be a gap or a percent, such as "Avalon % of controls".
import ./amount { Amount }
import ./fraction { Form, Fraction }
import ./results { Column, Results }
import ./words

// Each side is the mean of some rows, of which only `controls` has several.
pub data Formula { form: Form, first: List<Size>, second: List<Size> }

pub const all_controls = "controls"

pub fn written(first: Str, form: Form, second: Str) -> Text { "{first} {form.sign} {second}" }

// Returns none unless there's just one way to read the field with this table's names.
pub fn parse(field: Str, loaded: Results) -> Formula? {
  [only] = splits(field).filter_map(((first, form, second)) => Formula {
    form,
    first: try side(first, loaded),
    second: try side(second, loaded),
  }) else return none

  only
}

// Returns each way to part a field into two names, since a name can itself have "vs" or "%".
pub fn splits(field: Str) -> List<(Str, Form, Str)> {
  var found = List<(Str, Form, Str)>()
  parts = words.split(field, 0, field.size)
  for at in 1..parts.size {
    (form, last) = match parts[at..].first_items(3).map(part => part.text) {
      ["vs", _, ..] => (Form.gap, at)
      ["%", "vs", _] => (Form.percent_gap, at + 1)
      ["%", "of", _] => (Form.share, at + 1)
      else => continue
    }

    found.push((field[..parts[at].start].trim(), form, field[parts[last].end..].trim()))
  }

  found
}

// Returns the rows that a name stands for, if they're varieties or a mean.
pub fn side(name: Str, loaded: Results) -> List<Size>? {
  if loaded.find_row(name) is some(row) {
    return if loaded.rows[row].role is :variety | :mean { [row] } else { none }
  }

  if words.key(name) != all_controls { return none }
  controls = loaded.controls()
  if controls.is_empty() { none } else { controls }
}

pub fn Formula.value(self, column: Column) -> Fraction? {
  claim (result is not none) == @has_value(column)
  claim if result is some(value) {
    value.top.value() == @top(column) and value.bottom.value() == @bottom(column)
  }

  if column.holds_dates and @form is not :gap { return none }
  fraction.between(@form, try values(@first, column), try values(@second, column))
}

// Returns none if any is missing.
fn values(rows: [Size], column: Column) -> List<Amount>? {
  claim (result is not none) == are_present(rows, column)
  claim if result is some(found) { found == results_in(rows, column) }

  var found = List<Amount>()
  for row in rows { found.push(try column.value(row)) }

  found
}

// Says why there's no value, in words for the author.
pub fn Formula.why_missing(self, column: Column, loaded: Results) -> Text {
  if (@first + @second).first_where(row => column.value(row) is none) is some(row) {
    return "{loaded.rows[row].name} has no result for {column.name}."
  }

  no_percent(column)
}

pub fn no_percent(column: Column) -> Text {
  "There's no percent of {if column.holds_dates { "a date" } else { "a value that isn't above zero" }}."
}

spec fn are_present(rows: [Size], column: Column) -> Bool {
  every row in rows { column.values.get(row) is some(some(_)) }
}

spec fn results_in(rows: [Size], column: Column) -> [Amount] {
  rows.map(row => if column.values.get(row) is some(some(value)) { value } else { 0 })
}

pub spec fn Formula.has_value(self, column: Column) -> Bool {
  are_present(@first, column)
    and are_present(@second, column)
    and (@form is :gap or not column.holds_dates)
    and fraction.is_defined(@form, results_in(@first, column), results_in(@second, column))
}

pub spec fn Formula.top(self, column: Column) -> Int {
  fraction.exact_top(@form, results_in(@first, column), results_in(@second, column))
}

pub spec fn Formula.bottom(self, column: Column) -> Int {
  fraction.exact_bottom(@form, results_in(@first, column), results_in(@second, column))
}
