// A trial's results: a row for each variety, and a column for each thing that was measured.
import time
import zone
import ./amount { Amount, Places }
import ./words

// Only varieties compete for "highest". A mean can be compared with one, and the rest only quoted.
// An extreme, such as Max, is one of its column's results, so unlike a statistic it can be a date.
pub type Role = variety | mean | extreme | threshold | statistic

// In a column of dates, a value is a day's number, and the threshold is a count of days.
pub data Column { name: Text, holds_dates: Bool, values: List<Amount?>, threshold: Amount? }

// A link to a gap has to rule out every row first, so each row's key is only worked out once.
pub type Row { pub readonly name: Text, pub readonly role: Role, key: Text }
  claim @key == words.key(@name)

pub fn Row.new(name: Str, role: Role) -> Row { Row { name, role, key: words.key(name) } }

// `warnings` says what couldn't be read, and was taken as missing.
pub data Results { rows: List<Row>, columns: List<Column>, warnings: List<Text> = [] }

// Returns none if the result is missing.
pub fn Column.value(self, row: Size) -> Amount? { try @values.get(row) }

// No two rows or columns have names that differ only in case, spacing or hyphens.
pub spec fn Results.has_distinct_names(self) -> Bool {
  (every a in 0..@rows.size {
    every b in 0..a { words.key(@rows[a].name) != words.key(@rows[b].name) }
  })
    and every a in 0..@columns.size {
      every b in 0..a { words.key(@columns[a].name) != words.key(@columns[b].name) }
    }
}

pub fn Results.find_row(self, name: Str) -> Size? {
  claim if result is some(at) {
    at < @rows.size and words.key(@rows[at].name) == words.key(name)
  }

  claim if result is none {
    every row in @rows { words.key(row.name) != words.key(name) }
  }

  wanted = words.key(name)
  @rows.find_where(row => row.key == wanted)
}

pub fn Results.find_column(self, name: Str) -> Size? {
  claim if result is some(at) {
    at < @columns.size and words.key(@columns[at].name) == words.key(name)
  }

  claim if result is none {
    every column in @columns { words.key(column.name) != words.key(name) }
  }

  wanted = words.key(name)
  @columns.find_where(column => column.name == name)
    else @columns.find_where(column => words.key(column.name) == wanted)
}

pub fn Results.varieties(self) -> List<Text> {
  @rows.filter(row => row.role is :variety).map(row => row.name)
}

const control_marks: List<Str> = ["(c)", "(control)", "(check)"]

pub fn Results.controls(self) -> List<Size> {
  var found = List<Size>()
  for at, row in @rows {
    if row.role is :variety
        and control_marks.any(mark => row.name.last_bytes(mark.size).equals_no_case_ascii(mark)) {
      found.push(at)
    }
  }

  found
}

pub spec fn Results.has_variety(self, name: Text) -> Bool {
  any row in @rows {
    row.role is :variety and words.key(row.name) == words.key(name)
  }
}

// Returns the names that aren't those of varieties here.
pub fn Results.lacking(self, names: [Text]) -> List<Text> {
  claim every name in names { result.has(name) != @has_variety(name) }
  claim every name in result { names.has(name) }

  present = Set.of(@varieties().map(name => words.key(name)))
  names.filter(name => not present.has(words.key(name)))
}

pub fn Results.is_date(self, row: Size, column: Size) -> Bool {
  @columns[column].holds_dates and @rows[row].role is :variety | :mean | :extreme
}

// Writes a result as the report shows it.
pub fn Results.figure(self, row: Size, column: Size, places: Places) -> Text? {
  // There's a figure exactly when there's a result, and a number is that result, rounded.
  claim (result is not none) == (@columns[column].values.get(row) is some(some(_)))
  claim if result is some(text)
      and @columns[column].values[row] is some(value)
      and not @is_date(row, column) {
    amount.shows(text, amount.steps_in(value, places), places)
  }

  value = try @columns[column].value(row)
  if @is_date(row, column) {
    date_text("%-d %B", value)
  } else {
    amount.rounded_text(value, places)
  }
}

// Writes a result as it's judged.
pub fn Results.unrounded(self, row: Size, column: Size) -> Text? {
  value = try @columns[column].value(row)
  if @is_date(row, column) { date_text("%F", value) } else { amount.exact_text(value) }
}

fn date_text(pattern: Str, day: Amount) -> Text {
  zone.format(pattern, time.Date.from_day_number(Int(amount.steps_in(day, 0))).start_of_day())
}

pub fn is_mean(label: Str) -> Bool {
  words.of(label).any(word => word is "mean" | "means" | "average" | "avg")
}

// Splits "Yield (t/ha)" into "Yield" and "t/ha".
pub fn split_label(label: Str) -> (Str, Str) {
  bracket = label.find('(') else label.find('[') else return (label.trim_suffix("%").trim(), "")
  (label[..bracket].trim(), label[bracket..].trim_chars(brackets))
}

const brackets = ascii_set("()[] ")
