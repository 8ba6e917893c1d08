// Reads a results table as a spreadsheet exports it.
import csv
import time
import unicode
import ./amount { Amount }
import ./results { Column, Results, Role, Row }
import ./words

// A table that can't be used at all.
pub data BadTable { reason: Text }

const name_headings = ["variety", "cultivar", "genotype", "hybrid", "name"]
const missing_marks = ["", "na", "n/a", "#n/a", "nan", "nd", "-", "–", "—", "*", "."]
const threshold_labels = ["lsd", "lsdp", "lsdat", "hsd", "threshold", "leastsignificantdifference"]

const statistic_labels = [
  "cv", "sd", "se", "sed", "sem", "df", "pvalue", "fpr", "significance", "minimum", "maximum",
  "median", "standarderror", "stderr", "stderror", "standarddeviation", "stddev",
  "coefficientofvariation", "fvalue", "ftest", "heritability", "range",
]

pub fn parse(bytes: [u8]) -> Results {
  claim if succeeds {
    every column in result.columns { has_its_threshold(column, result.rows) }
  }

  claim if succeeds { result.has_distinct_names() }

  text = bytes.utf8()
    else fail BadTable { reason: "it isn't UTF-8 text, so export it as CSV UTF-8" }
  separator = csv.guess_separator(text)
  (headings, lines) = read_cells(text, separator)
  name_at = headings.find_where(heading => name_headings.has(words.key(heading))) else 0

  // Where semicolons separate the cells, the comma may be the decimal mark.
  has_decimal_comma = separator == ';'
    and lines.any(cells => cells.any(cell => cell.has(',') and read_number(cell, true) is not none))

  from_cells(headings, lines, name_at, has_decimal_comma)
}

fn from_cells(
  headings: [Text],
  lines: [List<Text>],
  name_at: Size,
  has_decimal_comma: Bool,
) -> Results {
  proved require every cells in lines { cells.size == headings.size }

  // Each result is the one that's written on its row's line, under its column's heading.
  claim if succeeds {
    result.rows.size == lines.size
      and (every at, row in result.rows { row.name == lines[at][name_at] })
      and every column in result.columns {
        has_its_threshold(column, result.rows) and any at in 0..headings.size {
          column.name == headings[at]
            and holds_cells(column, result.rows, lines.map(cells => cells[at]), has_decimal_comma)
        }
      }
  }

  claim if succeeds { result.has_distinct_names() }

  rows = read_rows(lines.map(cells => cells[name_at]))
  var loaded = Results { rows, columns: [] }
  for at, heading in headings {
    invariant loaded.rows == rows and loaded.has_distinct_names()

    if at == name_at or heading.is_empty() { continue }
    add_column(edit loaded, heading, lines.map(cells => cells[at]), has_decimal_comma)
  }

  if loaded.columns.is_empty() {
    fail BadTable { reason: "it has no column of numbers or dates" }
  }

  if not rows.any(row => row.role is :threshold) {
    loaded.warnings.push("There's no LSD row, so no claim can be checked.")
  }

  loaded
}

// Returns the headings and the lines below them, which all have the same number of cells.
fn read_cells(text: Str, separator: csv.Separator) -> (List<Text>, List<List<Text>>) {
  claim if succeeds {
    every cells in result.1 { cells.size == result.0.size }
  }

  var reader = csv.reader(text, separator), lines = List<List<Text>>()
  while reader.next() catch e { fail BadTable { reason: "{e}" } } {
    cells = reader.row.map(tidy)
    if cells.all(cell => cell.is_empty()) { continue }
    if lines.first() is some(headings) and headings.size != cells.size {
      fail BadTable {
        reason: "line {reader.line} has {cells.size.with_noun("cell", "cells")}, and not {headings.size}",
      }
    }

    lines.push(cells)
  }

  if lines.is_empty() { fail BadTable { reason: "it's empty" } }
  headings = lines.remove(0)
  (headings, lines)
}

// A name has to fit in a link, which is one line with its own uses for braces and bars.
fn tidy(cell: Str) -> Text {
  unicode.words(cell).join(" ").replace("\{", "(").replace("}", ")").replace("|", "/")
}

fn read_rows(names: [Text]) -> List<Row> {
  claim if succeeds {
    result.size == names.size
      and (every at, row in result { row.name == names[at] })
      and result.count(row => row.role is :threshold) <= 1
  }

  claim if succeeds {
    every a in 0..names.size {
      every b in 0..a { words.key(names[a]) != words.key(names[b]) }
    }
  }

  var seen = Set<Text>()
  for at, name in names {
    invariant every a in 0..at {
      seen.has(words.key(names[a]))
        and every b in 0..a { words.key(names[a]) != words.key(names[b]) }
    }

    key = words.key(name)
    if key.is_empty() { fail BadTable { reason: "a row has no name" } }
    if seen.has(key) { fail BadTable { reason: "it has two rows for {name}" } }
    seen.add(key)
  }

  rows =
    names.map(name => Row.new(name, if is_extreme(name, names) { :extreme } else { role_of(name) }))

  if not rows.any(row => row.role is :variety) { fail BadTable { reason: "it has no varieties" } }
  if rows.count(row => row.role is :threshold) > 1 {
    fail BadTable { reason: "it has more than one row of thresholds, so keep the one to judge by" }
  }

  rows
}

// There's an oat called Max, so Max and Min are only extremes as a pair, with the same brackets.
fn is_extreme(name: Str, names: [Text]) -> Bool {
  (label, note) = label_keys(name)
  partner: Text = match label {
    "max" => "min"
    "min" => "max"
    else => return false
  }

  names.any(other => label_keys(other) == (partner, note))
}

fn label_keys(name: Str) -> (Text, Text) {
  (label, note) = results.split_label(name)
  (words.key(label.trim_suffix(".")), words.key(note))
}

fn role_of(name: Str) -> Role {
  label = results.split_label(name).0
  letters = label.lower_ascii().bytes.filter(byte => byte.is_letter())
  if threshold_labels.any(known => known.bytes == letters) { return :threshold }
  if results.is_mean(label) { return :mean }

  // "SE 14" is a breeder's line, and not a standard error.
  has_digit = label.bytes.any(byte => byte.is_digit())
  if not has_digit and statistic_labels.any(known => known.bytes == letters) {
    :statistic
  } else {
    :variety
  }
}

fn add_column(edit loaded: Results, name: Str, cells: [Text], has_decimal_comma: Bool) {
  proved require loaded.rows.count(row => row.role is :threshold) <= 1
  claim loaded.rows == old loaded.rows
  claim if (old loaded).has_distinct_names() { loaded.has_distinct_names() }
  claim loaded.columns == old loaded.columns
    or (loaded.columns.last() is some(added)
      and loaded.columns == old loaded.columns + [added]
      and added.name == name
      and has_its_threshold(added, loaded.rows)
      and holds_cells(added, loaded.rows, cells, has_decimal_comma))

  holds_dates = cells.any(cell => read_date(cell) is not none)
  var column = Column { name, holds_dates, values: [], threshold: none }, warnings = List<Text>()
  for at, row in loaded.rows {
    invariant holds_cells(column, loaded.rows[..at], cells, has_decimal_comma)

    cell = cells[at]
    is_date = holds_dates and row.role is :variety | :mean | :extreme
    var value = if is_date { read_date(cell) } else { read_number(cell, has_decimal_comma) }
    if row.role is :threshold {
      if value is some(threshold) and threshold < 0 { value = none }
      column.threshold = value
    }

    column.values.push(value)
    if value is none and row.role is not :statistic and not missing_marks.has(cell.lower_ascii()) {
      warnings.push("{row.name}, {name}: “{cell}” can't be read, so it counts as missing.")
    }
  }

  // A column with words and no numbers, such as the breeder, isn't a result.
  if not warnings.is_empty() and column.values.all(value => value is none) { return }
  if loaded.find_column(name) is not none {
    fail BadTable { reason: "it has two columns for {name}" }
  }

  loaded.columns.push(column)
  loaded.warnings.append(warnings)
}

fn read_date(cell: Str) -> Amount? { amount.whole(i32((try time.Date.parse(cell)).day_number())) }

fn read_number(cell: Str, has_decimal_comma: Bool) -> Amount? {
  if not has_decimal_comma { return amount.parse(cell) }

  // Beside decimal commas, a point may separate thousands.
  if cell.has('.') { none } else { amount.parse(cell.replace(",", ".")) }
}

// Claims are judged by the threshold that a figure would quote, and by none if there's no such row.
pub spec fn has_its_threshold(column: Column, rows: [Row]) -> Bool {
  column.values.size == rows.size
    and (every at, row in rows {
      if row.role is :threshold { column.threshold == column.values[at] }
    })
    and if column.threshold is some(threshold) {
      threshold >= 0 and any row in rows { row.role is :threshold }
    }
}

spec fn holds_cells(column: Column, rows: [Row], cells: [Text], has_decimal_comma: Bool) -> Bool {
  column.values.size == rows.size and rows.size <= cells.size and every at, row in rows {
    if column.holds_dates and row.role is :variety | :mean | :extreme {
      column.values[at] == read_date(cells[at])
    } else {
      is_read_from(column.values[at], cells[at], row.role, has_decimal_comma)
    }
  }
}

// A plain decimal is only missing if it's a negative threshold, or its point may separate
// thousands.
spec fn is_read_from(value: Amount?, cell: Str, role: Role, has_decimal_comma: Bool) -> Bool {
  written = if has_decimal_comma {
    cell.replace(",", ".").lower_ascii()
  } else {
    cell.lower_ascii()
  }

  if value is some(number) { return amount.spells(written, number) }
  not amount.is_plain_decimal(written)
    or (role is :threshold and written.get(0) == '-')
    or (has_decimal_comma and cell.has('.'))
}
