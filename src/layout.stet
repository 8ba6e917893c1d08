// Wraps the report into the rows of the screen. Only the lines that are asked for are laid out.
import extra/tui
import ./editor { Unit, line_at, line_units }
import ./prose
import ./report { Report }

pub data Glyph { unit: Unit, shown: Text, width: Size }

// `end` is the last offset at which the cursor is on this row.
pub data Row { start: Size, end: Size, glyphs: List<Glyph> }

pub fn Row.column_of(self, at: Size) -> Int {
  @glyphs.filter(glyph => glyph.unit.end <= at).sum(glyph => glyph.width)
}

pub fn Row.offset_at(self, column: Int) -> Size {
  var used = 0
  for glyph in @glyphs {
    used += glyph.width
    if used > column { return glyph.unit.start }
  }

  @end
}

// Breaks after a space where it can. That space may hang one column past `width`.
fn line_rows(report: Report, at: Size, width: Size) -> List<Row> {
  var (start, end) = line_at(report.text, at)
  var rows = List<Row>(), glyphs = List<Glyph>(), used = 0
  for unit in line_units(report.text, at) {
    glyph = glyph_of(report, unit)
    room = if glyph.shown == " " { width + 1 } else { width }
    while used + glyph.width > room and not glyphs.is_empty() {
      last = glyphs.find_last_where(earlier => earlier.shown == " ") else glyphs.size - 1
      rest = glyphs.split_off(last + 1)
      final = copy glyphs[last].unit
      rows.push(Row { start, end: final.start, glyphs: replace(edit glyphs, rest) })
      start = final.end
      used = glyphs.sum(kept => kept.width)
    }

    used += glyph.width
    glyphs.push(glyph)
  }

  rows.push(Row { start, end, glyphs })
  rows
}

fn glyph_of(report: Report, unit: Unit) -> Glyph {
  written = report.text[unit.start..unit.end]
  shown: Text = if unit.link is some(link) {
    link.shown(report.loaded)
  } else if written == "\t" {
    "    "
  } else if written == prose.mark {
    "⊘"
  } else {
    written
  }

  Glyph { unit, width: tui.display_width(shown), shown }
}

fn row_index(rows: [Row], at: Size) -> Size {
  rows.find_last_where(row => row.start <= at) else panic("the first row starts the line")
}

// Returns the row that holds an offset and those below it, up to `count` in all.
pub fn rows_from(report: Report, at: Size, width: Size, count: Size) -> List<Row> {
  var rows = line_rows(report, at, width)
  rows.remove_range(0, row_index(rows, at))
  while rows.size < count {
    end = rows[rows.size - 1].end
    next = end + 1 + (report.text[end..].find('\n') else break)
    rows.append(line_rows(report, next, width))
  }

  rows.truncate(count)
  rows
}

// Returns the row that's `distance` below the one at this offset, or above it if that's negative.
// It stops at either end of the report.
pub fn row_near(report: Report, at: Size, width: Size, distance: Int) -> Row {
  if distance >= 0 {
    return rows_from(report, at, width, distance + 1).last() else panic("every offset has a row")
  }

  var rows = line_rows(report, at, width)
  var index = row_index(rows, at) + distance
  while index < 0 and rows[0].start > 0 {
    rows = line_rows(report, rows[0].start - 1, width)
    index += rows.size
  }

  rows[max(index, 0)]
}

// Returns the rows to show: those from `top`, scrolled no further than it takes to show the cursor.
pub fn visible_rows(
  report: Report,
  top: Size,
  cursor: Size,
  width: Size,
  height: Size,
) -> List<Row> {
  require height > 0

  rows = rows_from(report, min(top, cursor), width, height)
  if cursor <= rows[rows.size - 1].end { return rows }
  rows_from(report, row_near(report, cursor, width, 1 - height).start, width, height)
}
