// A report is plain text in which each figure is a link, such as {Avalon | Yield (t/ha) | 1}. The
// text holds no values, so new results never have to rewrite it.
import ./amount { Places }
import ./formula
import ./fraction
import ./results { Results }
import ./words

// `row` names a row, or else a gap or a percent, as in "Avalon vs Brio".
pub data Link { row: Text, column: Text, places: Places }

// A link, or a run of the author's words. `start` and `end` are byte offsets in the report.
pub data Piece { start: Size, end: Size, link: Link? = none }

pub const missing_figure = "[missing]"
const link_stops = ascii_set("\{}\n")

pub fn Link.markup(self) -> Text { "\{{@row} | {@column} | {@places}}" }

pub fn Link.figure(self, loaded: Results) -> Text? {
  // A link shows the cell that it names. With no such cell, it can only show a gap or a percent.
  claim every row in 0..loaded.rows.size {
    every column in 0..loaded.columns.size {
      if loaded.has_distinct_names() and @names(loaded, row, column) {
        result == loaded.figure(row, column, @places)
      }
    }
  }

  claim result is none
    or formula.parse(@row, loaded) is not none
    or any row in 0..loaded.rows.size {
      any column in 0..loaded.columns.size { @names(loaded, row, column) }
    }

  // That's shown exactly when it has a value, and is then that value, rounded once.
  claim if loaded.find_row(@row) is none
      and formula.parse(@row, loaded) is some(named)
      and loaded.find_column(@column) is some(at) {
    column = loaded.columns[at]
    (result is not none) == named.has_value(column)
      and if result is some(text) {
        amount.shows(
          text,
          fraction.nearest(named.top(column), named.bottom(column), @places),
          @places,
        )
      }
  }

  column = try loaded.find_column(@column)
  if loaded.find_row(@row) is some(row) { return loaded.figure(row, column, @places) }
  value = try (try formula.parse(@row, loaded)).value(loaded.columns[column])
  value.rounded(@places).text()
}

spec fn Link.names(self, loaded: Results, row: Int, column: Int) -> Bool {
  loaded.rows.get(row) is some(named_row)
    and loaded.columns.get(column) is some(named_column)
    and words.key(named_row.name) == words.key(@row)
    and words.key(named_column.name) == words.key(@column)
}

pub fn Link.shown(self, loaded: Results) -> Text { @figure(loaded) else missing_figure }

// Braces that don't hold a link are just words, so nothing needs escaping.
pub fn pieces(text: Str) -> List<Piece> {
  // Every byte of the report is in one piece, in order, and a link is something in braces.
  claim covers(result, text.size)
  claim every piece in result {
    if piece.link is not none {
      text.get(piece.start) == '{' and text.get(piece.end - 1) == '}'
    }
  }

  // A piece's link is the one that's written between its braces.
  claim every piece in result {
    if piece.link is some(link) {
      piece.start + 2 <= piece.end
        and is_written_as(link, text.bytes[piece.start + 1..piece.end - 1])
    }
  }

  var found = List<Piece>(), done: Size = 0
  for at, byte in text.bytes {
    invariant covers(found, done) and done <= text.size

    if byte != '{' or at < done { continue }
    close = at + 1 + (text.bytes[at + 1..].find_in(link_stops) else continue)
    if text[close] != '}' { continue }
    link = parse_link(text[at + 1..close]) else continue
    if done < at { found.push(Piece { start: done, end: at }) }
    found.push(Piece { start: at, end: close + 1, link })
    done = close + 1
  }

  if done < text.size { found.push(Piece { start: done, end: text.size }) }
  found
}

spec fn covers(parts: [Piece], size: Int) -> Bool {
  if parts.size == 0 { return size == 0 }
  parts[0].start == 0
    and parts[parts.size - 1].end == size
    and (every part in parts { part.start < part.end <= size })
    and every at in 1..parts.size { parts[at - 1].end == parts[at].start }
}

spec fn is_written_as(link: Link, inside: [u8]) -> Bool {
  inside.parts('|') is [row, column, places]
    and link.row == row.trim()
    and link.column == column.trim()
    and parsed_int(places.trim()) == link.places
}

fn parse_link(inside: Str) -> Link? {
  claim if result is some(link) { is_written_as(link, inside) }

  [row, column, places] = inside.split('|').map(part => part.trim()) else return none
  if row.is_empty() or column.is_empty() { return none }
  Link { row, column, places: try Places.of(try places.to_int()) }
}

// Returns the offsets of the braces that are left of broken links. Those are the ones outside whole
// links, in a paragraph that also has a bar outside them.
pub fn broken_braces(text: Str) -> Set<Size> {
  var masked = copy text.bytes
  for piece in pieces(text) {
    if piece.link is not none { masked[piece.start..piece.end].fill('x') }
  }

  braces_beside_bars(masked)
}

fn braces_beside_bars(text: [u8]) -> Set<Size> {
  // Only a blank line keeps a brace and a bar apart.
  claim has_each_brace(result, text, text.size)

  var found = Set<Size>(), waiting = List<Size>(), has_bar = false, is_line_blank = false
  spec var paragraph = 0, line_break = 0
  for at, byte in text {
    // The claim holds of the text so far. The other invariants carry it past the next byte.
    invariant has_each_brace(found, text, at)
    invariant if is_line_blank {
      0 <= line_break < at
        and text[line_break] == '\n'
        and every each in line_break..at { text[each].is_space() }
    }

    invariant 0 <= paragraph <= at and every before in 0..paragraph {
      text[before].is_space() or has_blank_line(text, before, paragraph)
    }

    invariant every each in paragraph..at {
      (if text[each] == '|' { has_bar })
        and if text[each] is '{' | '}' {
          if has_bar { found.has(each) } else { waiting.has(each) }
        }
    }

    if byte is '{' | '}' { waiting.push(at) }
    if byte == '|' { has_bar = true }
    if has_bar { found.extend(replace(edit waiting, [])) }
    if byte == '\n' and is_line_blank {
      (waiting, has_bar) = ([], false)
      spec paragraph = at + 1
    }

    if byte == '\n' {
      spec line_break = at
    }

    is_line_blank = byte == '\n' or (is_line_blank and byte.is_space())
  }

  found
}

spec fn has_each_brace(found: Set<Size>, text: [u8], end: Int) -> Bool {
  every brace in 0..end {
    every bar in 0..end {
      if text.get(brace) is some('{' | '}') and text.get(bar) == '|' {
        found.has(brace) or has_blank_line(text, min(brace, bar), max(brace, bar))
      }
    }
  }
}

spec fn has_blank_line(text: [u8], from: Int, to: Int) -> Bool {
  any first in from..to {
    any second in first + 1..to {
      text.get(first) == '\n'
        and text.get(second) == '\n'
        and every at in first..second { text.get(at) is some(byte) and byte.is_space() }
    }
  }
}

pub fn Piece.shown(self, text: Str, loaded: Results) -> Text {
  // Whatever the results are, the author's words are shown as she wrote them.
  claim if @link is none { result == text[@start..@end] }

  if @link is some(link) { link.shown(loaded) } else { text[@start..@end] }
}

// Returns the text as its readers will see it.
pub fn render(text: Str, loaded: Results) -> Text {
  // It's the author's words in their order, with each link's figure in its place.
  claim result == pieces(text).flat_map(piece => if piece.link is some(link) {
    (link.figure(loaded) else "[missing]").bytes
  } else {
    text.bytes[piece.start..piece.end]
  })

  claim if not text.bytes.has('{') { result == text }

  var rendered = ""
  parts = pieces(text)
  for at, piece in parts {
    invariant if not text.bytes.has('{') {
      rendered == text.bytes[..if at == 0 { 0 } else { parts[at - 1].end }]
    }

    rendered.add(piece.shown(text, loaded))
  }

  rendered
}
