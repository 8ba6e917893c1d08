import ./editor { Editor }
import ./trial { trial }

fn texts(rows: [Row]) -> List<Text> {
  rows.map(row => row.glyphs.map(glyph => glyph.shown).join(""))
}

fn wrapped(text: Str, width: Size) -> List<Text> {
  texts(rows_from(Report.new(text, trial()), 0, width, 99))
}

test "rows break at spaces, or else where they're full" {
  expect wrapped("one two three\r\n\r\nabcdefghi", 7) == ["one two ", "three", "", "abcdefg", "hi"]
  expect wrapped("小麦小麦", 5) == ["小麦", "小麦"]
}

test "a figure takes the room of its value, and isn't split" {
  expect wrapped(`on {Avalon | Heading | 0} at`, 7) == ["on ", "2 June ", "at"]
}

test "a dismissal's mark takes one column" {
  expect wrapped(`{dismissed}a.{dismissed} b{dismissed}`, 4) == ["⊘a.⊘ ", "b⊘"]
}

test "columns and offsets agree" {
  row = rows_from(Report.new(`é {Avalon | Heading | 0}!`, trial()), 0, 40, 1)[0]
  expect row.column_of(3) == 2 and row.column_of(row.end) == 9
  expect row.offset_at(5) == 3 and row.offset_at(8) == row.end - 1 and row.offset_at(30) == row.end
}

test "the view scrolls only as far as it has to" {
  report = Report.new("a\nb b\nc\nd", trial())
  expect texts(visible_rows(report, 0, 2, 1, 2)) == ["a", "b "]
  expect texts(visible_rows(report, 0, 6, 1, 2)) == ["b", "c"]
  expect texts(visible_rows(report, 6, 0, 1, 2)) == ["a", "b "]
}

type Small = Int where 1 <= it <= 12

test "the cursor is always in view" (text: Text, top: u8, at: u8, width: Small, height: Small) {
  var cursor = Editor.new(Report.new(text, trial()))
  cursor.move_to(min(Int(at), text.size))
  rows = visible_rows(cursor.report, top, cursor.cursor, width, height)
  expect rows.size <= height and rows.count(row => row.start <= cursor.cursor <= row.end) == 1
}
