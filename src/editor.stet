// A cursor in the report, and the edits that can be made there. A figure or a dismissal's mark
// acts as one character.
import unicode
import ./dismissals { Marked }
import ./figures { Link }
import ./prose
import ./report { Report }
import ./results { Results }

// At offset `at`, `removed` was replaced by `inserted`.
data Change { at: Size, removed: Text, inserted: Text }

// `cursor` is a byte offset, which is never inside a character, a link or a mark.
pub type Editor {
  pub readonly report: Report,
  pub readonly cursor: Size = 0,
  done: List<Frozen<Change>> = [],
  undone: List<Frozen<Change>> = [],
}
  // Undo and redo only ever take out the very text that they recorded.
  claim can_undo(@report.text, @done) and can_redo(@report.text, @undone)

  // Whatever she does, undoing it all gives the text that she opened.
  claim every method { @opened_text() == (old self).opened_text() }

// What the cursor steps over: a character as a reader sees it, a figure or a mark.
pub data Unit { start: Size, end: Size, link: Link? = none }

// Returns where the line at this offset starts and ends, without its line break.
pub fn line_at(text: Str, at: Size) -> (Size, Size) {
  start = if text.bytes[..at].find_last('\n') is some(before) { before + 1 } else { 0 }
  end = at + (text.bytes[at..].find('\n') else return (start, text.size))
  (start, if end > start and text[end - 1] == '\r' { end - 1 } else { end })
}

pub fn line_units(text: Str, at: Size) -> List<Unit> {
  (line_start, line_end) = line_at(text, at)
  var units = List<Unit>()
  for piece in figures.pieces(text[line_start..line_end]) {
    var start = line_start + piece.start
    end = line_start + piece.end
    if piece.link is not none {
      units.push(Unit { start, end, link: piece.link })
      continue
    }

    for run in text[start..end].split_text(prose.mark) {
      for character in unicode.graphemes(run) {
        units.push(Unit { start, end: start + character.size })
        start += character.size
      }

      if start == end { break }
      units.push(Unit { start, end: start + prose.mark.size })
      start += prose.mark.size
    }
  }

  units
}

pub fn Editor.new(take report: Report) -> Editor {
  claim result.opened_text() == (old report).text

  Editor { report }
}

pub fn Editor.reload(edit self, take corrected: Results) {
  claim @report.text == old @report.text and @cursor == old @cursor
  claim @report.loaded == Frozen.of(corrected)

  @report.reload(corrected)
}

// Moves to the first place at or after this offset where the cursor can be.
pub fn Editor.move_to(edit self, at: Size) {
  claim identical(self, Editor { ..old self, cursor: @cursor })

  text = @report.text
  @cursor = if at > line_at(text, at).1 {
    at + 1  // between CR and LF
  } else {
    line_units(text, at).first_where(unit => unit.start < at < unit.end)?.end else at
  }
}

pub fn Editor.previous_stop(self) -> Size {
  if line_units(@report.text, @cursor).last_where(unit => unit.start < @cursor) is some(unit) {
    return unit.start
  }

  if @cursor == 0 { 0 } else { line_at(@report.text, @cursor - 1).1 }
}

pub fn Editor.next_stop(self) -> Size {
  if line_units(@report.text, @cursor).first_where(unit => unit.end > @cursor) is some(unit) {
    return unit.end
  }

  @cursor + 1 + (@report.text[@cursor..].find('\n') else return @cursor)
}

pub fn Editor.prose_cursor(self) -> Size { @report.prose.from_report(@cursor) }

// Returns the figure that's under the cursor, or else just before it.
pub fn Editor.figure_here(self) -> Link? {
  line_units(@report.text, @cursor)
    .last_where(unit => unit.link is not none and unit.start <= @cursor <= unit.end)?.link
}

// Line breaks, however they arrive, are written as the report already has them.
pub fn Editor.insert(edit self, typed: Str) {
  // Typing removes nothing, and apart from its line breaks it goes in as it was typed.
  spec before = (old @report.text).bytes[..old @cursor]
  spec after = (old @report.text).bytes[old @cursor..]
  claim @report.text.size >= before.size + after.size
  claim @report.text.bytes.starts_with(before) and @report.text.bytes.ends_with(after)
  claim if not typed.has('\r') and not typed.has('\n') {
    @report.text == before + typed.bytes + after
  }

  line_break = if @report.text.contains("\r\n") { "\r\n" } else { "\n" }
  @change(
    @cursor,
    @cursor,
    typed.replace("\r\n", "\n").replace("\r", "\n").replace("\n", line_break),
  )
}

pub fn Editor.erase_back(edit self) {
  spec text = (old @report.text).bytes
  claim @report.text == text[..(old self).previous_stop()] + text[old @cursor..]

  @change(@previous_stop(), @cursor, "")
}

pub fn Editor.erase_forward(edit self) {
  spec text = (old @report.text).bytes
  claim @report.text == text[..old @cursor] + text[(old self).next_stop()..]

  @change(@cursor, @next_stop(), "")
}

// Puts a mark at an offset in the prose.
pub fn Editor.add_mark(edit self, at: Size) {
  claim @report.prose.text == old @report.prose.text and @report.loaded == old @report.loaded

  (place, cursor) = (@report.prose.to_report(at), @prose_cursor())
  spec text = @report.text.bytes
  @change(place, place, prose.mark)
  proof prose.mark_is_ignored(text[..place], text[place..])
  @move_to(@report.prose.to_report(cursor))
}

pub fn Editor.remove_marks(edit self, sentence: Marked) {
  claim @report.prose.text == old @report.prose.text and @report.loaded == old @report.loaded

  (start, end) = (@report.prose.to_report(sentence.start), @report.prose.to_report(sentence.end))
  cursor = @prose_cursor()
  spec text = @report.text.bytes
  @change(start, end, prose.of(@report.text[start..end]).text)
  proof prose.removal_is_ignored(text[..start], text[start..end], text[end..])
  @move_to(@report.prose.to_report(cursor))
}

fn Editor.change(edit self, start: Size, end: Size, inserted: Str) {
  require start <= end <= @report.text.size

  // An edit changes just its own part of the text.
  claim @report.text
    == (old @report.text).bytes[..start] + inserted.bytes + (old @report.text).bytes[end..]

  if start == end and inserted.is_empty() { return }
  made = Change { at: start, removed: @report.text[start..end], inserted }
  apply(edit @report, made)
  @undone.clear()
  if @done.last() is some(last) and continues_word(last, made) {
    @done[@done.size - 1] =
      Frozen.of(Change { at: last.at, removed: "", inserted: last.inserted + inserted })
  } else {
    @done.push(Frozen.of(made))
  }

  @move_to(start + inserted.size)
}

// Typing is undone a word at a time, and a dismissal by itself.
fn continues_word(last: Change, next: Change) -> Bool {
  last.removed.is_empty()
    and next.removed.is_empty()
    and next.at == last.at + last.inserted.size
    and next.inserted.char_count() == 1
    and not last.inserted.bytes.any(byte => byte.is_space())
    and last.inserted != prose.mark
}

fn apply(edit report: Report, change: Change) {
  report.splice(change.at, change.at + change.removed.size, change.inserted)
}

pub fn Editor.undo(edit self) {
  claim @done.size == max((old @done).size - 1, 0)

  change = @done.pop() else return
  apply(edit @report, Change { at: change.at, removed: change.inserted, inserted: change.removed })
  @undone.push(change)
  @move_to(change.at + change.removed.size)
}

pub fn Editor.redo(edit self) {
  change = @undone.pop() else return
  apply(edit @report, change)
  @done.push(change)
  @move_to(change.at + change.inserted.size)
}

// The text that undoing every change would give.
spec fn Editor.opened_text(self) -> [u8] { without(@report.text, @done) }

spec fn without(text: [u8], changes: [Frozen<Change>]) -> [u8] {
  decreases changes.size

  last = changes.last() else return text
  without(swapped(text, last.at, last.inserted, last.removed), changes[..changes.size - 1])
}

spec fn can_undo(text: [u8], changes: [Frozen<Change>]) -> Bool {
  decreases changes.size

  last = changes.last() else return true
  has_at(text, last.at, last.inserted)
    and can_undo(swapped(text, last.at, last.inserted, last.removed), changes[..changes.size - 1])
}

spec fn can_redo(text: [u8], changes: [Frozen<Change>]) -> Bool {
  decreases changes.size

  next = changes.last() else return true
  has_at(text, next.at, next.removed)
    and can_redo(swapped(text, next.at, next.removed, next.inserted), changes[..changes.size - 1])
}

spec fn has_at(text: [u8], at: Int, part: [u8]) -> Bool {
  0 <= at <= text.size - part.size and text[at..at + part.size] == part
}

spec fn swapped(text: [u8], at: Int, part: [u8], other: [u8]) -> [u8] {
  if has_at(text, at, part) { text[..at] + other + text[at + part.size..] } else { text }
}
