// The report without the marks that dismiss sentences. Only this is checked and printed, so a mark
// can't change how anything is read.

pub const mark = `{dismissed}`

// `marks` has the offset in `text` of each mark that was taken out, in order.
pub data Prose { text: Text, marks: List<Size> }

// If taking out a mark joins the halves of another, that goes too. So none is ever left.
pub fn of(report: Str) -> Prose {
  claim result.text == without_marks(report)

  var kept = List<u8>(), marks = List<Size>()
  for byte in report.bytes {
    kept.push(byte)
    if byte == '}' and kept.ends_with(mark) {
      kept.truncate(kept.size - mark.size)
      marks.push(kept.size)
    }
  }

  // A mark that was inside another ends up where that one does.
  for at in reverse 1..marks.size { marks[at - 1] = min(marks[at - 1], marks[at]) }
  Prose { text: kept.into_text() else panic("a mark is whole characters"), marks }
}

// Returns the offset in the report of one in the prose. It's after any marks that stand there.
pub fn Prose.to_report(self, at: Size) -> Size {
  at + mark.size * @marks.partition_point(place => place <= at)
}

// Returns the offset in the prose of one in the report.
pub fn Prose.from_report(self, at: Size) -> Size {
  var passed: Size = 0, most = @marks.size
  while passed < most {
    middle = (passed + most) / 2
    if @marks[middle] + mark.size * (middle + 1) <= at {
      passed = middle + 1
    } else {
      most = middle
    }
  }

  min(at - mark.size * passed, @marks.get(passed) else @text.size)
}

pub spec fn without_marks(report: [u8]) -> [u8] {
  decreases report.size

  last = report.last() else return []
  kept = without_marks(report[..report.size - 1]) + [last]
  if kept.ends_with(`{dismissed}`) { kept[..kept.size - 11] } else { kept }
}

// A report with no mark is left as it is.
pub proof fn words_are_kept(report: [u8]) {
  require every end in 0..=report.size { not report[..end].ends_with(mark) }

  claim without_marks(report) == report

  if report.size > 0 { words_are_kept(report[..report.size - 1]) }
}

// Wherever a mark is put, it makes no difference.
pub proof fn mark_is_ignored(before: [u8], after: [u8]) {
  claim without_marks(before + mark.bytes + after) == without_marks(before + after)

  if after.size > 0 {
    mark_is_ignored(before, after[..after.size - 1])
  } else {
    unfinished_mark_is_kept(before, mark.size - 1)
  }
}

proof fn unfinished_mark_is_kept(before: [u8], size: Int) {
  require 0 <= size < mark.size

  claim without_marks(before + mark.bytes[..size]) == without_marks(before) + mark.bytes[..size]

  if size > 0 { unfinished_mark_is_kept(before, size - 1) }
}

// Nor does taking the marks out of any part.
pub proof fn removal_is_ignored(before: [u8], part: [u8], after: [u8]) {
  claim without_marks(before + without_marks(part) + after) == without_marks(before + part + after)

  last = part.last() else return
  rest = part[..part.size - 1]
  removal_is_ignored(before, rest, [last] + after)
  mark_is_ignored(before + without_marks(part), after)
}
