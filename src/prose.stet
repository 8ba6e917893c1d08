// The report without the marks that dismiss sentences. Only this is checked and printed, so a mark
// can't change how anything is read.

pub const mark = `{dismissed}`

// `marks` has the offset in `text` of each mark that was taken out, in order.
pub data Prose { text: Text, marks: List<Size> }

// If taking out a mark joins the halves of another, that goes too. So none is ever left.
pub fn of(report: Str) -> Prose {
  var kept = List<u8>(), marks = List<Size>()
  for byte in report.bytes {
    kept.push(byte)
    if byte == '}' and kept.ends_with(mark) {
      kept.truncate(kept.size - mark.size)
      marks.push(kept.size)
    }
  }

  // A mark that was inside another ends up where that one does.
  for at in reverse 1..marks.size { marks[at - 1] = min(marks[at - 1], marks[at]) }
  Prose { text: kept.into_text() else panic("a mark is whole characters"), marks }
}

// Returns the offset in the report of one in the prose. It's after any marks that stand there.
pub fn Prose.to_report(self, at: Size) -> Size {
  at + mark.size * @marks.partition_point(place => place <= at)
}

// Returns the offset in the prose of one in the report.
pub fn Prose.from_report(self, at: Size) -> Size {
  var passed: Size = 0, most = @marks.size
  while passed < most {
    middle = (passed + most) / 2
    if @marks[middle] + mark.size * (middle + 1) <= at {
      passed = middle + 1
    } else {
      most = middle
    }
  }

  min(at - mark.size * passed, @marks.get(passed) else @text.size)
}
