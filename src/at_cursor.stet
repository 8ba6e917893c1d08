// Which sentence is at the cursor. These agree inside a sentence, but differ at its very end, and
// above all where the next one starts just there:
// - Ctrl-N and Ctrl-P go to a sentence's start, so they and Ctrl-D take the second.
// - The pane explains the first, which is the one that was just typed.
// - The list highlights both, and scrolls to whichever is higher on it.
//
// Each `cursor` is an offset in the prose.
import ./dismissals { Marked }
import ./report { Report }
import ./review { Finding }

// Returns the place on the list that Ctrl-N and Ctrl-P step from. For them alone, a cursor at the
// end of a sentence has left it, even if no other starts there.
pub fn to_step_from(problems: [Finding], cursor: Size) -> Size? {
  problems.find_where(finding => finding.start <= cursor < finding.end)
}

pub fn to_dismiss(report: Report, cursor: Size) -> read Finding? {
  report.findings.last_where(finding => touches(finding, cursor))
}

// A sentence with a mark needn't be a finding, so it's looked for separately.
pub fn to_unmark(report: Report, cursor: Size) -> Marked? {
  sentence = try report.marked.last_where(each => each.start <= cursor <= each.end)
  is_first_of_two = to_dismiss(report, cursor) is some(finding) and finding.start > sentence.start
  if is_first_of_two { none } else { sentence }
}

pub fn to_explain(report: Report, cursor: Size) -> read Finding? {
  report.findings.first_where(finding => touches(finding, cursor))
}

pub fn to_scroll_to(problems: [Finding], cursor: Size) -> Size? {
  problems.find_where(finding => touches(finding, cursor))
}

// Whether the cursor is inside a sentence or at either end.
pub fn touches(finding: Finding, cursor: Size) -> Bool { finding.start <= cursor <= finding.end }
