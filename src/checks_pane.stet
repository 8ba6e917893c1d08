// What the checks found: the sentences that need attention, and the reasons at the cursor.
import extra/term_ui as ui
import extra/tui { Run, Style }
import ./app { App }
import ./at_cursor
import ./explain
import ./judge { Verdict }
import ./report { Report }
import ./review { Finding }

pub table color(verdict: Verdict) -> tui.Color {
  :holds       => :green
  :untrue      => :red
  :uncheckable => :yellow
}

pub fn tally(report: Report) -> Text {
  verdicts = report.findings
    .filter(finding => not report.is_dismissed(finding))
    .map(finding => finding.verdict())
  true_count = verdicts.count(verdict => verdict is :holds)
  untrue_count = verdicts.count(verdict => verdict is :untrue)
  counts = "{true_count} true  {untrue_count} not true  {verdicts.size - true_count - untrue_count} uncheckable"
  dismissed_count = report.marked.count(sentence => report.is_dismissed_at(sentence.start))
  if dismissed_count == 0 { counts } else { "{counts}  {dismissed_count} dismissed" }
}

// Each part keeps its height, so that the page doesn't jump as the author types.
pub fn show(app: App, screen_rows: Size) {
  ui.separator()
  ui.column(height: :fixed(screen_rows / 5), padding: (1, 0), () => reasons(app))
  problem_list(app, max(screen_rows / 6, 1))
}

fn reasons(app: App) {
  report = app.editor.report
  if app.editor.figure_here() is some(link) and link.figure(report.loaded) is not none {
    former = if report.former_figures.get(link) is some(shown) { " (was {shown})" } else { "" }
    ui.label("= {explain.of_link(link, report.loaded)}{former}", style: Style { color: :cyan })
  }

  finding = at_cursor.to_explain(report, app.editor.prose_cursor()) else return
  for (verdict, line) in explain.lines(finding, report.loaded) {
    ui.text("{explain.mark(verdict)} {line}", style: Style { color: color(verdict) })
  }
}

// Shows the part of the list that has the cursor's sentence, or else its top.
fn problem_list(app: App, rows: Size) {
  problems = app.editor.report.problems()
  current = at_cursor.to_scroll_to(problems, app.editor.prose_cursor()) else 0
  first = (current - rows / 2).clamp(0, max(problems.size - rows, 0))
  shown = problems[first..].first_items(rows)
  title: Text = if shown.size < problems.size {
    "Sentences to look at ({first + 1}-{first + shown.size} of {problems.size})"
  } else {
    "Sentences to look at"
  }

  ui.panel(title, height: :fixed(rows + 2), () => {
    if problems.is_empty() { ui.label("None.", style: Style { dim: true }) }
    for finding in shown { problem_row(app, finding) }
  })
}

fn problem_row(app: App, finding: Finding) {
  (report, verdict) = (app.editor.report, finding.verdict())
  status = Run {
    text: "{explain.mark(verdict)} {report.status(finding)}: ",
    style: Style { color: color(verdict), bold: report.was_true(finding) },
  }

  wording = Run {
    text: report.wording(finding),
    style: Style { reverse: at_cursor.touches(finding, app.editor.prose_cursor()) },
  }

  ui.styled_text([status, wording], wraps: false)
}
