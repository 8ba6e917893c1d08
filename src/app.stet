// The state of the interface. There are no ports here.
import ./at_cursor
import ./editor { Editor }
import ./figures
import ./picker { Picker }
import ./reference { TablePosition }
import ./report { Report }
import ./results { Results }

pub type Mode =
  | writing
  | picking(Picker)
  | browsing(TablePosition)
  | reading_help
  | confirming_quit
  | confirming_overwrite

pub data Notice { text: Text, is_warning: Bool = false }

// What reading the results' file gave.
pub type Snapshot = contents(Frozen<List<u8>>) | unreadable(Text)

pub data App {
  editor: Editor,
  saved: Text,                    // what the report's file held when it was last read or written
  used: Snapshot,                 // the results' file as it was at the last reload
  glimpsed: Snapshot? = none,     // the same, at the last look
  results_problem: Text? = none,  // why the loaded results aren't the file's
  departed: List<Text> = [],      // the varieties that have left since she opened the results
  mode: Mode = :writing,
  notice: Notice? = none,
  top: Size = 0,             // the offset of the first row on the screen
  goal_column: Int? = none,  // where a run of Up and Down began
}

pub fn App.new(text: Str, take loaded: Results, take used: Snapshot) -> App {
  var app = App { editor: Editor.new(Report.new(text, loaded)), saved: text, used }
  if table_warning(app.editor.report.loaded) is some(warning) { app.warn(warning) }
  app
}

pub fn App.is_modified(self) -> Bool { @editor.report.text != @saved }

pub fn App.tell(edit self, text: Str) { @notice = Notice { text } }

pub fn App.warn(edit self, text: Str) { @notice = Notice { text, is_warning: true } }

pub fn App.reload(edit self, take corrected: Results) {
  claim @editor.report.text == old @editor.report.text
  claim @editor.report.loaded == Frozen.of(corrected)

  // A variety that was in the results, or that she was being warned of, is in the warning unless
  // it's among the new results' varieties.
  claim every row in (old @editor.report.loaded).rows {
    if row.role is :variety { corrected.has_variety(row.name) or @departed.has(row.name) }
  }

  claim every name in old @departed { corrected.has_variety(name) or @departed.has(name) }

  @results_problem = none
  if Frozen.of(corrected) == @editor.report.loaded { return @tell("The results haven't changed.") }
  @departed = corrected.lacking(@editor.report.loaded.varieties() + @departed)
  @editor.reload(corrected)

  report = @editor.report
  lapsed = report.problems().filter(finding => report.was_true(finding))
  untrue = lapsed.count(finding => finding.verdict() is :untrue)
  var summary = "Reloaded: {report.former_figures.size.with_noun("figure", "figures")} changed"
  summary.add(", {untrue.with_noun("sentence", "sentences")} no longer true")
  if lapsed.size > untrue { summary.add(", {lapsed.size - untrue} no longer checkable") }
  warning = table_warning(report.loaded)
  if warning is some(more) { summary.add(". {more}") } else { summary.add(".") }
  @notice = Notice { text: summary, is_warning: not lapsed.is_empty() or warning is not none }
}

const max_departed_names = 3

// A variety that leaves can make a false claim true, and no sentence is listed for that.
pub fn App.departure_warning(self) -> Text? {
  if @departed.is_empty() { return none }
  named = @departed.first_items(max_departed_names)
  rest: Text = if @departed.size > named.size {
    " and {@departed.size - named.size} more"
  } else {
    ""
  }

  "No longer among the varieties: {named.join(", ")}{rest}. ^T shows the results."
}

pub fn App.open_results(edit self) {
  @mode = :browsing(TablePosition {})
  @departed.clear()
}

// Moves to the next or previous sentence on the list, and goes round at its end.
pub fn App.go_to_problem(edit self, forward: Bool) {
  problems = @editor.report.problems()
  if problems.is_empty() { return @tell("No sentence needs a look.") }
  current: Int? = at_cursor.to_step_from(problems, @editor.prose_cursor())
  target = if forward { (current else -1) + 1 } else { (current else 0) - 1 }
  @editor.move_to(@editor.report.prose.to_report(problems[target.floor_mod(problems.size)].start))
}

// Dismisses the sentence at the cursor, or takes its dismissal back.
pub fn App.toggle_dismissal(edit self) {
  // Her words, the finished text and every verdict stay as they were.
  spec before = old @editor.report
  claim @editor.report.prose.text == before.prose.text
  claim figures.render(@editor.report.prose.text, @editor.report.loaded)
    == figures.render(before.prose.text, before.loaded)
  claim @editor.report.findings == before.findings

  cursor = @editor.prose_cursor()
  if at_cursor.to_unmark(@editor.report, cursor) is some(sentence) {
    @editor.remove_marks(sentence)
    return @tell("The dismissal is taken back.")
  }

  nothing = "There's nothing to dismiss here."
  finding = at_cursor.to_dismiss(@editor.report, cursor) else return @tell(nothing)
  match finding.chief_obstacle(@editor.report.loaded) {
    some(:missing_result) =>
      @warn("A missing result or threshold can't be dismissed, since it's no false alarm.")
    some(:broken_link) => @warn("A broken link can't be dismissed, so mend it first.")
    some(:false_claim) => @tell(nothing)
    none if finding.verdict() is :holds => @tell(nothing)
    none => {
      @editor.add_mark(finding.end)
      @tell("Dismissed. ^D takes that back.")
    }
  }
}

fn table_warning(loaded: Results) -> Text? {
  first = try loaded.warnings.first()
  if loaded.warnings.size == 1 { first } else { "{first} (and {loaded.warnings.size - 1} more)" }
}
