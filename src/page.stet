// The page of text: how it's drawn, and the keys that edit it.
import extra/term_ui as ui
import extra/tui { Event, Frame, Style }
import ./app { App }
import ./checks_pane
import ./editor { Unit }
import ./layout { Row }
import ./prose
import ./report { Report }

// The columns at the right for a space that hangs, and the cursor after it.
const overhang = 2

pub fn show(edit app: App) {
  ui.with_size((columns, height) => {
    width = max(columns - overhang, 1)
    rows = layout.visible_rows(app.editor.report, app.top, app.editor.cursor, width, max(height, 1))
    app.top = rows[0].start
    ui.canvas((edit frame) => draw(edit frame, app, rows))
    if app.mode is :writing {
      ui.on_event(event => handle(edit app, event, width, max(height - 1, 1)))
    }
  })
}

fn draw(edit frame: Frame, app: App, rows: [Row]) {
  cursor = app.editor.cursor
  for line, row in rows {
    var column = 0
    for glyph in row.glyphs {
      frame.put(column, line, glyph.shown, style_of(app.editor.report, glyph.unit))
      column += glyph.width
    }

    if row.start <= cursor <= row.end { frame.cursor = (row.column_of(cursor), line) }
  }
}

fn style_of(report: Report, unit: Unit) -> Style {
  at = report.prose.from_report(unit.start)
  dim = report.is_dismissed_at(at) or report.text[unit.start..unit.end] == prose.mark
  if unit.link is some(link) {
    color: tui.Color = if link.figure(report.loaded) is none { :yellow } else { :cyan }
    return Style { color, bold: not dim, dim, reverse: report.former_figures.has(link) }
  }

  if dim { return Style { dim } }
  finding = report.finding_at(at) else return Style {}
  check = finding.checks.first_where(each => each.reading.start <= at < each.reading.end)
    else return Style {}
  Style {
    color: checks_pane.color(check.verdict),
    underline: true,
    reverse: check.verdict is :untrue,
  }
}

// Returns false for an event that isn't the page's.
fn handle(edit app: App, event: Event, width: Size, page_rows: Size) -> Bool {
  distance = match event {
    :key(:up, :plain) => -1
    :key(:down, :plain) => 1
    :key(:page_up, :plain) => -page_rows
    :key(:page_down, :plain) => page_rows
    else => {
      app.goal_column = none
      return handle_in_row(edit app, event, width)
    }
  }

  edit editor = app.editor
  goal = app.goal_column
    else layout.row_near(editor.report, editor.cursor, width, 0).column_of(editor.cursor)
  editor.move_to(layout.row_near(editor.report, editor.cursor, width, distance).offset_at(goal))
  app.goal_column = goal
  true
}

fn handle_in_row(edit app: App, event: Event, width: Size) -> Bool {
  edit editor = app.editor
  match event {
    :key(:char(typed), :plain) => editor.insert("{typed}")
    :key(:enter, :plain) => editor.insert("\n")
    :paste(pasted) => editor.insert(pasted)
    :key(:backspace, :plain) | :key(:char('h'), :ctrl) => editor.erase_back()
    :key(:delete, :plain) => editor.erase_forward()
    :key(:left, :plain) => editor.move_to(editor.previous_stop())
    :key(:right, :plain) => editor.move_to(editor.next_stop())
    :key(:home, :plain) =>
      editor.move_to(layout.row_near(editor.report, editor.cursor, width, 0).start)
    :key(:end, :plain) =>
      editor.move_to(layout.row_near(editor.report, editor.cursor, width, 0).end)
    :key(:home, :ctrl) => editor.move_to(0)
    :key(:end, :ctrl) => editor.move_to(editor.report.text.size)
    :key(:char('z'), :ctrl) => editor.undo()
    :key(:char('y'), :ctrl) => editor.redo()
    else => return false
  }

  true
}
