// The whole screen, and the keys that aren't for editing.
import extra/term_ui as ui
import extra/tui { Style }
import ./app { App }
import ./checks_pane
import ./page
import ./picker { Picker }
import ./reference { TablePosition }
import ./storage { Paths }

pub const watch_interval = 500ms

// On a screen any shorter, the page needs all the room.
const min_rows_for_checks = 10

// This runs again after every key or timer.
pub fn show(edit app: App, paths: Paths) {
  // A notice lasts until the next key.
  ui.intercept_keys(_ => {
    app.notice = none
    false
  })

  if ui.every("watch", watch_interval) { storage.watch(paths, edit app) }

  title_bar(app, paths)
  if app.results_problem is some(problem) {
    ui.text("Showing the earlier results: {problem}", style: Style { color: :red, bold: true })
  }

  if app.departure_warning() is some(warning) {
    ui.text(warning, style: Style { color: :yellow, bold: true })
  }

  ui.with_size((_, rows) => {
    ui.column(height: :fill, padding: (1, 0), () => page.show(edit app))
    if rows >= min_rows_for_checks { checks_pane.show(app, rows) }
  })

  status_line(app)

  match app.mode {
    :writing => commands(edit app, paths)
    :picking(open) => pick_figure(edit app, open)
    :browsing(position) => table_dialog(edit app, position)
    :reading_help => help_dialog(edit app)
    :confirming_quit => quit_dialog(edit app, paths)
    :confirming_overwrite => overwrite_dialog(edit app, paths)
  }

  // Ctrl-C would otherwise end the program without asking.
  if ui.is_pressed(:char('c'), mods: :ctrl) { ask_to_quit(edit app) }
}

fn title_bar(app: App, paths: Paths) {
  ui.row(gap: 2, padding: (1, 0), style: Style { reverse: true }, () => {
    ui.label(
      "{paths.report.display()}{if app.is_modified() { " (not saved)" } else { "" }}",
      width: :fill,
    )
    ui.label(checks_pane.tally(app.editor.report))
  })
}

fn status_line(app: App) {
  if app.notice is some(notice) {
    ui.text(notice.text, style: Style {
      color: if notice.is_warning { :yellow } else { :usual },
      bold: true,
    })
  } else {
    ui.label(
      "Tab figure  ^N next problem  ^R reload  ^T table  ^S save  ^Q quit  F1 help",
      style: Style { dim: true },
    )
  }
}

fn commands(edit app: App, paths: Paths) {
  if ui.is_pressed(:tab) { app.mode = :picking(Picker.new(app.editor)) }
  if ui.is_pressed(:char('n'), mods: :ctrl) { app.go_to_problem(forward: true) }
  if ui.is_pressed(:char('p'), mods: :ctrl) { app.go_to_problem(forward: false) }
  if ui.is_pressed(:char('d'), mods: :ctrl) { app.toggle_dismissal() }
  if ui.is_pressed(:char('r'), mods: :ctrl) { storage.reload(paths, edit app) }
  if ui.is_pressed(:char('t'), mods: :ctrl) { app.open_results() }
  if ui.is_pressed(:function(1)) { app.mode = :reading_help }
  if ui.is_pressed(:char('s'), mods: :ctrl) { storage.save(paths, edit app) }
  if ui.is_pressed(:char('q'), mods: :ctrl) { ask_to_quit(edit app) }
}

fn pick_figure(edit app: App, take open: Picker) {
  app.mode = if open.show(edit app.editor) { :writing } else { :picking(open) }
}

fn table_dialog(edit app: App, take position: TablePosition) {
  ui.dialog("table", "Results, unrounded", width: :percent(100), height: :percent(100), () => {
    reference.show_table(edit position, app.editor.report.loaded)
    app.mode = :browsing(position)
    back_keys(edit app)
    ui.key_help()
  })
}

fn help_dialog(edit app: App) {
  ui.dialog("help", "Help", width: :percent(100), height: :percent(100), () => {
    reference.show_help()
    back_keys(edit app)
    ui.key_help()
  })
}

fn ask_to_quit(edit app: App) {
  if app.is_modified() { app.mode = :confirming_quit } else { ui.quit() }
}

fn quit_dialog(edit app: App, paths: Paths) {
  ui.dialog("quit", "Save your changes?", () => {
    if ui.is_pressed(:char('y'), help: "save and quit") {
      storage.save(paths, edit app)
      if not app.is_modified() { ui.quit() }
    }

    if ui.is_pressed(:char('n'), help: "discard") { ui.quit() }
    back_keys(edit app)
    ui.key_help()
  })
}

fn overwrite_dialog(edit app: App, paths: Paths) {
  ui.dialog("overwrite", "Overwrite the report?", () => {
    ui.text("Another program has changed it since you opened it.")
    if ui.is_pressed(:char('o'), help: "overwrite") {
      storage.save(paths, edit app, overwrites: true)
    }

    back_keys(edit app)
    ui.key_help()
  })
}

fn back_keys(edit app: App) {
  if ui.is_pressed(:escape, help: "go back") or ui.is_pressed(:char('c'), mods: :ctrl) {
    app.mode = :writing
  }
}
