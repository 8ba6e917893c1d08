// What the tests of the screen share: the keys, and a Desk, which runs the view with no terminal.
// A file that uses a Desk needs the same `with` line as this one.
import extra/term_ui as ui
import extra/tui { Frame }
import ./app { App }
import ./storage
import ./trial { control_csv, files, trial_disk }
import ./view

with Fs, Disk, FileInfo, FileControl = trial_disk()

pub const up = "\x1b[A"
pub const down = "\x1b[B"
pub const right = "\x1b[C"
pub const left = "\x1b[D"
pub const home = "\x1b[H"
pub const end = "\x1b[F"
pub const end_of_report = "\x1b[1;5F"
pub const page_up = "\x1b[5~"
pub const page_down = "\x1b[6~"
pub const backspace = "\x7f"
pub const delete = "\x1b[3~"
pub const escape = "\x1b"

pub const undo = "\x1a"
pub const redo = "\x19"
pub const next_problem = "\x0e"
pub const previous_problem = "\x10"
pub const dismiss = "\x04"
pub const reload = "\x12"
pub const table = "\x14"
pub const help = "\x1bOP"
pub const save = "\x13"
pub const quit = "\x11"
pub const interrupt = "\x03"

pub fn paste(text: Str) -> Text { "\x1b[200~{text}\x1b[201~" }

pub const draft = `Avalon ({Avalon | Yield (t/ha) | 1}) outyielded Brio. Brio was the tallest.`

pub fn write_results(csv: Str) { Fs.files["results.csv"] = copy csv.bytes }

pub data Desk { app: App, session: ui.Session }

// Opens the files as they are.
pub fn Desk.open() -> Desk {
  var desk = Desk { app: storage.open(files()), session: ui.Session.new((80, 24)) }
  _ = desk.press("")
  desk
}

pub fn desk_with(text: Str) -> Desk {
  Fs.files["report.txt"] = copy text.bytes
  Desk.open()
}

pub fn desk_with_control(text: Str) -> Desk {
  write_results(control_csv)
  desk_with(text)
}

pub fn Desk.frame(edit self) -> Frame {
  @session.render((edit provider) => with ui.View = edit provider { view.show(edit @app, files()) })
}

// Returns the text on the screen after these keys.
pub fn Desk.press(edit self, keys: Str) -> Text {
  @session.send_keys(keys)
  @frame().text()
}

pub fn Desk.wait(edit self) -> Text {
  @session.advance(view.watch_interval)
  @press("")
}

pub fn Desk.reload_with(edit self, csv: Str) -> Text {
  write_results(csv)
  @press(reload)
}

pub fn Desk.text(self) -> Text { @app.editor.report.text }

pub fn Desk.listed(self) -> List<Text> {
  report = @app.editor.report
  report.problems().map(finding => report.wording(finding))
}

pub fn Desk.dimmed(edit self, line: Size) -> Text {
  @frame().runs()[line].filter(run => run.style.dim).map(run => run.text).join("")
}
