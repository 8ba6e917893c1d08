// Reads and writes the two files.
import io
import ./app { App, Snapshot }
import ./results { Results }
import ./results_csv

pub data Paths { report: Path, results: Path }

pub data Failure { message: Text }

type ChangedElsewhere {}

const rescue_name = "rescued-report.txt"
const rescue_divider = "\n\n===== Rescued later =====\n\n"

// A new report starts empty.
pub fn open(paths: Paths, may_be_new: Bool = true) -> App {
  snapshot = read_results(paths)
  loaded = parse_results(snapshot)
  text = io.read_text(paths.report) catch e {
    if e.reason is not :missing or not may_be_new {
      fail Failure { message: "can't read the report: {e}" }
    }

    return App.new("", loaded, snapshot)
  }

  is_one_file = io.is_same_file(paths.report, paths.results) catch e {
    fail Failure { message: "{e}" }
  }

  if is_one_file {
    fail Failure { message: "the report and the results have to be different files" }
  }

  App.new(text, loaded, snapshot)
}

fn read_results(paths: Paths) -> Snapshot {
  :contents(Frozen.of(io.read(paths.results) catch e { return :unreadable("{e}") }))
}

fn parse_results(snapshot: Snapshot) -> Results {
  match snapshot {
    :unreadable(reason) => fail Failure { message: "can't read the results: {reason}" }
    :contents(bytes) => results_csv.parse(bytes) catch e {
      fail Failure { message: "can't use the results: {e.reason}" }
    }
  }
}

// A second read of a pipe would wait for a writer, with the screen frozen.
fn reread_results(paths: Paths) -> Snapshot {
  stat = io.stat(paths.results) catch e { return :unreadable("{e}") }
  if stat is some(found) and found.kind is not :file {
    return :unreadable("only an ordinary file can be reloaded")
  }

  read_results(paths)
}

pub fn reload(paths: Paths, edit app: App) { use_results(edit app, reread_results(paths)) }

// Reloads once the file has changed and then stayed the same, so as not to catch it half written.
pub fn watch(paths: Paths, edit app: App) {
  snapshot = reread_results(paths)
  if snapshot != app.used and snapshot == app.glimpsed { use_results(edit app, snapshot) }
  app.glimpsed = snapshot
}

fn use_results(edit app: App, snapshot: Snapshot) {
  // Whatever is in the file, the report's text is untouched.
  claim app.editor.report.text == old app.editor.report.text

  // Either the results are reloaded, or the screen has a reason to show why they weren't.
  claim App.reload called or app.results_problem is not none

  app.used = snapshot
  corrected = parse_results(snapshot) catch e {
    app.results_problem = e.message
    return
  }

  app.reload(corrected)
}

// Saves the report, or says why not. If another program has changed the file, it asks first.
pub fn save(paths: Paths, edit app: App, overwrites: Bool = false) {
  // The report only counts as saved once it has been written.
  claim app.saved == old app.saved or io.update returned _
  claim app.saved == old app.saved or app.saved == app.editor.report.text
  claim app.editor.report.text == old app.editor.report.text

  app.mode = :writing
  io.update(paths.report, contents => {
    if not overwrites
        and contents is some(bytes)
        and bytes != app.saved.bytes
        and bytes != app.editor.report.text.bytes {
      fail ChangedElsewhere {}
    }

    copy app.editor.report.text.bytes
  }) catch e {
    match e {
      ChangedElsewhere(_) => app.mode = :confirming_overwrite
      io.Error(problem) => app.warn("Not saved: {problem}")
    }

    return
  }

  app.saved = app.editor.report.text
  app.tell("Saved.")
}

// Keeps the author's work when there's no asking her, as when the terminal is closed. Fails, saying
// where the work went, if it couldn't go in the report.
pub fn rescue(paths: Paths, edit app: App) {
  if app.is_modified() { save(paths, edit app) }
  if not app.is_modified() { return }
  text = app.editor.report.text
  io.update("./{rescue_name}", contents => {
    if contents is some(earlier) {
      concat([earlier, rescue_divider, text])
    } else {
      copy text.bytes
    }
  }) catch _ {
    Console.print(text)
    fail Failure { message: "can't save the report, so it's printed above" }
  }

  fail Failure { message: "can't save the report, so your version is in {rescue_name}" }
}
