// sentences [--print] REPORT RESULTS
//
// A report editor whose figures and comparisons follow a table of trial results.
import cli
import io
import screen_io { ScreenIo }
import system
import terminal
import extra/term_ui as ui
import ./app { App }
import ./explain
import ./figures
import ./report { Report }
import ./review
import ./storage { Failure, Paths }
import ./view

// Edits REPORT, a text file, and checks it against RESULTS, a CSV file.
data Options {
  report: cli.File,
  results: cli.File,
  print: Bool,  // print the finished text, and list the sentences that don't pass
}

Options is cli.Cli { report as "REPORT", results as "RESULTS" }

// How long the program has to finish after a signal such as SIGTERM.
const time_to_stop = 5s

// The mouse is left to the terminal, for selecting text.
fn run_on_screen(edit app: App, paths: Paths) -> ui.Ending {
  (ending, received) = terminal.full_screen(time_to_stop, screen => with ScreenIo = screen.io() {
    ui.run(
      edit app,
      ui.Options { uses_mouse: false },
      (edit draft, edit provider) => with ui.View = edit provider { view.show(edit draft, paths) },
    )
  })

  // If a signal stopped the program, it exits by that signal once main has returned.
  if received is some(signal) { Signals.exit_with_signal(signal) }
  ending
}

fn edit_report(paths: Paths) -> u8 {
  var app = storage.open(paths)
  ending = run_on_screen(edit app, paths) catch e {
    storage.rescue(paths, edit app)
    fail Failure { message: "can't use the terminal: {e}" }
  }

  if ending is :quit { return 0 }
  storage.rescue(paths, edit app)
  1
}

fn print_report(report: Report) -> u8 {
  // It prints the rendered text and nothing else, and returns 0 exactly when every sentence passes
  // or is dismissed.
  claim if succeeds {
    io.printed() == figures.render(report.prose.text, report.loaded)
  }

  claim if succeeds {
    result
      == if every finding in review.findings(report.prose.text, report.loaded) {
        finding.verdict() is :holds or report.is_dismissed(finding)
      } {
        0
      } else {
        1
      }
  }

  // Whatever is dismissed, a report doesn't pass with a false claim, a broken link, or a missing
  // figure, result or threshold.
  claim if succeeds and result == 0 {
    every finding in report.findings {
      finding.verdict() is not :untrue
        and not finding.has_broken_link
        and finding.is_supplied(report.loaded)
    }
  }

  io.write_stdout(figures.render(report.prose.text, report.loaded)) catch e {
    fail Failure { message: "can't print the report: {e}" }
  }

  for warning in report.loaded.warnings { io.print_error("warning: {warning}") }

  problems = report.problems()
  for finding in problems {
    io.print_error("{report.status(finding)}: {report.wording(finding)}")
    for (verdict, line) in explain.lines(finding, report.loaded) {
      io.print_error("  {explain.mark(verdict)} {line}")
    }
  }

  if problems.is_empty() { 0 } else { 1 }
}

fn main() -> u8 {
  options = cli.read<Options>("sentences") catch e { return cli.report(e) }
  paths = Paths { report: options.report.path(), results: options.results.path() }
  (if options.print {
    print_report(storage.open(paths, may_be_new: false).editor.report)
  } else {
    edit_report(paths)
  }) catch e {
    io.report(2, "sentences: {system.unquoted_line(e.message)}")
  }
}
