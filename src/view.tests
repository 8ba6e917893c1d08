// Saving, quitting, and random use of the whole screen.
import ./desks {
  backspace, desk_with, dismiss, down, draft, end, escape, help, interrupt, left, next_problem,
  page_down, page_up, previous_problem, quit, redo, reload, right, save, table, undo, up,
  write_results,
}
import ./trial { corrected_csv, trial_csv, trial_disk }

with Fs, Disk, FileInfo, FileControl = trial_disk()

test "quitting asks about unsaved work" {
  var desk = desk_with("")
  expect desk.press("a" + each(quit, interrupt)).contains("Save your changes?")
  _ = desk.press("x")
  _ = desk.press(each(escape, interrupt))
  expect not desk.session.has_quit()

  (answer, kept) = each(("y", "a"), ("n", ""))
  _ = desk.press(quit + answer)
  expect desk.session.has_quit() and Fs.files["report.txt"] == kept
}

test "a save that fails doesn't quit" {
  var desk = desk_with("")
  Fs.free_bytes = 0
  expect desk.press("a{quit}y").contains("Not saved") and not desk.session.has_quit()
}

test "two editors don't overwrite each other unasked" {
  var first = desk_with(""), second = desk_with("")
  _ = first.press("one{save}")
  expect second.press("two{save}").contains("Another program") and Fs.files["report.txt"] == "one"
  _ = second.press("o")
  expect Fs.files["report.txt"] == "two"
}

const any_keys: List<Str> = [
  "a",
  " ",
  "\r",
  "\t",
  backspace,
  "y",
  "Brio outyielded Cora.",
  "小",
  up,
  down,
  left,
  right,
  end,
  escape,
  save,
  quit,
  reload,
  table,
  help,
  next_problem,
  previous_problem,
  dismiss,
  "Cora beat Brio.",
  undo,
  redo,
  page_up,
  page_down,
]

type Side = Int where 0 <= it <= 40

test "no keys break a screen of any size" (picks: List<u8>, columns: Side, rows: Side) {
  var desk = desk_with(draft)
  desk.session.resize((columns, rows))
  for pick in picks.first_items(30) { _ = desk.press(any_keys[pick % any_keys.size]) }
  expect desk.app.editor.cursor <= desk.text().size
}

type Event =
  | types
  | saves
  | quits
  | agrees
  | goes_back
  | disk_is_full(Bool)
  | another_saves
  | reloads(tenths: u8)

type Events = List<Event> where it.size <= 20

// She never presses N to discard her work, or O to overwrite someone else's.
test "whatever happens, no one's work is lost and the screen follows the results" (events: Events) {
  var desk = desk_with(draft), theirs: Text? = none
  for event in events {
    before = desk.text()
    match event {
      :types => _ = desk.press("x. ")
      :saves => _ = desk.press(save)
      :quits => _ = desk.press(quit)
      :agrees => if desk.app.mode is not :writing { _ = desk.press("y") }
      :goes_back => _ = desk.press(escape)
      :disk_is_full(is_full) => Fs.free_bytes = if is_full { 0 } else { 1_000_000 }
      :another_saves => {
        theirs = "theirs"
        Fs.files["report.txt"] = copy "theirs".bytes
      }
      :reloads(tenths) => {
        shown = "{tenths / 10}.{tenths % 10}"
        write_results(corrected_csv(trial_csv, "9.45", shown))
        _ = desk.press(escape)
        screen = desk.press(reload)
        expect desk.text() == before and screen.contains("Avalon ({shown}) outyielded")
        expect screen.contains("2 true") == (tenths >= 95)
      }
    }

    expect desk.text().ends_with(draft) and desk.text().size >= before.size
    if theirs is some(text) { expect Fs.files["report.txt"] == text }
    if desk.session.has_quit() {
      expect desk.app.saved == desk.text() and Fs.files["report.txt"] == (theirs else desk.text())
      return
    }
  }
}
