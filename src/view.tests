import ./desks {
  Desk, backspace, desk_with, desk_with_control, dismiss, down, draft, end, escape, help, interrupt,
  left, next_problem, page_down, page_up, previous_problem, quit, redo, reload, right, save, table,
  undo, up, write_results,
}
import ./trial { control_csv, corrected_csv, small_csv, trial_csv, trial_disk }

with Fs, Disk, FileInfo, FileControl = trial_disk()

test "quitting asks about unsaved work" {
  var desk = desk_with("")
  expect desk.press("a" + each(quit, interrupt)).contains("Save your changes?")
  _ = desk.press("x")
  _ = desk.press(each(escape, interrupt))
  expect not desk.session.has_quit()

  (answer, kept) = each(("y", "a"), ("n", ""))
  _ = desk.press(quit + answer)
  expect desk.session.has_quit() and Fs.files["report.txt"] == kept
}

test "a save that fails doesn't quit" {
  var desk = desk_with("")
  Fs.free_bytes = 0
  expect desk.press("a{quit}y").contains("Not saved") and not desk.session.has_quit()
}

test "two editors don't overwrite each other unasked" {
  var first = desk_with(""), second = desk_with("")
  _ = first.press("one{save}")
  expect second.press("two{save}").contains("Another program") and Fs.files["report.txt"] == "one"
  _ = second.press("o")
  expect Fs.files["report.txt"] == "two"
}

test "a reload updates the figures, lists the sentences, and keeps the words and the cursor" {
  var desk = desk_with(draft)
  _ = desk.press("So ")
  write_results(corrected_csv(trial_csv, "9.45,88", "9.2,NA"))
  screen = desk.press(reload)
  expect screen.contains(
    "Reloaded: 1 figure changed, 1 sentence no longer true, 1 no longer checkable."
  )
  expect screen.contains("✗ no longer true: So Avalon (9.2) outyielded Brio.")
  expect screen.contains("? no longer checkable: Brio was the tallest.")
  expect desk.press(right.repeat(8)).contains("9.2 (was 9.5)")
  expect desk.text() == "So {draft}" and Fs.files["report.txt"] == draft
}

test "a changed file is reloaded by itself, once it has settled" {
  var desk = desk_with(draft)
  write_results(corrected_csv(trial_csv, "9.45", "9"))
  expect desk.wait().contains("(9.5)")
  write_results(corrected_csv(trial_csv, "9.45", "9.2"))
  expect desk.wait().contains("(9.5)")
  expect desk.wait().contains("no longer true: Avalon (9.2)")
  expect desk.press(reload).contains("haven't changed") and not desk.app.is_modified()
}

test "results that can't be used leave the earlier ones, with a warning that stays" {
  var desk = desk_with(draft)
  if each(true, false) {
    write_results(corrected_csv(trial_csv, "Brio", "Avalon"))
  } else {
    _ = Fs.files.swap_remove("results.csv")
  }

  _ = desk.press(reload)
  screen = desk.press(right)
  expect screen.contains("Showing the earlier results: can't") and screen.contains("(9.5)")

  write_results(each(trial_csv, corrected_csv(trial_csv, "9.45", "9.6")))
  _ = desk.wait()
  expect not desk.wait().contains("earlier results")
}

const any_keys: List<Str> = [
  "a",
  " ",
  "\r",
  "\t",
  backspace,
  "y",
  "Brio outyielded Cora.",
  "小",
  up,
  down,
  left,
  right,
  end,
  escape,
  save,
  quit,
  reload,
  table,
  help,
  next_problem,
  previous_problem,
  dismiss,
  "Cora beat Brio.",
  undo,
  redo,
  page_up,
  page_down,
]

type Side = Int where 0 <= it <= 40

test "no keys break a screen of any size" (picks: List<u8>, columns: Side, rows: Side) {
  var desk = desk_with(draft)
  desk.session.resize((columns, rows))
  for pick in picks.first_items(30) { _ = desk.press(any_keys[pick % any_keys.size]) }
  expect desk.app.editor.cursor <= desk.text().size
}

type Event =
  | types
  | saves
  | quits
  | agrees
  | goes_back
  | disk_is_full(Bool)
  | another_saves
  | reloads(tenths: u8)

type Events = List<Event> where it.size <= 20

// She never presses N to discard her work, or O to overwrite someone else's.
test "whatever happens, no one's work is lost and the screen follows the results" (events: Events) {
  var desk = desk_with(draft), theirs: Text? = none
  for event in events {
    before = desk.text()
    match event {
      :types => _ = desk.press("x. ")
      :saves => _ = desk.press(save)
      :quits => _ = desk.press(quit)
      :agrees => if desk.app.mode is not :writing { _ = desk.press("y") }
      :goes_back => _ = desk.press(escape)
      :disk_is_full(is_full) => Fs.free_bytes = if is_full { 0 } else { 1_000_000 }
      :another_saves => {
        theirs = "theirs"
        Fs.files["report.txt"] = copy "theirs".bytes
      }
      :reloads(tenths) => {
        shown = "{tenths / 10}.{tenths % 10}"
        write_results(corrected_csv(trial_csv, "9.45", shown))
        _ = desk.press(escape)
        screen = desk.press(reload)
        expect desk.text() == before and screen.contains("Avalon ({shown}) outyielded")
        expect screen.contains("2 true") == (tenths >= 95)
      }
    }

    expect desk.text().ends_with(draft) and desk.text().size >= before.size
    if theirs is some(text) { expect Fs.files["report.txt"] == text }
    if desk.session.has_quit() {
      expect desk.app.saved == desk.text() and Fs.files["report.txt"] == (theirs else desk.text())
      return
    }
  }
}

test "a warning names a variety that has left, until she sees the results or it's back" {
  write_results(small_csv)
  var desk = desk_with("Brio had the highest yield.")
  expect desk.press("").contains("✗ not true: Brio")

  warning = "No longer among the varieties: Avalon."
  without_avalon = corrected_csv(small_csv, "Avalon,9.862,88.3,11.24\n", "")
  screen = desk.reload_with(without_avalon)
  expect screen.contains("1 true  0 not true") and screen.contains(warning)
  expect desk.press("{end} Sown").contains(warning)
  expect desk.reload_with(corrected_csv(without_avalon, "11.83", "11.9")).contains(warning)

  if each(true, false) {
    _ = desk.press(table)
    expect not desk.press(escape).contains("Avalon")
  } else {
    restored = desk.reload_with(small_csv)
    expect not restored.contains(warning) and restored.contains("✗ no longer true: Brio")
  }

  expect desk.text() == "Brio had the highest yield. Sown"
}

const entries: List<Str> = ["Avalon", "Brio", "Cora", "Dunlin", "Elan"]

// A table that's watched arrives by itself, perhaps while a dialog is open.
type Step =
  | reloads(left_out: Mask)
  | is_watched(left_out: Mask, dialog: u8)
  | spoils_results
  | presses(u8)
  | opens_results

type Mask = Int where 0 <= it < 32
type Steps = List<Step> where it.size <= 12

fn table_without(left_out: Mask) -> Text {
  var csv = "Variety,Yield\nZenith,1\nLSD,1"
  for at, name in entries {
    if ((left_out >> at) & 1) == 0 { csv.add("\n{name},2") }
  }

  csv
}

// The report names no variety, so any name on the screen is from a warning.
test "she's told of just the varieties that have left since she opened the results" (steps: Steps) {
  var csv = table_without(0), seen = Set.of(entries)
  write_results(csv)
  var desk = desk_with("")
  for step in steps {
    match step {
      :reloads(left_out) => {
        csv = table_without(left_out)
        _ = desk.reload_with(csv)
      }
      :is_watched(left_out, dialog) => {
        key = ["", "\t", help, table][dialog % 4]
        _ = desk.press(key)
        if key == table { seen = Set.of(entries.filter(name => csv.contains(name))) }
        csv = table_without(left_out)
        write_results(csv)
        _ = desk.wait()
        _ = desk.wait()
      }
      :spoils_results => _ = desk.reload_with("")
      :presses(pick) => _ = desk.press(["a", backspace, undo, save, reload, next_problem][pick % 6])
      :opens_results => {
        _ = desk.press(table)
        seen = Set.of(entries.filter(name => csv.contains(name)))
      }
    }

    seen.extend(entries.filter(name => csv.contains(name)))
    gone = entries.filter(name => seen.has(name) and not csv.contains(name))
    screen = desk.press(escape)
    named = entries.filter(name => screen.contains(name))
    expect named.size == min(gone.size, 3) and named.all(name => gone.has(name))
    expect screen.contains(" more") == (gone.size > 3)
    if gone.size > 3 { expect screen.contains("and {gone.size - 3} more") }
  }
}

test "the latest to leave are named first, and a name that's only respelled hasn't left" {
  write_results(table_without(0))
  var desk = desk_with("")
  expect not desk.reload_with(table_without(0).upper_ascii()).contains("No longer")
  _ = desk.reload_with(table_without(0))
  expect desk.reload_with(table_without(0b00111)).contains(": Avalon, Brio, Cora. ")
  expect desk.reload_with(table_without(0b10111)).contains(": Elan, Avalon, Brio and 1 more. ")
}

test "Max has left the varieties once a row Min makes it a summary" {
  with_max = "{small_csv}\nMax,9.9,95,12.5"
  var desk = desk_with("")
  _ = desk.reload_with(with_max)
  expect desk.reload_with("{with_max}\nMin,8.9,81,11")
    .contains("No longer among the varieties: Max")
}

test "marks earlier in the report don't put the list, the reasons or Tab out of place" {
  var desk = desk_with(`{dismissed}{dismissed}Title{dismissed}. Brio was the latest. It rained.`)
  screen = desk.press(next_problem)
  expect screen.contains("⊘⊘Title⊘. Brio") and screen.contains("✗ Heading: Brio later than")
  expect desk.text()[desk.app.editor.cursor..].starts_with("Brio was")
  _ = desk.press("{end} Avalon outyielded\{dismissed} Brio by \t\r")
  expect desk.text().ends_with(`by {Avalon vs Brio | Yield (t/ha) | 2}`)
}

test "a dismissed sentence is dimmed and counted by itself, unless it's false or broken" {
  (sentence, counts, dimmed) = each(
    ("Cora beat Brio.", "1 true  0 not true  0 uncheckable  1 dismissed", "Cora beat Brio.⊘"),
    (
      "Brio was the tallest.",
      "1 true  0 not true  0 uncheckable  1 dismissed",
      "Brio was the tallest.⊘",
    ),
    (`See {Brio | Heading | 0}.`, "1 true  0 not true  0 uncheckable  1 dismissed", "See 6 June.⊘"),
    ("Cora was the tallest.", "1 true  1 not true  0 uncheckable", "⊘"),
    (`See {Brio | Heading}.`, "1 true  0 not true  1 uncheckable", "⊘"),
  )
  var desk = desk_with("It rained. {sentence}\{dismissed} Avalon outyielded Brio.")
  expect desk.press("").lines()[0].trim().ends_with(counts) and desk.dimmed(1) == dimmed
}

test "Ctrl-N and Ctrl-P skip a dismissed sentence" {
  var desk = desk_with(`Title. Cora beat Brio. Brio beat Cora.{dismissed} Avalon beat Cora.`)
  for (key, subject) in [
    (next_problem, "Cora"),
    (next_problem, "Avalon"),
    (previous_problem, "Cora"),
    (previous_problem, "Avalon"),
  ] {
    expect not desk.press(key).contains("uncheckable: Brio")
    expect desk.text()[desk.app.editor.cursor..].starts_with(subject)
  }
}

const alarm = "Disease pressure was lower than in 2025."
const other_sentences = ` Avalon outyielded Brio. Avalon ({Avalon | Yield (t/ha) | 1} t/ha) will be tested again later this year.`

test "false alarms are dismissed, and stay so after reopening and a reload" {
  var desk = desk_with_control(alarm + other_sentences)
  expect desk.press("").contains("1 true  0 not true  2 uncheckable")
  expect desk.press(right + dismiss).contains("1 true  0 not true  1 uncheckable  1 dismissed")
  expect desk.listed() == ["Avalon (9.9 t/ha) will be tested again later this year."]
  expect desk.app.editor.cursor == 1
  _ = desk.press(save)
  expect Fs.files["report.txt"] == "{alarm}\{dismissed}{other_sentences}"

  _ = desk.press(next_problem + dismiss + save + quit)
  expect desk.session.has_quit()
  var reopened = Desk.open()
  screen = reopened.press("")
  expect screen.contains("1 true  0 not true  0 uncheckable  2 dismissed")
    and screen.contains("None.")

  reloaded = reopened.reload_with(corrected_csv(control_csv, "9.862", "9.7"))
  expect reloaded.contains("no longer true: Avalon outyielded Brio.")
  expect reloaded.contains("(9.7") and reloaded.contains("2 dismissed")
  expect reopened.listed() == ["Avalon outyielded Brio."]
}

test "a dismissal is undone and redone, lasts through an edit, and is taken back" {
  var desk = desk_with_control(alarm + other_sentences)
  expect not desk.press(dismiss + undo).contains("dismissed") and desk.listed()[0] == alarm
  expect desk.press(redo).contains("1 dismissed")
  expect desk.press("{left}{left}{backspace}4").contains("1 dismissed") and desk.listed().size == 1

  reworded = alarm.replace("2025", "2024")
  _ = desk.press(dismiss + save)
  expect desk.listed()[0] == reworded and Fs.files["report.txt"] == reworded + other_sentences
  expect desk.press(undo).contains("1 dismissed")
}

test "anywhere else, there's nothing to dismiss" {
  three = "Avalon outyielded Brio. Brio outyielded Cora. The site was drilled in October."
  (text, at) = each((three, 3), (three, 27), (three, 50), ("", 0), ("{alarm}\n", 41))
  var desk = desk_with_control(text)
  desk.app.editor.move_to(at)
  expect desk.press(dismiss).contains("nothing to dismiss") and desk.text() == text
}

test "a broken link can't be dismissed, and nor can a missing figure" {
  var desk = desk_with(`Cora beat Brio by {Cora | Yield}. It had {Cora | Protein (%) | 1}%.`)
  expect desk.press(dismiss).contains("A broken link can't") and not desk.app.is_modified()
  expect desk.press(end + dismiss).contains("A missing result") and not desk.app.is_modified()
}

test "typing goes on after the mark, and is undone apart from it" {
  var desk = desk_with("")
  expect desk.press("Cora beat Brio{dismiss} too.").contains("1 dismissed")
  expect desk.text() == `Cora beat Brio{dismissed} too.`
  _ = desk.press(undo + undo)
  expect desk.text() == `Cora beat Brio{dismissed}`
  _ = desk.press(each(undo, backspace))
  expect desk.text() == "Cora beat Brio" and desk.listed().size == 1
}

test "Ctrl-D takes all of a sentence's marks out in one edit, whatever its verdict" {
  words = each("beat Avalon", "outyielded Avalon", "was the tallest", "lodged")
  text = "Brio\{dismissed} {words}.\{dismissed} Cora beat Brio.\{dismissed}"
  var desk = desk_with(text)
  _ = desk.press(dismiss)
  expect desk.text() == "Brio {words}. Cora beat Brio.\{dismissed}"
  _ = desk.press(undo)
  expect desk.text() == text
}

test "where two sentences touch, Ctrl-D is for the one that Ctrl-N went to" {
  var desk = desk_with(`Cora beat Brio.{dismissed}(Brio beat Cora.)`)
  expect desk.press(next_problem + dismiss).contains("0 uncheckable  2 dismissed")
}

test "a dismissed sentence is listed for as long as its figure is missing" {
  sentence = `Avalon ({Avalon | Yield (t/ha) | 1} t/ha) will be tested again later this year.`
  withdrawn = corrected_csv(control_csv, "9.862", "NA")
  var desk = desk_with_control("{sentence}\{dismissed}")
  expect desk.listed().is_empty()
  expect desk.reload_with(withdrawn).lines()[0].trim().ends_with("0 not true  1 uncheckable")
  expect desk.listed() == ["Avalon ([missing] t/ha) will be tested again later this year."]
  expect not desk.app.is_modified() and desk.dimmed(1) == "⊘"

  expect desk.reload_with(control_csv).contains("0 uncheckable  1 dismissed")
  expect desk.listed().is_empty()

  _ = desk.reload_with(withdrawn)
  expect desk.press(dismiss).contains("taken back") and desk.text() == sentence
  expect desk.press(dismiss).contains("A missing result or threshold can't be dismissed")
  expect desk.text() == sentence
}
