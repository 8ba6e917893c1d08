// What the author sees when she dismisses a sentence. dismissals.tests says whose a mark is.
import ./desks {
  Desk, backspace, desk_with, desk_with_control, dismiss, end, left, next_problem, previous_problem,
  quit, redo, right, save, undo, write_results,
}
import ./trial { control_csv, corrected_csv, demo_csv, trial_disk }

with Fs, Disk, FileInfo, FileControl = trial_disk()

const alarm = "Disease pressure was lower than in 2025."
const other_sentences = ` Avalon outyielded Brio. Avalon ({Avalon | Yield (t/ha) | 1} t/ha) will be tested again later this year.`

test "false alarms are dismissed, and stay so after reopening and a reload" {
  var desk = desk_with_control(alarm + other_sentences)
  expect desk.press("").contains("1 true  0 not true  2 uncheckable")
  expect desk.press(right + dismiss).contains("1 true  0 not true  1 uncheckable  1 dismissed")
  expect desk.listed() == ["Avalon (9.9 t/ha) will be tested again later this year."]
  expect desk.app.editor.cursor == 1
  _ = desk.press(save)
  expect Fs.files["report.txt"] == "{alarm}\{dismissed}{other_sentences}"

  _ = desk.press(next_problem + dismiss + save + quit)
  expect desk.session.has_quit()
  var reopened = Desk.open()
  screen = reopened.press("")
  expect screen.contains("1 true  0 not true  0 uncheckable  2 dismissed")
    and screen.contains("None.")

  reloaded = reopened.reload_with(corrected_csv(control_csv, "9.862", "9.7"))
  expect reloaded.contains("no longer true: Avalon outyielded Brio.")
  expect reloaded.contains("(9.7") and reloaded.contains("2 dismissed")
  expect reopened.listed() == ["Avalon outyielded Brio."]
}

test "a dismissal is undone and redone, lasts through an edit, and is taken back" {
  var desk = desk_with_control(alarm + other_sentences)
  expect not desk.press(dismiss + undo).contains("dismissed") and desk.listed()[0] == alarm
  expect desk.press(redo).contains("1 dismissed")
  expect desk.press("{left}{left}{backspace}4").contains("1 dismissed") and desk.listed().size == 1

  reworded = alarm.replace("2025", "2024")
  _ = desk.press(dismiss + save)
  expect desk.listed()[0] == reworded and Fs.files["report.txt"] == reworded + other_sentences
  expect desk.press(undo).contains("1 dismissed")
}

test "typing goes on after the mark, and is undone apart from it" {
  var desk = desk_with("")
  expect desk.press("Cora beat Brio{dismiss} too.").contains("1 dismissed")
  expect desk.text() == `Cora beat Brio{dismissed} too.`
  _ = desk.press(undo + undo)
  expect desk.text() == `Cora beat Brio{dismissed}`
  _ = desk.press(each(undo, backspace))
  expect desk.text() == "Cora beat Brio" and desk.listed().size == 1
}

test "Ctrl-D takes all of a sentence's marks out in one edit, whatever its verdict" {
  words = each("beat Avalon", "outyielded Avalon", "was the tallest", "lodged")
  text = "Brio\{dismissed} {words}.\{dismissed} Cora beat Brio.\{dismissed}"
  var desk = desk_with(text)
  _ = desk.press(dismiss)
  expect desk.text() == "Brio {words}. Cora beat Brio.\{dismissed}"
  _ = desk.press(undo)
  expect desk.text() == text
}

test "outside an uncheckable sentence, there's nothing to dismiss" {
  three = "Avalon outyielded Brio. Brio outyielded Cora. The site was drilled in October."
  (text, at) = each((three, 3), (three, 27), (three, 50), ("", 0), ("{alarm}\n", 41))
  var desk = desk_with_control(text)
  desk.app.editor.move_to(at)
  expect desk.press(dismiss).contains("nothing to dismiss") and desk.text() == text
}

test "a broken link can't be dismissed, and nor can a missing figure" {
  var desk = desk_with(`Cora beat Brio by {Cora | Yield}. It had {Cora | Protein (%) | 1}%.`)
  expect desk.press(dismiss).contains("A broken link can't") and not desk.app.is_modified()
  expect desk.press(end + dismiss).contains("A missing result") and not desk.app.is_modified()
}

test "Ctrl-D speaks of a missing result before a broken link or a false claim" {
  (text, notice) = each(
    (
      `Cora had {Cora | Protein (%) | 1}% protein and gave {Cora | Yield} t/ha.`,
      "A broken link can't be dismissed, so mend it first.",
    ),
    (
      "Dunlin outyielded Avalon and had more protein than Cora.",
      "There's nothing to dismiss here.",
    ),
    (
      `Cora had {Cora | Protein (%) | 1}% and gave {Cora | Yield}, but Brio had the lowest yield.`,
      "There's nothing to dismiss here.",
    ),
  )
  write_results(demo_csv)
  var desk = desk_with(text)
  expect desk.press(dismiss).contains(notice) and desk.text() == text

  _ = desk.reload_with(corrected_csv(demo_csv, "11.83", "NA"))
  expect desk.press(dismiss)
    .contains("A missing result or threshold can't be dismissed, since it's no false alarm.")
  expect desk.text() == text
}

test "a dismissed sentence is dimmed and counted by itself, unless it's false or broken" {
  (sentence, counts, dimmed) = each(
    ("Cora beat Brio.", "1 true  0 not true  0 uncheckable  1 dismissed", "Cora beat Brio.⊘"),
    (
      "Brio was the tallest.",
      "1 true  0 not true  0 uncheckable  1 dismissed",
      "Brio was the tallest.⊘",
    ),
    (`See {Brio | Heading | 0}.`, "1 true  0 not true  0 uncheckable  1 dismissed", "See 6 June.⊘"),
    ("Cora was the tallest.", "1 true  1 not true  0 uncheckable", "⊘"),
    (`See {Brio | Heading}.`, "1 true  0 not true  1 uncheckable", "⊘"),
  )
  var desk = desk_with("It rained. {sentence}\{dismissed} Avalon outyielded Brio.")
  expect desk.press("").lines()[0].trim().ends_with(counts) and desk.dimmed(1) == dimmed
}

test "a dismissed sentence is listed for as long as its figure is missing" {
  sentence = `Avalon ({Avalon | Yield (t/ha) | 1} t/ha) will be tested again later this year.`
  withdrawn = corrected_csv(control_csv, "9.862", "NA")
  var desk = desk_with_control("{sentence}\{dismissed}")
  expect desk.listed().is_empty()
  expect desk.reload_with(withdrawn).lines()[0].trim().ends_with("0 not true  1 uncheckable")
  expect desk.listed() == ["Avalon ([missing] t/ha) will be tested again later this year."]
  expect not desk.app.is_modified() and desk.dimmed(1) == "⊘"

  expect desk.reload_with(control_csv).contains("0 uncheckable  1 dismissed")
  expect desk.listed().is_empty()

  _ = desk.reload_with(withdrawn)
  expect desk.press(dismiss).contains("taken back") and desk.text() == sentence
  expect desk.press(dismiss).contains("A missing result or threshold can't be dismissed")
  expect desk.text() == sentence
}

test "Ctrl-N and Ctrl-P skip a dismissed sentence" {
  var desk = desk_with(`Title. Cora beat Brio. Brio beat Cora.{dismissed} Avalon beat Cora.`)
  for (key, subject) in [
    (next_problem, "Cora"),
    (next_problem, "Avalon"),
    (previous_problem, "Cora"),
    (previous_problem, "Avalon"),
  ] {
    expect not desk.press(key).contains("uncheckable: Brio")
    expect desk.text()[desk.app.editor.cursor..].starts_with(subject)
  }
}

test "marks earlier in the report don't put the list, the reasons or Tab out of place" {
  var desk = desk_with(`{dismissed}{dismissed}Title{dismissed}. Brio was the latest. It rained.`)
  screen = desk.press(next_problem)
  expect screen.contains("⊘⊘Title⊘. Brio") and screen.contains("✗ Heading: Brio later than")
  expect desk.text()[desk.app.editor.cursor..].starts_with("Brio was")
  _ = desk.press("{end} Avalon outyielded\{dismissed} Brio by \t\r")
  expect desk.text().ends_with(`by {Avalon vs Brio | Yield (t/ha) | 2}`)
}
