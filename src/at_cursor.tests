import extra/term_ui as ui
import ./desks { Desk, desk_with, dismiss, left, next_problem, previous_problem }
import ./trial { trial_disk }

with Fs, Disk, FileInfo, FileControl = trial_disk()

// The first sentence is uncheckable, and the cursor is where it touches the second.
fn between(second: Str) -> Desk {
  first = "Cora beat Brio!"
  var desk = desk_with("{first}\{Brio | Height (cm) | 0} cm: {second}")
  desk.app.editor.move_to(first.size)
  desk
}

test "where two sentences touch, the first is explained and both are highlighted on the list" {
  var desk = between("Brio was the best.")
  screen = desk.press("")
  expect screen.contains("? “beat” can't") and not screen.contains("? “best” can't")
  highlighted = ui.highlighted_text(desk.frame())
  expect highlighted.contains("Cora beat Brio!") and highlighted.contains("Brio was the best.")
}

test "where two sentences touch, Ctrl-N and Ctrl-P step from the second" {
  (key, target) = each((next_problem, "Avalon beat"), (previous_problem, "Cora beat"))
  var desk = between("Brio was the best. Avalon beat Cora.")
  _ = desk.press(key)
  expect desk.text()[desk.app.editor.cursor..].starts_with(target)
}

test "where two sentences touch, Ctrl-D dismisses the second and then takes that back" {
  var desk = between("Brio was the best.")
  _ = desk.press(dismiss)
  expect desk.listed() == ["Cora beat Brio!"]
  expect desk.press(dismiss).contains("taken back") and not desk.app.is_modified()
}

test "where two sentences touch, the list scrolls to the one that's higher on it" {
  var desk = between("Cora was the tallest.{" Cora was the latest.".repeat(5)}")
  expect desk.press("").contains("(1-3 of 7)") and desk.press(left).contains("(5-7 of 7)")
}

test "where two sentences touch, Ctrl-D is for the one that Ctrl-N went to" {
  var desk = desk_with(`Cora beat Brio.{dismissed}(Brio beat Cora.)`)
  expect desk.press(next_problem + dismiss).contains("0 uncheckable  2 dismissed")
}
