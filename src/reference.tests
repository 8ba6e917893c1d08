import ./desks { desk_with, dismiss, escape, help, right, table }
import ./trial { trial_disk }

with Fs, Disk, FileInfo, FileControl = trial_disk()

test "the table shows the unrounded results, and scrolls sideways" {
  var desk = desk_with("")
  screen = desk.press(table)
  expect screen.contains("8.9675") and not screen.contains("Protein")
  expect desk.press(right.repeat(9)).contains("Protein (%)")
  expect desk.press(escape).contains("Sentences to look at")
}

test "F1 shows the vocabulary" {
  wording =
    each("A outyielded B", "the control", "by 0.4 t/ha (5%)", "A % of controls", "^D       dismiss")
  expect desk_with("").press(help).contains(wording)
}
