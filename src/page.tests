import ./desks { desk_with, down, end, end_of_report, left, save, up }
import ./trial { trial_disk }

with Fs, Disk, FileInfo, FileControl = trial_disk()

test "a figure is shown as its value, and saved as its link" {
  var desk = desk_with(`Brio was {Brio | Height (cm) | 0}`)
  screen = desk.press("{end} cm.")
  expect screen.contains("Brio was 95 cm.") and screen.contains("(not saved)")
  expect desk.press(save).contains("Saved.")
  expect Fs.files["report.txt"] == `Brio was {Brio | Height (cm) | 0} cm.`
}

test "Up and Down keep their column across a short line" {
  var desk = desk_with("abcd\n\nefgh")
  _ = desk.press("{end}{left}{down}{down}1{up}2")
  expect desk.text() == "abcd\n2\nefg1h"
}

test "the page follows the cursor" {
  var desk = desk_with("first\n{"\n".repeat(99)}last")
  screen = desk.press(end_of_report)
  expect screen.contains("last") and not screen.contains("first")
}

test "a false claim stands out in the text, even without color" {
  var desk = desk_with("Title\nBrio was the tallest and was the latest.")
  expect ui.highlighted_text(desk.frame()).lines()[1..] == ["latest"]
}
