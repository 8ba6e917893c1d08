import ./desks {
  delete, desk_with, down, end, end_of_report, home, left, paste, redo, save, undo, up,
  write_results,
}
import ./trial { demo_csv, trial_disk }

with Fs, Disk, FileInfo, FileControl = trial_disk()

test "a figure is shown as its value, and saved as its link" {
  var desk = desk_with(`Brio was {Brio | Height (cm) | 0}`)
  screen = desk.press("{end} cm.")
  expect screen.contains("Brio was 95 cm.") and screen.contains("(not saved)")
  expect desk.press(save).contains("Saved.")
  expect Fs.files["report.txt"] == `Brio was {Brio | Height (cm) | 0} cm.`
}

test "a paste is checked, is undone as one edit, and takes the report's line breaks" {
  write_results(demo_csv)
  var desk = desk_with("Title\r\n")
  screen = desk.press(end_of_report + paste("Avalon outyielded Brio.\nCora was the tallest."))
  expect screen.lines()[0].contains("1 true  1 not true")
  _ = desk.press(undo)
  expect desk.text() == "Title\r\n"
  _ = desk.press(redo)
  expect desk.text() == "Title\r\nAvalon outyielded Brio.\r\nCora was the tallest."

  expect desk.press("{home}{delete.repeat(4)}Brio{save}").lines()[0].contains("2 true  0 not true")
  expect Fs.files["report.txt"] == "Title\r\nAvalon outyielded Brio.\r\nBrio was the tallest."
}

test "Up and Down keep their column across a short line" {
  var desk = desk_with("abcd\n\nefgh")
  _ = desk.press("{end}{left}{down}{down}1{up}2")
  expect desk.text() == "abcd\n2\nefg1h"
}

test "the page follows the cursor" {
  var desk = desk_with("first\n{"\n".repeat(99)}last")
  screen = desk.press(end_of_report)
  expect screen.contains("last") and not screen.contains("first")
}

test "a false claim stands out in the text, even without color" {
  var desk = desk_with("Title\nBrio was the tallest and was the latest.")
  expect ui.highlighted_text(desk.frame()).lines()[1..] == ["latest"]
}
