import ./desks { desk_with, down, escape, interrupt, left, right, write_results }
import ./trial { control_csv, corrected_csv, trial_csv, trial_disk }

with Fs, Disk, FileInfo, FileControl = trial_disk()

test "Tab completes a figure from the sentence, or from what's typed" {
  var desk = desk_with("")
  expect desk.press("Brio yielded \t").contains("Insert a figure")
  expect desk.press("\r t/ha, and Avalon \tav yi{left}\t.")
    .contains("Brio yielded 9.10 t/ha, and Avalon 9.5.")
  expect desk.text()
    == `Brio yielded {Brio | Yield (t/ha) | 2} t/ha, and Avalon {Avalon | Yield (t/ha) | 1}.`
}

test "Tab completes a margin" {
  write_results(control_csv)
  var desk = desk_with("")
  screen = desk.press("Avalon outyielded Brio by \t\r t/ha.")
  expect desk.text() == `Avalon outyielded Brio by {Avalon vs Brio (C) | Yield (t/ha) | 2} t/ha.`
  expect screen.contains("by 0.45 t/ha.") and screen.contains("1 true  0 not true  0 uncheckable")
  expect desk.press(" \tcora % of con yield")
    .lines()
    .any(line => line.contains("Cora % of controls") and line.contains("98.6"))
}

test "the arrows choose a figure and its places" {
  var desk = desk_with("")
  _ = desk.press("\theight{down}{left}{left}{right}\r")
  expect desk.text() == `{Brio | Height (cm) | 1}`
}

test "nothing is inserted without a match, or after Esc" {
  var desk = desk_with("")
  expect desk.press("\toats\r").contains("Insert a figure")
  _ = desk.press(each(escape, interrupt))
  _ = desk.press("a")
  expect desk.text() == "a"
}

test "a reload under the open picker doesn't change what's chosen" {
  var desk = desk_with("")
  _ = desk.press("\tbrio height")
  write_results(corrected_csv(trial_csv, "Avalon,9.45,88,2026-06-02,11.2\n", ""))
  _ = desk.wait()
  _ = desk.wait()
  _ = desk.press("\r")
  expect desk.text() == `{Brio | Height (cm) | 0}`
}
