import ./desks { desk_with, next_problem, previous_problem }
import ./trial { trial_disk }

with Fs, Disk, FileInfo, FileControl = trial_disk()

test "a claim is checked as it's typed" {
  var desk = desk_with("")
  screen = desk.press("Avalon outyielded Brio")
  expect screen.contains("1 true  0 not true  0 uncheckable") and screen.contains("None.")
  expect screen.contains("✓ Yield (t/ha): Avalon higher than Brio?")
  expect desk.press(" and was the tallest.")
    .contains("✗ not true: Avalon outyielded Brio and was the tallest.")
}

test "the figure at the cursor shows its unrounded value" {
  var desk = desk_with(`{Trial mean | Yield (t/ha) | 1}`)
  expect desk.press("").contains("= Trial mean, Yield (t/ha): 8.9675")
}

test "every sentence on a long list can be reached" {
  var desk =
    desk_with("Title\n" + List.filled_by(9, at => "In {at}, Cora was the tallest.").join("\n"))
  for at in [0, 1, 2, 3, 4, 5, 6, 7, 8, 0] {
    expect desk.press(next_problem).contains("not true: In {at}, Cora")
  }

  screen = desk.press(previous_problem)
  expect screen.contains("(7-9 of 9)") and screen.contains("Cora 81, Brio 95")
}
