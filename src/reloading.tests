// What the author sees when the results are loaded, and when they change under the editor.
import ./desks {
  backspace, desk_with, draft, end, escape, help, next_problem, reload, right, save, table, undo,
  write_results,
}
import ./trial { corrected_csv, small_csv, trial_csv, trial_disk, unreadable_csv }

with Fs, Disk, FileInfo, FileControl = trial_disk()

test "the editor opens with the table's first warning, and counts the rest" {
  write_results(unreadable_csv())
  expect desk_with("Avalon outyielded Brio.").app.notice?.text
    == "Cora, Height (cm): “81.7a” can't be read, so it counts as missing. (and 1 more)"
}

test "a reload updates the figures, lists the sentences, and keeps the words and the cursor" {
  var desk = desk_with(draft)
  _ = desk.press("So ")
  write_results(corrected_csv(trial_csv, "9.45,88", "9.2,NA"))
  screen = desk.press(reload)
  expect screen.contains(
    "Reloaded: 1 figure changed, 1 sentence no longer true, 1 no longer checkable."
  )
  expect screen.contains("✗ no longer true: So Avalon (9.2) outyielded Brio.")
  expect screen.contains("? no longer checkable: Brio was the tallest.")
  expect desk.press(right.repeat(8)).contains("9.2 (was 9.5)")
  expect desk.text() == "So {draft}" and Fs.files["report.txt"] == draft
}

test "a changed file is reloaded by itself, once it has settled" {
  var desk = desk_with(draft)
  write_results(corrected_csv(trial_csv, "9.45", "9"))
  expect desk.wait().contains("(9.5)")
  write_results(corrected_csv(trial_csv, "9.45", "9.2"))
  expect desk.wait().contains("(9.5)")
  expect desk.wait().contains("no longer true: Avalon (9.2)")
  expect desk.press(reload).contains("haven't changed") and not desk.app.is_modified()
}

test "results that can't be used leave the earlier ones, with a warning that stays" {
  var desk = desk_with(draft)
  if each(true, false) {
    write_results(corrected_csv(trial_csv, "Brio", "Avalon"))
  } else {
    _ = Fs.files.swap_remove("results.csv")
  }

  _ = desk.press(reload)
  screen = desk.press(right)
  expect screen.contains("Showing the earlier results: can't") and screen.contains("(9.5)")

  write_results(each(trial_csv, corrected_csv(trial_csv, "9.45", "9.6")))
  _ = desk.wait()
  expect not desk.wait().contains("earlier results")
}

test "a warning names a variety that has left, until she sees the results or it's back" {
  write_results(small_csv)
  var desk = desk_with("Brio had the highest yield.")
  expect desk.press("").contains("✗ not true: Brio")

  warning = "No longer among the varieties: Avalon."
  without_avalon = corrected_csv(small_csv, "Avalon,9.862,88.3,11.24\n", "")
  screen = desk.reload_with(without_avalon)
  expect screen.contains("1 true  0 not true") and screen.contains(warning)
  expect desk.press("{end} Sown").contains(warning)
  expect desk.reload_with(corrected_csv(without_avalon, "11.83", "11.9")).contains(warning)

  if each(true, false) {
    _ = desk.press(table)
    expect not desk.press(escape).contains("Avalon")
  } else {
    restored = desk.reload_with(small_csv)
    expect not restored.contains(warning) and restored.contains("✗ no longer true: Brio")
  }

  expect desk.text() == "Brio had the highest yield. Sown"
}

const entries: List<Str> = ["Avalon", "Brio", "Cora", "Dunlin", "Elan"]

type Mask = Int where 0 <= it < 32

fn table_without(left_out: Mask) -> Text {
  var csv = "Variety,Yield\nZenith,1\nLSD,1"
  for at, name in entries {
    if ((left_out >> at) & 1) == 0 { csv.add("\n{name},2") }
  }

  csv
}

test "the latest to leave are named first, and a name that's only respelled hasn't left" {
  write_results(table_without(0))
  var desk = desk_with("")
  expect not desk.reload_with(table_without(0).upper_ascii()).contains("No longer")
  _ = desk.reload_with(table_without(0))
  expect desk.reload_with(table_without(0b00111)).contains(": Avalon, Brio, Cora. ")
  expect desk.reload_with(table_without(0b10111)).contains(": Elan, Avalon, Brio and 1 more. ")
}

test "Max has left the varieties once a row Min makes it a summary" {
  with_max = "{small_csv}\nMax,9.9,95,12.5"
  var desk = desk_with("")
  _ = desk.reload_with(with_max)
  expect desk.reload_with("{with_max}\nMin,8.9,81,11")
    .contains("No longer among the varieties: Max")
}

// A table that's watched arrives by itself, perhaps while a dialog is open.
type Step =
  | reloads(left_out: Mask)
  | is_watched(left_out: Mask, dialog: u8)
  | spoils_results
  | presses(u8)
  | opens_results

type Steps = List<Step> where it.size <= 12

// The report names no variety, so any name on the screen is from a warning.
test "she's told of just the varieties that have left since she opened the results" (steps: Steps) {
  var csv = table_without(0), seen = Set.of(entries)
  write_results(csv)
  var desk = desk_with("")
  for step in steps {
    match step {
      :reloads(left_out) => {
        csv = table_without(left_out)
        _ = desk.reload_with(csv)
      }
      :is_watched(left_out, dialog) => {
        key = ["", "\t", help, table][dialog % 4]
        _ = desk.press(key)
        if key == table { seen = Set.of(entries.filter(name => csv.contains(name))) }
        csv = table_without(left_out)
        write_results(csv)
        _ = desk.wait()
        _ = desk.wait()
      }
      :spoils_results => _ = desk.reload_with("")
      :presses(pick) => _ = desk.press(["a", backspace, undo, save, reload, next_problem][pick % 6])
      :opens_results => {
        _ = desk.press(table)
        seen = Set.of(entries.filter(name => csv.contains(name)))
      }
    }

    seen.extend(entries.filter(name => csv.contains(name)))
    gone = entries.filter(name => seen.has(name) and not csv.contains(name))
    screen = desk.press(escape)
    named = entries.filter(name => screen.contains(name))
    expect named.size == min(gone.size, 3) and named.all(name => gone.has(name))
    expect screen.contains(" more") == (gone.size > 3)
    if gone.size > 3 { expect screen.contains("and {gone.size - 3} more") }
  }
}
