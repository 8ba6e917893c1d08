import ./trial { corrected, results_of, trial, trial_csv }

fn refusal(text: [u8]) -> Text {
  _ = parse(text) catch e { return e.reason }
  "accepted"
}

test "rows get their roles, and columns their thresholds" {
  loaded = trial()
  expect loaded.rows.map(row => row.role)
    == [:variety, :variety, :variety, :variety, :mean, :threshold, :statistic]
  expect loaded.columns.map(column => column.threshold)
    == ["0.35", "4", "2", "0.5"].map(amount.parse)
  expect loaded.warnings.is_empty()
}

test "a summary row is known by its label" {
  expect role_of(each("LSD", "lsd 5%", "LSD0.05", "L.S.D. (P=0.05)", "5% LSD", "Threshold"))
    is :threshold
  expect role_of(each("Mean", "Mean of controls", "Site average")) is :mean
  expect role_of(each("CV (%)", "s.e.d.", "P-value")) is :statistic
  expect role_of(each("Max", "SE 14", "Meaner", "P")) is :variety
}

test "a statistic that's spelled out isn't ranked as a variety" {
  expect role_of(
    each("Standard error", "Std. Dev.", "Coefficient of variation (%)", "F value", "S.Em±")
  ) is :statistic
  expect role_of(each("Means", "Avg.", "Test avg")) is :mean
}

test "numbers and dates are shown rounded, and kept whole" {
  loaded = trial()
  expect loaded.figure(4, 0, 1) == "9.0" and loaded.unrounded(4, 0) == "8.9675"
  expect loaded.figure(0, 2, 1) == "2 June" and loaded.unrounded(0, 2) == "2026-06-02"
  expect loaded.figure(5, 2, 0) == "2" and loaded.figure(2, 3, 1) is none
}

test "a missing result isn't a zero" {
  loaded = corrected(trial_csv, "9.45", each("", " ", "NA", "n/a", "-", "*", "."))
  expect loaded.columns[0].value(0) is none and loaded.warnings.is_empty()
}

test "a cell that can't be read is missing, with a warning" {
  loaded = corrected(trial_csv, "9.45", "9.45a")
  expect loaded.columns[0].value(0) is none
  expect loaded.warnings
    == ["Avalon, Yield (t/ha): “9.45a” can't be read, so it counts as missing."]
  expect corrected(trial_csv, "2026-06-02", each("153", "2026-02-30")).columns[2].value(0) is none
}

test "a threshold that's negative, absent or not a number is missing" {
  expect corrected(trial_csv, "0.35", each("-0.35", "", "NS")).columns[0].threshold is none
  expect results_of("Variety,Yield\nA,1").warnings
    == ["There's no LSD row, so no claim can be checked."]
}

test "a spreadsheet's habits are accepted" {
  loaded = results_of(
    "\u{feff}No;Variety;Breeder;\"Yield\n(t|ha)\";\r\n1; A ;X;9,5;\r\n;;;;\r\n2;B;Y;1.200;\r\n"
  )
  expect loaded.rows.map(row => row.name) == ["A", "B"]
  expect loaded.columns.map(column => column.name) == ["No", "Yield (t/ha)"]
  expect loaded.columns[1].values == [amount.parse("9.5"), none]
}

test "a table that's ambiguous or cut short is refused" {
  expect refusal("") == "it's empty"
  expect refusal("Variety,Yield\nLSD,1") == "it has no varieties"
  expect refusal("Variety,Breeder\nA,X") == "it has no column of numbers or dates"
  expect refusal("Variety,Yield,Height\nA,1,2\nB,1") == "line 3 has 2 cells, and not 3"
  expect refusal("Variety,Yield\nA-1,1\na 1,2") == "it has two rows for a 1"
  expect refusal("Variety,Yield,yield\nA,1,2") == "it has two columns for yield"
  expect refusal("Variety,Yield\n,1") == "a row has no name"
  expect refusal("Variety,Yield\nA,1\nLSD 5%,1\nLSD 1%,2")
    .contains("more than one row of thresholds")
  expect refusal("Variety,Yield\n\"A,1").contains("quote")
  expect refusal([0xff]).contains("UTF-8")
}

test "any cells are loaded or refused, and what's loaded can be shown" (cells: List<(Text, Text)>) {
  text = "Variety,Yield\nA,1\n" + cells.map(((name, value)) => "{name},{value}").join("\n")
  loaded = parse(text) catch _ { return }
  for row in 0..loaded.rows.size {
    expect (loaded.figure(row, 0, 2) is none) == (loaded.columns[0].value(row) is none)
  }
}
