import ./trial { corrected, trial, trial_csv }

test "new results change the figures, and not a typed number that looks the same" {
  text = `Avalon gave {Avalon | Yield (t/ha) | 2}  t/ha, as against 9.45.`
  expect render(text, trial()) == "Avalon gave 9.45  t/ha, as against 9.45."
  expect render(text, corrected(trial_csv, "9.45", "10.004"))
    == "Avalon gave 10.00  t/ha, as against 9.45."
}

test "a link follows its names, whatever their place and case" {
  moved = corrected(
    trial_csv,
    "Avalon,9.45,88,2026-06-02,11.2\nBrio,9.10",
    "Brio,7,88,2026-06-02,11.2\nAVALON,8",
  )
  expect render(`{Avalon|yield (t/ha)|0}`, moved) == "8"
}

test "a figure is missing if its result, its row or its unit has gone" {
  loaded = each(
    corrected(trial_csv, "9.45", ""),
    corrected(trial_csv, "Avalon", "Arran"),
    corrected(trial_csv, "t/ha", "kg/ha"),
  )
  expect render(`{Avalon | Yield (t/ha) | 1}`, loaded) == "[missing]"
}

test "braces that don't make a whole link are words" {
  text = each(`{}`, `{a | b}`, `{a | b | 7}`, `{ | b | 1}`, `{a | b | 1`, "\{a |\n b | 1}", `}{`)
  expect render(text, trial()) == text
  expect render(`{{Brio | Height (cm) | 0}}`, trial()) == `{95}`
}

test "any words around figures survive any new value" (runs: List<Text>, height: u16) {
  wording = runs.map(run => run.replace("|", "/"))
  link = Link { row: "Brio", column: "Height (cm)", places: 0 }
  expect render(wording.join(link.markup()), corrected(trial_csv, ",95,", ",{height},"))
    == wording.join("{height}")
}
