import ./figures
import ./trial {
  control_csv, control_trial, corrected, explanation, results_of, trial, verdicts_on,
}
import ./explain

test "a link can be a gap or a percent, from the unrounded results" {
  (link, shown) = each(
    (`{Avalon vs Brio (C) | Yield (t/ha) | 1}`, "0.4"),
    (`{Brio (C) vs Avalon | Yield (t/ha) | 2}`, "0.45"),
    (`{Avalon % vs Brio (C) | Yield (t/ha) | 1}`, "4.7"),
    (`{Brio (C) % vs Avalon | Yield (t/ha) | 1}`, "4.5"),
    (`{Avalon % of controls | Yield (t/ha) | 0}`, "105"),
    (`{Avalon vs Dunlin | Heading | 0}`, "7"),
    (`{CONTROLS%VS avalon|yield (t/ha)|1}`, "4.5"),
  )
  loaded = each(control_trial(), corrected(control_csv, "\nLSD (5%),0.35,3.8,2,0.45", ""))
  expect figures.render(link, loaded) == shown and verdicts_on(link, loaded).is_empty()
}

test "a gap or a percent that can't be worked out is missing, and the explanation says why" {
  (link, reason) = each(
    (`{Avalon vs Cora | Protein (%) | 1}`, "Cora has no result for Protein (%)."),
    (`{Avalon % of Dunlin | Heading | 0}`, "There's no percent of a date."),
    (`{Avalon % vs Dunlin | Heading | 0}`, "There's no percent of a date."),
    (
      `{Avalon % of Dunlin | Height (cm) | 0}`,
      "There's no percent of a value that isn't above zero.",
    ),
    (`{Avalon vs Zora | Yield (t/ha) | 1}`, "The table has no variety or mean called Zora."),
    (`{Avalon % vs Brio | Yield (t/ha) | 1}`, "The table has no variety or mean called Brio."),
    (`{Avalon vs LSD (5%) | Heading | 1}`, "The table has no variety or mean called LSD (5%)."),
    (`{Avalon vs Cora | Oil | 1}`, "The table has no column for Oil."),
    (`{controls | Yield (t/ha) | 1}`, "The table has no row for controls."),
  )
  loaded = corrected(control_csv, "90.3", "0")
  expect figures.render(link, loaded) == "[missing]"
  expect explanation(link, loaded) == [(:uncheckable, reason)]
}

test "controls is the mean of them all, and needs each one's result" {
  link = `{Avalon % of controls | Yield (t/ha) | 1}`
  two = corrected(control_csv, "Dunlin", "Dunlin (Check)")
  expect figures.render(link, two) == "108.9"
  expect figures.render(`{Avalon vs controls | Heading | 1}`, two) == "5.5"
  lacking = each(
    corrected(control_csv, "Dunlin,8.703", "Dunlin (Check),NA"),
    corrected(control_csv, " (C)", ""),
  )
  expect figures.render(link, lacking) == "[missing]"
}

test "a mean can be one side of a gap" {
  expect figures.render(`{Avalon vs Trial mean | Yield (t/ha) | 3}`, trial()) == "0.483"
}

test "a real row comes before a gap of the same name, even if its result is missing" {
  loaded = results_of("Variety,Yield\nA,9\nB (C),5\nControls,7\nA vs B (C),1\nB (C) vs A,NA")
  text = `{A vs controls | Yield | 0} {A vs B (C) | Yield | 0} {B (C) vs A | Yield | 0}`
  expect figures.render(text, loaded) == "2 1 [missing]"
}

test "a name can have vs in it, unless that leaves two readings" {
  link = `{A vs B vs C | Yield | 0}`
  csv = "Variety,Yield\nA,9\nA vs B,5\nC,3"
  expect figures.render(link, results_of(csv)) == "2"
  expect figures.render(link, results_of("{csv}\nB vs C,1")) == "[missing]"
}

test "the figure at the cursor is explained unrounded" {
  link = figures.Link { row: "Avalon vs controls", column: "Yield (t/ha)", places: 1 }
  expect explain.of_link(link, control_trial()) == "Avalon vs controls, Yield (t/ha): 0.445"
}
