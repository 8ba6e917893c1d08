import ./figures
import ./results { Results }
import ./trial { corrected, results_of, small_csv, verdicts_on }

// Avalon leads Brio in every column.
fn table_of(headings: [Str]) -> Results {
  quoted = headings.map(heading => "\"{heading}\"").join(",")
  rows = [("Avalon", 9), ("Brio", 5), ("LSD", 1)].map(
    ((name, value)) => "{name}{",{value}".repeat(headings.size)}"
  )
  results_of("Variety,{quoted}\n{rows.join("\n")}")
}

fn with_bare_units(first: Str) -> Results {
  corrected(small_csv, "Yield (t/ha),Height (cm),Protein (%)", "{first},\"Height, cm\",Protein %")
}

test "a unit without brackets doesn't hide its column" {
  loaded = with_bare_units("Yield t/ha")
  text = "Avalon outyielded Brio. Avalon had the highest yield. Brio was taller than Avalon."
  expect verdicts_on(text, loaded) == [:holds, :holds, :holds]
  expect verdicts_on("Cora outyielded Brio.", loaded) == [:untrue]
  expect figures.render(`{Avalon | Yield t/ha | 1} {Avalon | Yield (t/ha) | 1}`, loaded)
    == "9.9 [missing]"
  expect verdicts_on("Avalon outyielded Brio.", with_bare_units("Straw yield t/ha"))
    == [:uncheckable]
}

const labels: List<Str> = [
  "Yield", "Grain yield", "Straw yield", "Yield (treated)", "Height", "Plant height", "Ear length",
  "Protein", "Protein content", "Emergence", "Growth per day",
]

test "claims are judged alike whether or not the unit has brackets" {
  unit = each("t/ha", "kg/ha", "bu/ac", "kg/hl", "cm", "mm", "g", "%", "kg/hL")
  for label in labels {
    name = label.lower_ascii()
    text = trial.wordings([
      "Avalon ",
      "outyielded|was taller than|was earlier than|was 4 {unit} higher in {name} than|had more {name} than|had a lower {name} ({unit}) than|had a higher {name} score than|had more days to {name} than|had a higher grain yield than",
      " Brio.| Brio (by 4 {unit}).",
    ]).join("\n\n")

    for other in ["Oil", "Yield (index)"] {
      expected = verdicts_on(text, table_of(["{label} ({unit})", other]))
      expect verdicts_on(text, table_of(["{label} {unit}", other])) == expected
      expect verdicts_on(text, table_of(["{label}, {unit}", other])) == expected
    }
  }
}

test "a claim can quote a heading as it's written" {
  headings: List<Str> = ["Yield t/ha", "Yield (t/ha)", "Yield kg/ha", "Protein %"]
  text = "Avalon had a higher {each(headings)} than Brio."
  expect verdicts_on(text, table_of(headings)) == [:holds]
  expect verdicts_on("Avalon outyielded Brio.", table_of(headings)) == [:uncheckable]
}

test "a heading's ending is only a unit if it's a known one, after a space" {
  heading = each(
    "Yield loss",
    "Yield lb/ac",
    "Yieldg",
    "Yield,g",
    "Yield t/ha straw",
    "Yield % of controls",
  )
  expect verdicts_on("Avalon outyielded Brio.", table_of([heading])) == [:uncheckable]
}

test "a variety's name has no unit" {
  loaded = results_of("Variety,Yield\nAvalon G,9\nBrio,5\nLSD,1")
  expect verdicts_on("Avalon outyielded Brio.", loaded) == [:uncheckable]
}
