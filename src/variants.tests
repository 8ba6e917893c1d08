import ./explain
import ./results { Results }
import ./review
import ./trial { results_of, verdicts_on, wordings }

// Avalon leads in the first column, and Dunlin in the second.
fn two_columns(plain: Str, variant: Str) -> Results {
  results_of("""
    Variety,"{plain}","{variant}",Height (cm)
    Avalon,9.862,7.1,88.3
    Dunlin,8.703,8.0,95.0
    LSD,0.35,0.4,3.8
    """)
}

fn with_column(variant: Str) -> Results { two_columns("Yield (t/ha)", variant) }

// Whether the sentence is uncheckable, with a reason that names both columns.
fn names_both(text: Str, loaded: Results) -> Bool {
  [finding] = review.findings(text, loaded) else return false
  finding.verdict() is :uncheckable
    and explain.lines(finding, loaded)
      .any(((_, line)) => loaded.columns[..2].all(column => line.contains(column.name)))
}

test "a claim about the untreated plots isn't checked on the treated ones" {
  text = "In the untreated plots, {each("Avalon outyielded Dunlin", "Dunlin outyielded Avalon")}."
  expect names_both(text, with_column(each("Untreated yield (t/ha)", "Yield untreated (t/ha)")))
  expect names_both("In Norfolk, Avalon outyielded Dunlin.", with_column("Norfolk yield (t/ha)"))
}

// W is the word that the second heading adds.
test "however a heading adds a word, and wherever it stands before the claim, both are named" {
  word = each("untreated", "Norfolk", "2025", "late")
  (plain, variant) = each(
    ("Yield (t/ha)", "W yield (t/ha)"),
    ("Yield (t/ha)", "Yield W (kg/ha)"),
    ("Yield (t/ha)", "W yield (% of control)"),
    ("Yield t/ha", "Yield, W t/ha"),
    ("Yield", "Yield in the W trial"),
    ("Grain yield (t/ha)", "W grain yield"),
  )
  loaded = two_columns(plain, variant.replace("W", word))
  texts = wordings([
    "In the W plots, |In the W plots, however, |W: |The W plots lodged, but |In the W plots, Dunlin was the tallest, but ",
    "Avalon |Avalon lodged but ",
    "outyielded Dunlin.|did not outyield Dunlin.|had the highest yield.|yielded 1.2 t/ha more than Dunlin.",
  ])
  expect texts.filter(text => not names_both(text.replace("W", word), loaded)) == []
}

test "an added word can be in the heading's brackets, or in the claim's own clause" {
  bracketed = each("Yield (untreated)", "Yield (t/ha, untreated)", "Yield (untreated) (t/ha)")
  text = "In the untreated plots, Avalon had a higher yield than Dunlin."
  expect names_both(text, two_columns("Yield", bracketed))
  expect names_both(text.replace(",", ""), with_column("Untreated yield (t/ha)"))
  expect names_both("In 2025 Avalon outyielded Dunlin.", with_column("Yield 2025 (t/ha)"))
}

test "an added word doesn't count where an earlier claim uses it to name its measure" {
  loaded = with_column("Untreated yield (t/ha)")
  earlier = each(
    "Dunlin had a higher untreated yield than Avalon",
    "Dunlin was higher than Avalon in untreated yield",
    "For untreated yield, Dunlin was higher than Avalon",
  )
  expect verdicts_on("{earlier}, but Avalon outyielded Dunlin.", loaded) == [:holds]
  expect names_both("{earlier}, but in the untreated plots, Avalon outyielded Dunlin.", loaded)
  expect names_both("Dunlin had an untreated yield of 8.0, but Avalon outyielded Dunlin.", loaded)
}

test "a small word, a unit, a link or a word from an unrelated heading isn't an added word" {
  (variant, text) = each(
    ("Untreated yield (t/ha)", "Avalon outyielded Dunlin."),
    ("Untreated yield (t/ha)", "Dunlin had a higher untreated yield than Avalon."),
    ("Untreated yield (t/ha)", "In the untreated plots, Dunlin was taller than Avalon."),
    ("Untreated yield (t/ha)", "In the untreated plots, Dunlin had the highest untreated yield."),
    ("Untreated yield (t/ha)", "In Norfolk, Avalon outyielded Dunlin."),
    ("Untreated yield (t/ha)", `Avalon ({Avalon | Untreated yield (t/ha) | 1}) outyielded Dunlin.`),
    (
      "Yield of straw in the swath",
      "In the county of Kent the crop lodged, but Avalon outyielded Dunlin.",
    ),
    ("Untreated yield (kg/ha)", "Avalon (9862 kg/ha) outyielded Dunlin."),
    ("Untreated yield (% of control)", "Avalon, the control, outyielded Dunlin."),
    ("Untreated yield (tonnes per plot)", "In each plot, Avalon outyielded Dunlin."),
    ("Norfolk protein (%)", "In Norfolk, Avalon outyielded Dunlin."),
    ("Norfolk yield (t/ha)", "The trial was in Norfolk. Avalon outyielded Dunlin."),
    ("Norfolk yield (t/ha)", "Avalon outyielded Dunlin, which lodged in Norfolk."),
    ("Yield relative to Avalon", "Avalon outyielded Dunlin."),
  )
  expect verdicts_on(text, with_column(variant)) == [:holds]
}
