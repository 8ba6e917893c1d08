import ./explain
import ./results { Results }
import ./review
import ./trial { results_of, verdicts_on }

// Avalon leads in the first column, and Dunlin in the second.
fn two_columns(plain: Str, variant: Str) -> Results {
  results_of("""
    Variety,"{plain}","{variant}",Height (cm)
    Avalon,9.862,7.1,88.3
    Dunlin,8.703,8.0,95.0
    LSD,0.35,0.4,3.8
    """)
}

fn with_column(variant: Str) -> Results { two_columns("Yield (t/ha)", variant) }

// Whether the sentence is uncheckable, with a reason that names both columns.
fn names_both(text: Str, loaded: Results) -> Bool {
  [finding] = review.findings(text, loaded) else return false
  finding.verdict() is :uncheckable
    and explain.lines(finding, loaded)
      .any(((_, line)) => loaded.columns[..2].all(column => line.contains(column.name)))
}

test "a claim about the untreated plots isn't checked on the treated ones" {
  text = "In the untreated plots, {each("Avalon outyielded Dunlin", "Dunlin outyielded Avalon")}."
  expect names_both(text, with_column(each("Untreated yield (t/ha)", "Yield untreated (t/ha)")))
  expect names_both("In Norfolk, Avalon outyielded Dunlin.", with_column("Norfolk yield (t/ha)"))
}
