// Rows such as Max, Min and Range can be quoted, but are never ranked with the varieties.
import ./figures
import ./trial { Tenths, results_of, small_csv, verdicts_on }

const max_row = "\nMax,9.862,95.0,12.41"

test "Max, Min and Range are quoted, and not ranked" {
  loaded = results_of("{small_csv}{max_row}\nMin,8.9,81.7,11.24\nRange,0.962,13.3,1.17")
  expect verdicts_on("Avalon had the highest yield. Cora had the lowest yield.", loaded)
    == [:holds, :holds]
  expect figures.render(`{Max | Yield (t/ha) | 2}`, loaded) == "9.86"
}

test "Max by itself is an oat" {
  text = "Avalon had the highest yield. Max outyielded Brio."
  expect verdicts_on(text, results_of(small_csv + max_row)) == [:untrue, :holds]
}

test "no variety is dropped from the ranking because its name is like a summary's" {
  (name, others) = each(
    ("Max", ""),
    ("Min", ""),
    ("Max", "Range"),
    ("Max", "Min 2"),
    ("Min", "Max 2"),
    ("Max 2", "Max,Min"),
    ("Max (oat)", "Max,Min"),
    ("Maxé", "Min"),
    ("Ranger", ""),
    ("Range 7", ""),
  )
  rows =
    others.split(',').filter(other => not other.is_empty()).map(other => "\n{other},1").join("")
  loaded = results_of("Variety,Yield\nLSD,1\nAvalon,5\nBrio,1\n{name},9{rows}")
  expect verdicts_on("Avalon had the highest yield.", loaded) == [:untrue]
}

test "rows that sum up the varieties change no verdict, and can only be quoted" (
  a: Tenths,
  b: Tenths,
  c: Tenths,
  style: u8,
  is_first: Bool,
) {
  spellings: List<(Str, Str, Str)> = [
    ("Max", "Min", "Range"),
    ("MAX", "min", "range"),
    ("Max.", "Min.", "Range (max-min)"),
    ("Max (n=3)", "Min (n=3)", "RANGE"),
  ]
  (top, bottom, range) = spellings[style % spellings.size]
  (high, low) = (max(a, max(b, c)), min(a, min(b, c)))
  rows = [("A", a), ("B", b), ("C", c), (top, high), (bottom, low)].map(
    ((name, value)) => "{name},0.{value},2026-06-1{value}\n"
  )
  (varieties, summary) =
    (rows[..3].join(""), "{rows[3..].join("")}{range},0.{high - low},{high - low}\n")
  start = "Variety,Yield,Heading\nLSD,0.1,1\n"
  loaded = results_of(start + if is_first { summary + varieties } else { varieties + summary })

  text = "A had the highest yield. A had the lowest yield. A was among the latest. A was the earliest. A outyielded all the others."
  expect verdicts_on(text, loaded) == verdicts_on(text, results_of(start + varieties))
  for name in [top, bottom, range] {
    expect verdicts_on("A outyielded {name}", loaded) == [:uncheckable]
  }

  quotes = [top, bottom, range].map(name => "\{{name} | Yield | 1} \{{name} | Heading | 0}")
  expect figures.render(quotes.join(", "), loaded)
    == "0.{high} 1{high} June, 0.{low} 1{low} June, 0.{high - low} {high - low}"
  expect loaded.warnings.is_empty()
}
