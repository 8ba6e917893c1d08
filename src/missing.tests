// No sentence may pass because something that it names has left the table. What the reader finds
// depends on the table, so these tests read each sentence both with its results and without them.
import ./results { Results }
import ./review
import ./trial { Outcome, claims_in, outcome, results_of, trial, verdicts_on }

// A variety's name can look like a number, an article, two sentences or another variety.
const names: List<Str> = ["Cora", "101", "A", "x7", "Red Fife", "St. Ives", "Avalon 2", "Brio (C2)"]

const measures: List<Str> = ["Yield", "Height", "Heading (days)", "Protein", "Straw yield"]

// Every column has Avalon above the extra variety, and that above Brio, so that most claims hold.
fn table_of(extra: Str?, columns: [Str]) -> Results {
  var rows: List<(Str, Int)> = [("Avalon", 9), ("Brio", 5), ("LSD", 1)]
  if extra is some(name) { rows.push((name, 7)) }
  lines = rows.map(((name, value)) => "{name}{",{value}".repeat(columns.size)}")
  results_of("Variety,{columns.join(",")}\n{lines.join("\n")}")
}

// If a text passes now, it has to make just the claims that it made before. None of those can then
// be about what has gone.
fn expect_nothing_dropped(text: Str, before: Results, after: Results) {
  now = outcome(text, after)
  if now.passes {
    expect "{text} {now.claims}" == "{text} {outcome(text, before).claims}"
  }
}

// X is the variety that leaves.
const leads: List<Str> = [
  "",
  "In Norfolk, ",
  "Like X, ",
  "With X, ",
  "Apart from X, ",
  "X and ",
  "X, Avalon and ",
  "X lodged, but ",
  "X did not, but ",
  "The results for X show that ",
]

const claims: List<Str> = [
  "Avalon outyielded Brio",
  "Avalon outyielded X",
  "X outyielded Brio",
  "X was outyielded by Avalon",
  "Avalon was taller than Brio and X",
  "Avalon did not outyield Brio or X",
  "X did not, however, outyield Avalon",
  "Neither Brio nor X, however, was the tallest",
  "X was the latest",
  "Avalon was the tallest",
  "Avalon, like X, outyielded Brio",
  "Avalon (and X) outyielded Brio",
  "the highest protein came from X",
  "protein was higher in X than in Brio",
  "X was later than usual",
  "X had more protein than Brio",
  "Avalon and X had similar yields",
  "X yielded more than 6 t/ha",
  "Avalon lodged, but X was taller than Brio",
  "Avalon outyielded Brio and X by 4 and 2",
  "Avalon outyielded Brio by 4 and X by 2",
  "X had 2 more protein than Brio",
  "Brio was outyielded by X by 2",
]

const tails: List<Str> = [
  "",
  " and X",
  " by 4 and X",
  ", X",
  " but not X",
  " (and X, 7.0 t/ha)",
  " (X 7.0 t/ha)",
  " (X)",
  ", as did X",
  ", and X did the same",
  ", with X at 7.0 t/ha",
  ", but X lodged",
  ", which lodged, and X",
  " and was taller than X",
  "; X, the control, was later than Brio",
  ". So did X",
  ". X did not",
]

test "no sentence passes because a variety has left the table" {
  name = each(names)
  (before, after) = (table_of(name, measures), table_of(none, measures))
  for claimed in claims {
    for wording in leads.map(lead => "{lead}{claimed}.") + tails.map(tail => "{claimed}{tail}.") {
      if wording.has('X') {
        expect_nothing_dropped(wording.replace("X", name), before, after)
      }
    }
  }
}

test "no mix of leads, claims and tails passes because a variety has left the table" (
  name: u8,
  lead: u8,
  claimed: u8,
  ends: [u8; 2],
) {
  gone = names[name % names.size]
  tail = ends.map(end => tails[end % tails.size]).join("")
  wording = "{leads[lead % leads.size]}{claims[claimed % claims.size]}{tail}."
  expect_nothing_dropped(
    wording.replace("X", gone),
    table_of(gone, measures),
    table_of(none, measures),
  )
}

test "a variety that was called 101 or A isn't taken for a number or an article" {
  gone = each("101", "A")
  text = each(
    "Avalon outyielded Brio and {gone}.",
    "Avalon and {gone} outyielded Brio.",
    "Avalon lodged, but {gone} was taller than Cora.",
    "{gone}, Avalon and Brio outyielded Cora.",
    "{gone} was taller than 102.",
  )
  expect claims_in(text, trial()) == ["?"]
}

// M is the measure that leaves, with or without the variety.
const measured_claims: List<Str> = [
  "X had the highest M.",
  "X had the lowest M, at 7.0.",
  "The highest M came from X.",
  "X had more M than Brio.",
  "X was higher than Brio in M.",
  "X and Brio had similar M.",
  "For M, X was higher than Brio.",
  "In M, X outyielded Brio.",
  "For M, X was later than Brio.",
  "M: X was taller than Brio.",
  "X had a M of 7.0 and was higher than Brio.",
  "X outyielded Brio in yield and M.",
  "X outyielded Brio, and did the same in M.",
  "X outyielded Brio (and in M, by 2.0).",
]

test "no sentence passes because a measure has left the table" {
  (name, gone) = (each(names), each("Protein", "Straw yield"))
  after =
    table_of(if each(true, false) { name } else { none }, measures.filter(kept => kept != gone))
  texts =
    measured_claims.map(wording => wording.replace("M", gone.lower_ascii()).replace("X", name))
  expect texts.filter(text => outcome(text, after).passes) == []
}

test "a claim that can be checked is uncheckable once all that it names has gone" {
  (name, rival) = (each(names + ["landrace"]), each("Elan", "102", "local"))
  text = each(measured_claims[..7] + ["X outyielded Brio.", "X was taller than Brio."])
    .replace("M", "protein")
    .replace("X", name)
    .replace("than Brio", "than {rival}")
  found = review.findings(text, results_of("Variety,Oil\nFife,1\nGala,2\nLSD,1"))
  expect found.any(finding => finding.verdict() is :uncheckable)
}

// Otherwise a reader that doubted everything would pass the tests above.
test "each kind of name can be read while it's in the table" {
  name = each(names + ["landrace"])
  text = "{name} had more protein than Brio. Avalon outyielded Brio and {name}, which lodged."
  expect outcome(text, table_of(name, measures)) == Outcome {
    claims: ["{name} higher Brio: Protein", "Avalon higher Brio+{name}: Yield"],
    passes: true,
  }
}

test "a result that isn't in the table isn't made up from one that looks like it" {
  (text, heading) = each(
    ("Avalon was later than Brio.", "Plant height at 60 DAS (cm)"),
    ("Avalon had a higher seed yield than Brio.", "Tuber yield"),
    ("Avalon had a higher maturity score than Brio.", "Days to maturity"),
    ("Avalon outyielded the trial mean.", "Yield"),
  )
  loaded = results_of("Variety,{heading}\nAvalon,9\nBrio,5\nMean (controls),5\nLSD,1")
  expect verdicts_on(text, loaded) == [:uncheckable]
}

// Each heading, and a claim that's about it and none of the others.
const look_alikes: List<(Str, Str)> = [
  ("Grain yield", "had a higher grain yield"),
  ("Seed yield", "had a higher seed yield"),
  ("Tuber yield (t/ha)", "had a higher tuber yield"),
  ("Days to maturity", "was later"),
  ("Days to maturity", "had more days to maturity"),
  ("Maturity score", "had a higher maturity score"),
  ("Protein content (%)", "had a higher protein content"),
  ("Protein score", "had a higher protein score"),
  ("Vigour at 30 days", "had more vigour at 30 days"),
  ("Cover at day 30", "had more cover at day 30"),
  ("Height at heading date", "had a greater height at heading date"),
  ("Uptake (g/day)", "had a higher uptake"),
  ("Vitamin D", "had more vitamin D"),
]

test "a claim passes with its own column, and never with just those that look like it" {
  (heading, wording) = each(look_alikes)
  text = "Avalon {wording} than Brio."
  others =
    Set.of(look_alikes.map(((other, _)) => "{other}")).keys().filter(other => other != heading)
  for other in others {
    expect outcome(text, table_of(none, [other, heading])).passes
    expect not outcome(text, table_of(none, [other])).passes
  }
}

test "the trial's mean is never that of a part of it" {
  text = "Avalon outyielded the {each("trial mean", "grand mean", "trial average")}."
  expect outcome(text, table_of(each("Mean", "Trial mean (n=20)"), measures)).passes
  part = each("Mean (controls)", "Average [checks]", "Mean of controls", "Control mean")
  expect not outcome(text, table_of(part, measures)).passes
}

test "the mean of a part of the trial is never that of the whole" {
  part = each("Mean (controls)", "Mean of controls", "Control mean", "Control average")
  text = "Avalon outyielded the {part.lower_ascii()}."
  expect outcome(text, table_of(part, measures)).passes
  expect not outcome(text, table_of("Trial mean", measures)).passes
}
