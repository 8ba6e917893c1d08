// Says how a claim was read and why it got its verdict, so that the author can check the checker.
import ./amount
import ./comparison { Comparison }
import ./figures { Link }
import ./formula
import ./fraction { Fraction, Rounded }
import ./judge { Claim, Relation, Verdict }
import ./margins { Margin }
import ./measures { Quality }
import ./results { Results }
import ./review { Check, Finding }

pub table mark(verdict: Verdict) -> Str {
  :holds       => "✓"
  :untrue      => "✗"
  :uncheckable => "?"
}

const broken_link = `A link is broken. Write it on one line, as {Row | Column | 1}, or use Tab.`

// Returns a line for each claim, missing figure or broken link, with the worst first.
pub fn lines(finding: Finding, loaded: Results) -> List<(Verdict, Text)> {
  var all = finding.checks.map(check => (check.verdict, of_check(check, loaded)))
  if finding.has_broken_link { all.insert(0, (:uncheckable, broken_link)) }
  for link in finding.missing { all.push((:uncheckable, of_link(link, loaded))) }
  all.sorted_by(((verdict, _)) => match verdict {
    :untrue => 0
    :uncheckable => 1
    :holds => 2
  })
}

pub fn of_link(link: Link, loaded: Results) -> Text {
  row = loaded.find_row(link.row) else return of_formula(link, loaded)
  column = loaded.find_column(link.column) else return no_column(link)
  value = loaded.unrounded(row, column) else return "{link.row} has no result for {link.column}."
  "{link.row}, {link.column}: {value}"
}

fn of_formula(link: Link, loaded: Results) -> Text {
  found = formula.parse(link.row, loaded) else return no_row(link, loaded)
  column = loaded.columns[loaded.find_column(link.column) else return no_column(link)]
  value = found.value(column) else return found.why_missing(column, loaded)
  "{link.row}, {link.column}: {value.unrounded()}"
}

fn no_row(link: Link, loaded: Results) -> Text {
  (first, _, second) =
    formula.splits(link.row).first() else return "The table has no row for {link.row}."
  name = [first, second].first_where(side => formula.side(side, loaded) is none)
    else return "{link.row} can be read in more than one way."
  "The table has no variety or mean called {name}."
}

fn no_column(link: Link) -> Text { "The table has no column for {link.column}." }

fn of_check(check: Check, loaded: Results) -> Text {
  match check.reading.meaning {
    :unclear(doubt) => doubt.reason
    :clear(found) => {
      plain = found.stated.verdict(loaded.rows, loaded.columns[found.column])
      evidence: Text = if plain is :uncheckable {
        whats_missing(found, loaded)
      } else {
        notes = found.margins.map(margin => of_margin(margin, found, loaded))
        ([deciding_gap(found, plain, loaded)] + notes).join(" ")
      }

      "{loaded.columns[found.column].name}: {restated(found, loaded)}? {evidence}"
    }
  }
}

table phrase(relation: Relation, is_timing: Bool) -> Str {
  :similar    | _     => "similar to"
  :higher     | false => "higher than"
  :lower      | false => "lower than"
  :not_higher | false => "among the lowest"
  :not_lower  | false => "among the highest"
  :higher     | true  => "later than"
  :lower      | true  => "earlier than"
  :not_higher | true  => "among the earliest"
  :not_lower  | true  => "among the latest"
}

fn restated(found: Comparison, loaded: Results) -> Text {
  stated = found.stated
  relation = phrase(stated.relation, Quality.timing.suits(loaded.columns[found.column]))
  rivals: Text = match stated.rivals {
    :named(rows) => names(rows, loaded)
    :each_other => "each other"
    :all_others => if stated.relation is :not_higher | :not_lower {
      "in the trial"
    } else {
      "all others"
    }
  }

  denial = if stated.is_negated { "not " } else { "" }
  "{names(stated.subjects, loaded)} {denial}{relation} {rivals}"
}

fn names(rows: [Size], loaded: Results) -> Text {
  rows.map(row => loaded.rows[row].name).join(", ")
}

fn pairs(stated: Claim, loaded: Results) -> List<(Size, Size)> {
  stated.subjects.flat_map(
    subject => stated.rivals_of(subject, loaded.rows).map(rival => (subject, rival))
  )
}

fn whats_missing(found: Comparison, loaded: Results) -> Text {
  column = loaded.columns[found.column]
  if column.threshold is none { return "The column has no threshold." }
  for (subject, rival) in pairs(found.stated, loaded) {
    for row in [subject, rival] {
      if column.value(row) is none { return "{loaded.rows[row].name} has no result." }
    }
  }

  "There's no other variety."
}

// Shows the pair that comes nearest to contradicting the claim, or that contradicts it most.
fn deciding_gap(found: Comparison, verdict: Verdict, loaded: Results) -> Text {
  (stated, column) = (found.stated, loaded.columns[found.column])
  threshold = column.threshold else panic("a claim that was judged has a threshold")
  at_fault = pairs(stated, loaded)
    .filter(((subject, _)) => stated.verdict_for(subject, loaded.rows, column) == verdict)
  needs_every_miss = stated.is_negated and stated.rivals is not :all_others
  (subject, rival) = at_fault.min_by(pair => {
    gap = gap_between(pair, column)
    support = match stated.relation {
      :higher | :not_lower => gap
      :lower | :not_higher => -gap
      :similar => -gap.abs()
    }

    if needs_every_miss { -support } else { support }
  }) else panic("a claim that was judged has a pair")

  gap = amount.exact_text(gap_between((subject, rival), column).abs())
  "{result_of(subject, found.column, loaded)}, {result_of(rival, found.column, loaded)}: gap {gap}, threshold {amount.exact_text(threshold)}."
}

fn gap_between(pair: (Size, Size), column: results.Column) -> i128 {
  (some(value), some(other)) = (column.value(pair.0), column.value(pair.1))
    else panic("a claim that was judged has its results")
  value - other
}

fn result_of(row: Size, column: Size, loaded: Results) -> Text {
  "{loaded.rows[row].name} {loaded.unrounded(row, column) else panic("a claim that was judged has its results")}"
}

// Says that a margin is right, or else what it should be.
fn of_margin(margin: Margin, found: Comparison, loaded: Results) -> Text {
  column = loaded.columns[found.column]
  unit = if margin.scale is :gap { "" } else { "%" }
  written = "{if margin.is_floor { "at least " } else { "" }}{margin.number.text()}{unit}"
  at_fault = margin.pairs(found.stated, loaded.rows, column)
    .filter(pair => margin.verdict_for(pair, column) is not :holds)
  if at_fault.any(pair => margin.exact(pair, column) is none) { return formula.no_percent(column) }

  pair =
    at_fault.min_by(each => gap_between(each, column).abs()) else return "The margin is {written}."
  exact = margin.exact(pair, column) else panic("none of them is missing")
  between = "{loaded.rows[pair.0].name} and {loaded.rows[pair.1].name}"
  "The margin between {between} is {correction(exact, margin.number).text()}{unit}, not {written}."
}

// Rounds to the places that she used, or to more if that would give zero or her own number.
fn correction(exact: Fraction, written: Rounded) -> Rounded {
  var shown = exact.rounded(written.places), same = written
  while exact.compare(shown) != 0 and (shown.steps.is_zero() or shown == same) {
    same = Rounded { steps: same.steps.mul_int(10), places: same.places + 1 }
    shown = exact.rounded(same.places)
  }

  shown
}
