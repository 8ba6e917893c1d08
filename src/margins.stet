// Decides whether the margins that a claim gives, as in "by 0.4 t/ha", are those of the results.
import ./fraction { Fraction, Rounded }
import ./judge { Claim, Relation, Verdict }
import ./results { Column, Row }

// A percent is of the subject in "was outyielded by".
pub type Scale = gap | percent_of_rival | percent_of_subject

// Which of the claim's rivals a margin is about.
pub type Scope = every_rival | runner_up | only(Size)

// `is_floor` means "at least".
pub data Margin {
  number: Rounded,
  is_floor: Bool = false,
  scale: Scale = :gap,
  scope: Scope = :every_rival,
}

// Returns each subject with each rival that the margin is about.
pub fn Margin.pairs(self, stated: Claim, rows: [Row], column: Column) -> List<(Size, Size)> {
  claim every pair in result {
    stated.subjects.has(pair.0) and is_about(self, stated, pair.0, pair.1, rows, column)
  }

  claim every subject in stated.subjects {
    every rival: Size {
      if is_about(self, stated, subject, rival, rows, column) { result.has((subject, rival)) }
    }
  }

  stated.subjects.flat_map(
    subject => @rivals_of(subject, stated, rows, column).map(rival => (subject, rival))
  )
}

fn Margin.rivals_of(self, subject: Size, stated: Claim, rows: [Row], column: Column) -> List<Size> {
  claim every rival: Size {
    result.has(rival) == is_about(self, stated, subject, rival, rows, column)
  }

  match @scope {
    :every_rival => stated.rivals_of(subject, rows)
    :runner_up => best_of(stated.rivals_of(subject, rows), stated.relation is :higher, column)
    :only(rival) => [rival]
  }
}

fn best_of(rivals: [Size], is_highest: Bool, column: Column) -> List<Size> {
  claim every rival: Size {
    result.has(rival)
      == (rivals.has(rival)
        and has_result(column, rival)
        and every other in rivals { not is_ahead(is_highest, column, other, rival) })
  }

  values = rivals.filter_map(rival => column.value(rival))
  best = (if is_highest { values.max() } else { values.min() }) else return []
  rivals.filter(rival => column.value(rival) == best)
}

// Returns the margin that the results give, or none if a link to it would be missing.
pub fn Margin.exact(self, pair: (Size, Size), column: Column) -> Fraction? {
  (subject, rival) = (try column.value(pair.0), try column.value(pair.1))
  match @scale {
    :gap => fraction.between(:gap, [subject], [rival])
    _ if column.holds_dates => none
    :percent_of_rival => fraction.between(:percent_gap, [subject], [rival])
    :percent_of_subject => fraction.between(:percent_gap, [rival], [subject])
  }
}

pub fn Margin.verdict_for(self, pair: (Size, Size), column: Column) -> Verdict {
  claim (result is :uncheckable) == not has_value(self, column, pair.0, pair.1)
  claim (result is :holds) == is_given(self, column, pair.0, pair.1)

  exact = @exact(pair, column) else return :uncheckable
  is_met = if @is_floor {
    exact.compare(@number) >= 0
  } else {
    exact.rounded(@number.places).steps.compare(@number.steps) == 0
  }

  if is_met and not @number.steps.is_zero() { :holds } else { :untrue }
}

fn Margin.verdict(self, stated: Claim, rows: [Row], column: Column) -> Verdict {
  claim (result is :uncheckable) == not has_values(self, stated, rows, column)
  claim (result is :holds) == is_right(self, stated, rows, column)

  verdicts = @pairs(stated, rows, column).map(pair => @verdict_for(pair, column))
  if verdicts.has(:uncheckable) { return :uncheckable }
  if verdicts.has(:untrue) { :untrue } else { :holds }
}

// Judges a claim together with its margins.
pub fn verdict(stated: Claim, margins: [Margin], rows: [Row], column: Column) -> Verdict {
  // A claim holds exactly when it would without its margins, and the results give each of them. So
  // a margin never makes up for a missing result, or for a gap that's under the threshold.
  claim (result is :holds)
    == (stated.verdict(rows, column) is :holds
      and every margin in margins { is_right(margin, stated, rows, column) })

  // It's uncheckable exactly when it would be without them, or one of them has no value.
  claim (result is :uncheckable)
    == (stated.verdict(rows, column) is :uncheckable
      or any margin in margins { not has_values(margin, stated, rows, column) })

  plain = stated.verdict(rows, column)
  if plain is :uncheckable { return plain }
  verdicts = margins.map(margin => margin.verdict(stated, rows, column))
  if verdicts.has(:uncheckable) { return :uncheckable }
  if verdicts.has(:untrue) { :untrue } else { plain }
}

// The rules, in the words of README.md. They share no code with the functions above.

spec fn has_result(column: Column, row: Int) -> Bool { column.values.get(row) is some(some(_)) }

spec fn is_ahead(is_highest: Bool, column: Column, row: Int, other: Int) -> Bool {
  column.values.get(row) is some(some(value))
    and column.values.get(other) is some(some(behind))
    and if is_highest { value > behind } else { value < behind }
}

spec fn is_about(
  margin: Margin,
  stated: Claim,
  subject: Int,
  rival: Int,
  rows: [Row],
  column: Column,
) -> Bool {
  match margin.scope {
    :every_rival => judge.is_rival(stated, subject, rival, rows)
    :only(named) => rival == named
    :runner_up => judge.is_rival(stated, subject, rival, rows)
      and has_result(column, rival)
      and every other: Size {
        if judge.is_rival(stated, subject, other, rows) {
          not is_ahead(stated.relation is :higher, column, other, rival)
        }
      }
  }
}

// The exact margin as a top and a bottom. The bottom is 0 if there's none.
spec fn quotient(margin: Margin, column: Column, subject: Int, rival: Int) -> (Int, Int) {
  some(some(value)) = column.values.get(subject) else return (0, 0)
  some(some(other)) = column.values.get(rival) else return (0, 0)
  gap = max(value - other, other - value)
  match margin.scale {
    :gap => (gap, 10_000_000_000_000_000_000_000)
    _ if column.holds_dates => (0, 0)
    :percent_of_rival => (100 * gap, other)
    :percent_of_subject => (100 * gap, value)
  }
}

spec fn has_value(margin: Margin, column: Column, subject: Int, rival: Int) -> Bool {
  quotient(margin, column, subject, rival).1 > 0
}

spec fn is_given(margin: Margin, column: Column, subject: Int, rival: Int) -> Bool {
  (top, bottom) = quotient(margin, column, subject, rival)
  (steps, places) = (margin.number.steps.value(), margin.number.places)
  bottom > 0
    and steps != 0
    and if margin.is_floor {
      top * Int(10).power(places) >= steps * bottom
    } else {
      steps == fraction.nearest(top, bottom, places)
    }
}

spec fn has_values(margin: Margin, stated: Claim, rows: [Row], column: Column) -> Bool {
  every subject in stated.subjects {
    every rival: Size {
      if is_about(margin, stated, subject, rival, rows, column) {
        has_value(margin, column, subject, rival)
      }
    }
  }
}

spec fn is_right(margin: Margin, stated: Claim, rows: [Row], column: Column) -> Bool {
  every subject in stated.subjects {
    every rival: Size {
      if is_about(margin, stated, subject, rival, rows, column) {
        is_given(margin, column, subject, rival)
      }
    }
  }
}

// The harm that must never happen: a claim passes with a gap that's overstated by more than half of
// its last place.
pub proof fn no_gap_is_overstated(
  margin: Margin,
  relation: Relation,
  a: Size,
  b: Size,
  rows: [Row],
  column: Column,
) {
  require margin.scale is :gap and margin.scope is :every_rival

  spec stated = Claim { subjects: [a], relation, rivals: :named([b]) }
  claim if verdict(stated, [margin], rows, column) is :holds {
    column.values.get(a) is some(some(value))
      and column.values.get(b) is some(some(other))
      and (2 * margin.number.steps.value() - 1) * 10_000_000_000_000_000_000_000
        <= 2 * max(value - other, other - value) * Int(10).power(margin.number.places)
  }
}
