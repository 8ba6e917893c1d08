// Decides whether the margins that a claim gives, as in "by 0.4 t/ha", are those of the results.
import ./fraction { Fraction, Rounded }
import ./judge { Claim, Verdict }
import ./results { Column, Row }

// A percent is of the subject in "was outyielded by".
pub type Scale = gap | percent_of_rival | percent_of_subject

// Which of the claim's rivals a margin is about.
pub type Scope = every_rival | runner_up | only(Size)

// `is_floor` means "at least".
pub data Margin {
  number: Rounded,
  is_floor: Bool = false,
  scale: Scale = :gap,
  scope: Scope = :every_rival,
}

// Returns each subject with each rival that the margin is about.
pub fn Margin.pairs(self, stated: Claim, rows: [Row], column: Column) -> List<(Size, Size)> {
  stated.subjects.flat_map(subject => {
    rivals = stated.rivals_of(subject, rows)
    in_scope: List<Size> = match @scope {
      :every_rival => rivals
      :runner_up => best_of(rivals, stated.relation is :higher, column)
      :only(rival) => [rival]
    }

    in_scope.map(rival => (subject, rival))
  })
}

fn best_of(rivals: [Size], is_highest: Bool, column: Column) -> List<Size> {
  values = rivals.filter_map(rival => column.value(rival))
  best = if is_highest { values.max() } else { values.min() }
  rivals.filter(rival => column.value(rival) == best)
}

// Returns the margin that the results give, or none if a link to it would be missing.
pub fn Margin.exact(self, pair: (Size, Size), column: Column) -> Fraction? {
  (subject, rival) = (try column.value(pair.0), try column.value(pair.1))
  match @scale {
    :gap => fraction.between(:gap, [subject], [rival])
    _ if column.holds_dates => none
    :percent_of_rival => fraction.between(:percent_gap, [subject], [rival])
    :percent_of_subject => fraction.between(:percent_gap, [rival], [subject])
  }
}

pub fn Margin.verdict_for(self, pair: (Size, Size), column: Column) -> Verdict {
  exact = @exact(pair, column) else return :uncheckable
  is_right = if @is_floor {
    exact.compare(@number) >= 0
  } else {
    exact.rounded(@number.places).steps.compare(@number.steps) == 0
  }

  if is_right and not @number.steps.is_zero() { :holds } else { :untrue }
}

// Judges a claim together with its margins.
pub fn verdict(stated: Claim, margins: [Margin], rows: [Row], column: Column) -> Verdict {
  plain = stated.verdict(rows, column)
  if plain is :uncheckable { return plain }
  verdicts = margins.flat_map(
    margin => margin.pairs(stated, rows, column).map(pair => margin.verdict_for(pair, column))
  )
  if verdicts.has(:uncheckable) { return :uncheckable }
  if verdicts.has(:untrue) { :untrue } else { plain }
}
