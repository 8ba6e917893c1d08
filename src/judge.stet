// Decides whether a claim is true of the results. Nothing here sees a rounded figure.
import ./amount { Amount }
import ./results { Column, Row }

pub type Relation = higher | lower | similar | not_higher | not_lower

// Who the subjects are compared with. "Highest" is higher than `all_others`, and "among the
// highest" is not lower than they are.
pub type Rivals = named(List<Size>) | each_other | all_others

// Subjects and named rivals are positions of rows.
pub data Claim {
  subjects: List<Size>,
  relation: Relation,
  rivals: Rivals,
  is_negated: Bool = false,
}

pub type Verdict = holds | untrue | uncheckable

// A tie is never a difference, even if the threshold is 0.
fn exceeds(value: Amount, other: Amount, threshold: Amount) -> Bool {
  value > other and value - other >= threshold
}

pub fn Relation.is_between(self, value: Amount, other: Amount, threshold: Amount) -> Bool {
  claim result == related(self, value - other, threshold)

  match self {
    :higher => exceeds(value, other, threshold)
    :lower => exceeds(other, value, threshold)
    :similar => not exceeds(value, other, threshold) and not exceeds(other, value, threshold)
    :not_higher => not exceeds(value, other, threshold)
    :not_lower => not exceeds(other, value, threshold)
  }
}

pub fn Claim.rivals_of(self, subject: Size, rows: [Row]) -> List<Size> {
  claim every row: Size { result.has(row) == is_rival(self, subject, row, rows) }

  match @rivals {
    :named(rivals) => rivals
    :each_other => @subjects.filter(row => row != subject)

    // Joint leaders needn't lead each other, but those "among the highest" have to keep up.
    :all_others if @relation is :not_lower | :not_higher => other_varieties([subject], rows)
    :all_others => other_varieties(@subjects, rows)
  }
}

fn other_varieties(subjects: [Size], rows: [Row]) -> List<Size> {
  var others = List<Size>()
  for at, row in rows {
    if row.role is :variety and not subjects.has(at) { others.push(at) }
  }

  others
}

pub fn Claim.verdict(self, rows: [Row], column: Column) -> Verdict {
  // A claim is uncheckable exactly when something that it depends on is missing.
  claim (result is :uncheckable) == not is_checkable(self, rows, column)

  // Otherwise it holds exactly when it's true of each subject.
  claim if result is not :uncheckable {
    (result is :holds) == every subject in @subjects { is_true_of(self, subject, rows, column) }
  }

  if @subjects.is_empty() { return :uncheckable }
  if @subjects.any(subject => @verdict_for(subject, rows, column) is :uncheckable) {
    return :uncheckable
  }

  if @subjects.all(subject => @verdict_for(subject, rows, column) is :holds) {
    :holds
  } else {
    :untrue
  }
}

pub fn Claim.verdict_for(self, subject: Size, rows: [Row], column: Column) -> Verdict {
  claim (result is :uncheckable) == not has_results(self, subject, rows, column)
  claim if result is not :uncheckable {
    (result is :holds) == is_true_of(self, subject, rows, column)
  }

  rivals = @rivals_of(subject, rows)
  threshold = column.threshold else return :uncheckable
  value = column.value(subject) else return :uncheckable
  if rivals.is_empty() or rivals.any(rival => column.value(rival) is none) { return :uncheckable }

  all_fit = rivals.all(rival => @relation.fits(value, column.value(rival), threshold))
  any_fits = rivals.any(rival => @relation.fits(value, column.value(rival), threshold))

  // "Not the highest" needs one exception, but "did not outyield A or B" allows none.
  is_true = if not @is_negated {
    all_fit
  } else if @rivals is :all_others {
    not all_fit
  } else {
    not any_fits
  }

  if is_true { :holds } else { :untrue }
}

// A claim with nothing to compare with is uncheckable, but needn't lack anything.
pub fn Claim.lacks_result(self, rows: [Row], column: Column) -> Bool {
  claim result == not is_supplied(self, rows, column)

  column.threshold is none
    or @subjects.any(
      subject => column.value(subject) is none
        or @rivals_of(subject, rows).any(rival => column.value(rival) is none)
    )
}

fn Relation.fits(self, value: Amount, other: Amount?, threshold: Amount) -> Bool {
  other is some(known) and @is_between(value, known, threshold)
}

// The rules, in the words of SPEC.md and README.md. They share no code with the functions above.

spec fn related(relation: Relation, gap: Int, threshold: Int) -> Bool {
  is_meaningful = gap != 0 and max(gap, -gap) >= threshold
  match relation {
    :higher => is_meaningful and gap > 0
    :lower => is_meaningful and gap < 0
    :similar => not is_meaningful
    :not_higher => not is_meaningful or gap < 0
    :not_lower => not is_meaningful or gap > 0
  }
}

pub spec fn is_rival(stated: Claim, subject: Int, row: Int, rows: [Row]) -> Bool {
  match stated.rivals {
    :named(rivals) => rivals.has(row)
    :each_other => stated.subjects.has(row) and row != subject
    :all_others => 0 <= row < rows.size
      and rows[row].role is :variety
      and if stated.relation is :not_lower | :not_higher {
        row != subject
      } else {
        not stated.subjects.has(row)
      }
  }
}

spec fn is_present(column: Column, row: Int) -> Bool {
  0 <= row < column.values.size and column.values[row] is not none
}

pub spec fn is_supplied(stated: Claim, rows: [Row], column: Column) -> Bool {
  column.threshold is not none and every subject in stated.subjects {
    is_present(column, subject) and every row: Size {
      if is_rival(stated, subject, row, rows) { is_present(column, row) }
    }
  }
}

spec fn has_results(stated: Claim, subject: Int, rows: [Row], column: Column) -> Bool {
  column.threshold is not none
    and is_present(column, subject)
    and (any row: Size { is_rival(stated, subject, row, rows) })
    and every row: Size {
      if is_rival(stated, subject, row, rows) { is_present(column, row) }
    }
}

spec fn is_checkable(stated: Claim, rows: [Row], column: Column) -> Bool {
  stated.subjects.size > 0
    and every subject in stated.subjects { has_results(stated, subject, rows, column) }
}

spec fn compares(relation: Relation, column: Column, subject: Int, rival: Int) -> Bool {
  column.values.get(subject) is some(some(value))
    and column.values.get(rival) is some(some(other))
    and column.threshold is some(threshold)
    and related(relation, value - other, threshold)
}

spec fn is_true_of(stated: Claim, subject: Int, rows: [Row], column: Column) -> Bool {
  if stated.is_negated and stated.rivals is :all_others {
    any row: Size {
      is_rival(stated, subject, row, rows) and not compares(stated.relation, column, subject, row)
    }
  } else {
    every row: Size {
      if is_rival(stated, subject, row, rows) {
        compares(stated.relation, column, subject, row) != stated.is_negated
      }
    }
  }
}

// The harm that must never happen: a report that contradicts itself, and passes.

pub proof fn two_results_compare_in_just_one_way(a: Size, b: Size, rows: [Row], column: Column) {
  spec higher =
    Claim { subjects: [a], relation: :higher, rivals: :named([b]) }.verdict(rows, column)
  spec reversed =
    Claim { subjects: [b], relation: :higher, rivals: :named([a]) }.verdict(rows, column)
  spec similar =
    Claim { subjects: [a], relation: :similar, rivals: :named([b]) }.verdict(rows, column)
  claim not (higher is :holds and reversed is :holds)
  claim not (higher is :holds and similar is :holds)
}

pub proof fn only_one_variety_is_highest(a: Size, b: Size, rows: [Row], column: Column) {
  require a != b and a < rows.size and b < rows.size
  require rows[a].role is :variety and rows[b].role is :variety
  claim not (Claim { subjects: [a], relation: :higher, rivals: :all_others }.verdict(rows, column)
      is :holds
    and Claim { subjects: [b], relation: :higher, rivals: :all_others }.verdict(rows, column)
      is :holds)
}

// However many varieties share the claim, none that's among the highest has another above it. The
// same goes for the lowest.
pub proof fn nothing_beats_one_among_the_best(
  subjects: List<Size>,
  a: Size,
  b: Size,
  rows: [Row],
  column: Column,
) {
  require subjects.has(a) and b < rows.size and rows[b].role is :variety
  claim not (Claim { subjects, relation: :not_lower, rivals: :all_others }.verdict(rows, column)
      is :holds
    and compares(:higher, column, b, a))
  claim not (Claim { subjects, relation: :not_higher, rivals: :all_others }.verdict(rows, column)
      is :holds
    and compares(:lower, column, b, a))
}
