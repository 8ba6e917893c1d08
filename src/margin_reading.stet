// Reads what the margins in a clause say of its claim.
import ./clauses { Clause }
import ./comparison { Comparison, Doubt, quoted }
import ./figures
import ./fraction { Rounded }
import ./judge { Claim }
import ./margins { Margin, Scale, Scope }
import ./measures
import ./quantities { Quantity }
import ./results { Column, Results }
import ./vocabulary { Cue }

pub fn read(text: Str, clause: Clause, claimed: Comparison, loaded: Results) -> List<Margin> {
  (cue, stated, column) = (clause.cue(), claimed.stated, loaded.columns[claimed.column])
  is_passive = cue.form is :transitive and stated.relation is :lower
  var found = List<Margin>()
  for token in clause.tokens {
    phrase = token.margin else continue
    if stated.is_negated or stated.relation is not :higher | :lower {
      fail Doubt {
        reason: "A margin can't be checked in a denial, or with “similar” or “among the”.",
      }
    }

    :listed(entries) = phrase else fail not_a_margin(text, token.start, token.end)
    for at, scope in scopes(entries.size, cue, stated) {
      for quantity in entries[at] {
        found.push(Margin {
          number: number_of(text, quantity, loaded),
          is_floor: quantity.hedge is some(:at_least),
          scale: scale_of(quantity.unit, is_passive, column),
          scope,
        })
      }
    }
  }

  found
}

fn not_a_margin(text: Str, start: Size, end: Size) -> Doubt {
  Doubt {
    reason: "{quoted(text, start, end)} can't be checked as a margin. Give one number and its unit.",
  }
}

// Returns whom each of a list of margins is about.
fn scopes(count: Size, cue: Cue, stated: Claim) -> List<Scope> {
  if count == 1 {
    return [if cue.form is :superlative { :runner_up } else { :every_rival }]
  }

  if stated.subjects.size == 1 and stated.rivals is :named(rivals) and rivals.size == count {
    return rivals.map(rival => Scope.only(rival))
  }

  fail Doubt { reason: "Give one margin, or else one subject and a margin for each named rival." }
}

// A link counts as the number that it shows, since that's what the report's readers will see.
fn number_of(text: Str, quantity: Quantity, loaded: Results) -> Rounded {
  shown = figures.render(text[quantity.start..quantity.end], loaded)
  if shown == figures.missing_figure { fail Doubt { reason: "The margin's figure is missing." } }
  Rounded.parse(without_thousands(shown)) else fail not_a_margin(shown, 0, shown.size)
}

// "1,200" loses its comma, but "0,400" and "1,2" may have a decimal one.
fn without_thousands(number: Str) -> Text {
  (whole, _) = number.cut('.')
  groups = whole.split(',').list()
  is_grouped =
    groups[0].size <= 3 and not whole.starts_with("0") and groups[1..].all(group => group.size == 3)
  if is_grouped { groups.join("") + number[whole.size..] } else { number }
}

fn scale_of(unit: Str, is_passive: Bool, column: Column) -> Scale {
  if unit == "%" {
    if measures.is_in_percent(column) {
      fail Doubt { reason: "{column.name} is in %, so give the gap in “percentage points”." }
    }

    return if is_passive { :percent_of_subject } else { :percent_of_rival }
  }

  if unit.is_empty() or measures.is_unit_of_gap(unit, column) { return :gap }
  fail Doubt { reason: "The margin isn't in the unit of {column.name}, or in %." }
}
