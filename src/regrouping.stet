// Gives each claim's clause the margins and the rivals that a comma or an "and" has parted from it.
import ./clauses { Clause }
import ./comparison { is_party }
import ./quantities { Quantity }
import ./remarks
import ./sentences { Token, has_cue }

pub fn regrouped(take parts: List<Clause>) -> List<Clause> {
  claim if any part in old parts { has_cue(part.tokens) } {
    any part in result { has_cue(part.tokens) }
  }

  with_shared_rivals(with_trailing_margins(parts))
}

// Moves a margin such as ", by 0.4 t/ha" into the clause of its claim. After "…, which was the
// tallest," or "but not Cora," it could belong to either claim, so it stays where it is.
fn with_trailing_margins(take parts: List<Clause>) -> List<Clause> {
  claim if any part in old parts { has_cue(part.tokens) } {
    any part in result { has_cue(part.tokens) }
  }

  if not parts.any(part => part.has_margin()) { return parts }
  var kept = List<Clause>(), owner: Size? = none
  for at, part in parts {
    if part.compares() {
      owner = if at > 0 and part.describes_previous() { none } else { kept.size }
    } else if owner is some(claimed) and is_trailing_margin(part, parts.get(at + 1)) {
      kept[claimed].tokens.extend(part.tokens)
      continue
    } else if owner == kept.size - 1
        and with_further_rival(kept[kept.size - 1], part) is some(longer) {
      kept[kept.size - 1] = longer
      continue
    } else if part.joiner is not :comma or part.is_negated() {
      owner = none
    }

    kept.push(part)
  }

  kept
}

// In "; by 5%, Brio was the tallest", the margin leads up to the next claim.
fn is_trailing_margin(part: Clause, next: Clause?) -> Bool {
  leads_on = next is some(later) and later.joiner is :comma and not later.is_fragment()
  part.has_margin()
    and remarks.is_aside(part)
    and (part.joiner is :comma or (part.joiner is :contrast and not leads_on))
}

// Makes "… Brio by 0.4" and "and Cora by 0.6" into "… Brio and Cora by 0.4 and 0.6".
fn with_further_rival(clause: Clause, part: Clause) -> Clause? {
  rest = part.tokens[part.tokens.find_where(token => token.term is not :filler) else return none..]
  if part.joiner is not :addition | :comma or rest.size != 3 { return none }
  (rivals, entries) = try paired_ending(clause.tokens)
  (more_rivals, more_entries) = try paired_ending(rest)

  var longer = copy clause
  longer.tokens[clause.tokens.size - 3].term = :rows(rivals + more_rivals)
  longer.tokens[clause.tokens.size - 1].margin = :listed(entries + more_entries)
  longer
}

// Returns the names and the margins that the tokens end with, if there are as many of each.
fn paired_ending(tokens: [Token]) -> (List<Size>, List<List<Quantity>>)? {
  [names, by_word, number] = tokens.last_items(3) else return none
  (:rows(rivals), :by, some(:listed(entries))) =
    (names.term, by_word.term, number.margin) else return none
  if rivals.size == entries.size { (rivals, entries) } else { none }
}

// In "taller and later than Brio", the first clause shares the second's rival.
fn with_shared_rivals(take parts: List<Clause>) -> List<Clause> {
  claim if any part in old parts { has_cue(part.tokens) } {
    any part in result { has_cue(part.tokens) }
  }

  for at in reverse 1..parts.size {
    than = parts[at].tokens.find_where(token => token.term is :than) else continue
    if parts[at - 1].cues() is [(_, cue)]
        and cue.form is :comparative
        and not parts[at - 1].tokens.any(token => token.term is :than)
        and parts[at].cues().size == 1
        and not parts[at].tokens[..than].any(is_party) {
      ending = copy parts[at].tokens[than..]
      parts[at - 1].tokens.append(ending)
    }
  }

  parts
}
