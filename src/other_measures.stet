// Finds a measure beside a claim that the claim may also be about. A number near it isn't enough to
// rule that out: "with a protein of 11.2%" only gives a result, but "and protein in 2026" doesn't.
import ./clauses { Clause, Focus }
import ./comparison
import ./remarks
import ./sentences { Token, has_word }

// The claim has been read as being about `column`.
pub fn find(focus: Focus, column: Size) -> Clause? {
  focus.parts[try (before(focus, column) else after(focus, column))]
}

fn before(focus: Focus, column: Size) -> Size? {
  (text, parts, at) = (focus.text, focus.parts, focus.at)
  for earlier in reverse 0..at {
    part = parts[earlier]
    if part.compares() { break }
    if not part.tokens.any(token => is_other(token, column)) { continue }
    rest = parts[earlier + 1..at + 1]
    starts_list = rest.any(next => next.joiner is :addition)
      and rest.any(next => opening_measure(text, next) is not none)

    // As in "with a yield of 9.4 t/ha and a protein of 12.4%, Brio was the highest".
    is_paired =
      starts_list and part.is_fragment() and clauses.joining_words(text, part, rest[0]) is ["and"]
    if is_paired
        or sums_up(text, parts[at])
        or ((starts_list or remarks.is_preamble(part)) and is_left_hanging(text, parts, earlier)) {
      return earlier
    }
  }

  none
}

fn after(focus: Focus, column: Size) -> Size? {
  (text, parts, at) = (focus.text, focus.parts, focus.at)
  var is_past_remark = false
  for later in at + 1..parts.size {
    part = parts[later]
    if part.compares() { break }

    // "But protein suffered" and the end of "but suffered from rust and lodging" add nothing.
    if part.tokens.first_where(token => is_other(token, column)) is some(measure)
        and not (part.has_verb
          and part.joiner is :contrast
          and not has_word(text, part.tokens, "also"))
        and not (is_past_remark and measure.everyday is some(:observation))
        and is_left_hanging(text, parts, later) {
      return later
    }

    is_past_remark = is_past_remark or part.has_verb
  }

  none
}

fn is_other(token: Token, column: Size) -> Bool {
  token.term is :measure(columns) and not columns.has(column)
}

// As in "yielded 9.4 t/ha and had a protein of 12.4%, both higher than Avalon".
fn sums_up(text: Str, clause: Clause) -> Bool {
  lead = clause.tokens[..clause.cue_position()]
  comparison.borrows_measure(clause)
    and (has_word(text, lead, "both")
      or (has_word(text, lead, "which") and has_word(text, lead, "were")))
}

// Returns where the measure is, in a part such as "also in protein" or "with a protein of 11.2%".
fn opening_measure(text: Str, part: Clause) -> Size? {
  at = try part.tokens.find_where(
    token => token.term is not :filler | :preposition | :of | :by | :number | :figure | :noun
  )
  is_measure = part.tokens[at].term is :measure(_) and not clauses.is_verb(text, part.tokens, at)
  if is_measure { at } else { none }
}

// Whether a part opens with a measure, and gives it neither a verb nor a result.
fn is_left_hanging(text: Str, parts: [Clause], at: Size) -> Bool {
  part = parts[at]
  measure_at = opening_measure(text, part) else return false
  if part.has_verb { return not has_main_verb(text, part) }
  if not has_result(text, part.tokens) { return true }

  // The figure of "the highest yield and protein at 11.2%" doesn't take it out of the claim.
  lead = part.tokens[..measure_at]
  is_last_note = at + 1 == parts.size  // as in "; protein 11.2%."
    and measure_at == 0
    and part.tokens[1].term is :number | :figure
  is_introduced = lead.any(token => token.spelling(text) is "with" | "a" | "an")
    or (part.joiner is not :addition
      and (is_last_note
        or has_result(text, lead)
        or part.tokens[0].spelling(text).ends_with("ing")))
    or (at > 0 and lists_results(text, parts[at - 1], part))
  not is_introduced
}

const participles: List<Str> = [
  "recorded", "achieved", "produced", "measured", "obtained", "harvested", "reaching",
]

// The verbs of "protein recorded in 2026", "protein when drilled early" and "protein in plots that
// were wet" only say which protein.
fn has_main_verb(text: Str, part: Clause) -> Bool {
  (subject, predicate) = part.cut_at_verb(text)
  verb = predicate.first() else return false
  previous = subject[subject.size - 1]
  not participles.has(verb.spelling(text))
    and not subject.any(word => word.spelling(text) is "that" | "when")
    and (verb.term is :verb or previous.term is not :preposition | :noun | :unknown)
}

// The number of "in 2026" or "in the 2026 trial" isn't a result.
fn has_result(text: Str, tokens: [Token]) -> Bool {
  var follows_in = false
  for token in tokens {
    if token.term is :number | :figure and not follows_in { return true }
    if token.term is not :filler { follows_in = token.is_word(text, "in") }
  }

  false
}

// As in "with protein at 11.2% and height at 88 cm".
fn lists_results(text: Str, previous: Clause, part: Clause) -> Bool {
  not previous.compares()
    and comparison.named_columns(previous.tokens) is not none
    and has_result(text, previous.tokens)
    and clauses.joining_words(text, previous, part) is ["and" | ","]
}
