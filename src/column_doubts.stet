// Might a claim be about another column than the one that its clause gives? Each check here looks
// for one sign of that, and fails with a Doubt if it's there. They're in the order in which
// `reading.read_claim` makes them, and it says why.
import ./clauses { Clause, Focus }
import ./comparison { Context, Doubt, in_doubt, quoted }
import ./other_measures
import ./remarks
import ./results { Results }
import ./variants

// As in "In the untreated plots, Avalon outyielded Brio", beside a column for Untreated yield. The
// claim hasn't been read yet, so this finds its column, but only if there's a word to suspect.
pub fn check_variants(focus: Focus, context: Context, loaded: Results) {
  hints = variants.hints_before(focus, loaded) else return

  // If the claim has no sure column, a later step will say why.
  clause = focus.clause()
  column = comparison.choose_column(clause.tokens, clause.cue().quality, context, loaded) catch _ {
    return
  }

  if may_mean_lost_stage(focus, context, column) { return }

  (added, variant) = hints.variant_of(column, loaded) else return
  (own, other) = (loaded.columns[column].name, loaded.columns[variant].name)
  fail Doubt { reason: "After “{added}”, it could be about {own} or {other}." }
}

// After "matured in 280 days", "earlier" mustn't fall to Heading because Maturity has gone.
pub fn check_lost_stage(focus: Focus, context: Context, column: Size, loaded: Results) {
  if may_mean_lost_stage(focus, context, column) { fail comparison.say_which([column], loaded) }
}

// There's no doubt if the column is named by the claim, or taken from the clause before it.
fn may_mean_lost_stage(focus: Focus, context: Context, column: Size) -> Bool {
  focus.clause().cue().quality is :timing
    and not names_measure(focus.clause())
    and context.column != column
    and lead_up(focus).any(part => remarks.may_name_stage(focus.text, part))
}

// The other three signs are measures, or what may be one, elsewhere in the sentence.
pub fn check_nearby_measures(focus: Focus, column: Size, loaded: Results) {
  check_labels(focus, column)
  check_passing_mentions(focus, column, loaded)
  check_second_measure(focus, column)
}

// As in "For protein, Avalon outyielded Brio" and "Ear length: Avalon was taller than Brio".
fn check_labels(focus: Focus, column: Size) {
  (text, parts) = (focus.text, focus.parts)
  is_implied = not names_measure(focus.clause())
  for at in focus.at - lead_up(focus).size..focus.at {
    part = parts[at]
    if (remarks.sets_measure(part) and comparison.sole_column(part) != column)
        or (is_implied and remarks.may_be_lost_heading(text, part, parts[at + 1])) {
      fail in_doubt(text, part)
    }
  }
}

// As in "Avalon outyielded Brio (straw yield 5.1)", where the claim names no measure itself.
fn check_passing_mentions(focus: Focus, column: Size, loaded: Results) {
  clause = focus.clause()
  if names_measure(clause) { return }
  quality = clause.cue().quality
  next: read Clause? =
    focus.after().first_where(part => part.joiner is not :comma or not part.is_fragment())
  start = focus.sentence.partition_point(earlier => earlier.start < clause.tokens[0].start)
  for token in focus.sentence[start..] {
    if next is some(part) and token.start >= part.tokens[0].start { break }
    :measure(others) = token.term else continue
    if not others.has(column) and others.any(other => quality.suits(loaded.columns[other])) {
      wording = quoted(focus.text, token.start, token.end)
      fail Doubt { reason: "It may be about {wording}, so name the measure in the claim." }
    }
  }
}

// As in "Avalon had the highest yield and protein in 2026".
fn check_second_measure(focus: Focus, column: Size) {
  if other_measures.find(focus, column) is some(part) { fail in_doubt(focus.text, part) }
}

fn names_measure(clause: Clause) -> Bool { comparison.named_columns(clause.tokens) is not none }

// Returns the parts before a clause, as far back as the last comparison.
fn lead_up(focus: Focus) -> [Clause] {
  start = focus.before().find_last_where(part => part.compares()) else 0
  focus.before()[start..]
}
