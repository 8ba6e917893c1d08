// Reads all the comparisons in a sentence. A clause can take its subject and its measure from the
// ones before it, and the words around it can put it in doubt.
import ./clauses { Clause, Focus, groups }
import ./column_doubts
import ./comparison { Comparison, Context, Doubt, quoted }
import ./denials
import ./echoes
import ./judge { Claim }
import ./margin_phrases
import ./margin_reading
import ./noticing
import ./regrouping
import ./results { Results }
import ./sentences { Token, has_cue }
import ./subjects
import ./surroundings

pub type Meaning = clear(Comparison) | unclear(Doubt)

// `start` and `end` are the offsets of the word that makes the claim.
pub data Reading { start: Size, end: Size, meaning: Meaning }

// `follows_claim` says whether the sentence before this one made a claim.
pub fn read(
  text: Str,
  sentence: [Token],
  loaded: Results,
  follows_claim: Bool = false,
) -> List<Reading> {
  claim if is_plainly_a_claim(sentence) { result.size > 0 }

  tokens = margin_phrases.marked(text, denials.without_however(text, sentence))
  parts = regrouping.regrouped(clauses.split(text, tokens))
  var readings = List<Reading>()
  if follows_claim and echoes.find(text, parts) is some(part) { readings.push(echo(text, part)) }
  if not noticing.compares_varieties(text, sentence) { return readings }

  var topic: List<Size>? = none, column: Size? = none
  for at, clause in parts {
    invariant readings.size > 0 or every done in 0..at { not has_cue(parts[done].tokens) }

    focus = Focus { text, sentence, parts, at }
    context = Context { subjects: subjects.inherited(focus, topic), column }
    topic = subjects.next_topic(focus, topic, context.subjects)
    if not clause.compares() {
      column = comparison.sole_column(clause)
      continue
    }

    cue = clause.cue_token()
    (found, exceptions) = read_claim(focus, context, loaded) catch doubt {
      readings.push(Reading { start: cue.start, end: cue.end, meaning: :unclear(doubt) })
      column = none
      continue
    }

    readings.push(Reading { start: cue.start, end: cue.end, meaning: :clear(found) })
    readings.extend(exceptions)
    column = found.column
  }

  if readings.all(reading => reading.meaning is :clear(_)) {
    readings.extend(stray_margins(text, parts))
  }

  readings
}

// It has a word of comparison, and a variety or what may be the name of one that has gone.
pub spec fn is_plainly_a_claim(sentence: [Token]) -> Bool {
  has_cue(sentence) and any token in sentence { token.term is :rows(_) or token.may_be_name }
}

// Returns the clause's comparison, and the exceptions that follow it. Each step can fail with a
// Doubt, and the author only sees the first, so their order matters.
fn read_claim(focus: Focus, context: Context, loaded: Results) -> (Comparison, List<Reading>) {
  // This is first so that the reason names both columns. A word such as "untreated" could otherwise
  // raise a vaguer doubt below, for being unknown.
  column_doubts.check_variants(focus, context, loaded)

  // Then comes the clause itself. Its column has to be settled before a margin is held to its unit.
  var found = comparison.read(focus.text, focus.clause(), context, loaded)
  column_doubts.check_lost_stage(focus, context, found.column, loaded)
  found.margins = margin_reading.read(focus.text, focus.clause(), found, loaded)

  // The words around it are last, since they're judged by what it was read as.
  surroundings.check_before(focus, keeps_subject: context.subjects == found.stated.subjects)
  column_doubts.check_nearby_measures(focus, found.column, loaded)
  exceptions = surroundings.check_after(focus, found.stated).map(part => exception(part, found))
  (found, exceptions)
}

// An exception denies of other rivals what `found` says of its own, apart from the margin.
fn exception(part: Clause, found: Comparison) -> Reading {
  stated = Claim { ..found.stated, rivals: :named(groups(part.tokens)[0]), is_negated: true }
  denial = part.tokens.first_where(token => token.term is :negation)
    else panic("an exception has a denial")
  meaning = Meaning.clear(Comparison { stated, column: found.column })
  Reading { start: denial.start, end: denial.end, meaning }
}

// A margin that isn't in a claim's own clause would otherwise go unchecked.
fn stray_margins(text: Str, parts: [Clause]) -> List<Reading> {
  parts
    .filter(part => part.has_margin() and not part.compares())
    .flat_map(part => part.tokens.filter(token => token.margin is not none))
    .map(token => {
      reason = "It isn't clear which claim {quoted(text, token.start, token.end)} is the margin of."
      Reading { start: token.start, end: token.end, meaning: :unclear(Doubt { reason }) }
    })
}

fn echo(text: Str, part: Clause) -> Reading {
  (start, end) = (part.tokens[0].start, part.last_token().end)
  reason = "{quoted(text, start, end)} may repeat the claim before it, so write it out in full."
  Reading { start, end, meaning: :unclear(Doubt { reason }) }
}
