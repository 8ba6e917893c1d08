// Reads all the comparisons in a sentence. A clause can take its subject and its measure from the
// ones before it, and the words around it can put it in doubt.
import ./clauses { Clause, Focus, groups }
import ./comparison { Comparison, Context, Doubt, in_doubt, quoted }
import ./denials
import ./echoes
import ./judge { Claim }
import ./margin_phrases
import ./noticing
import ./other_measures
import ./regrouping
import ./remarks
import ./results { Results }
import ./sentences { Token, has_cue }
import ./subjects
import ./surroundings
import ./variants

pub type Meaning = clear(Comparison) | unclear(Doubt)

// `start` and `end` are the offsets of the word that makes the claim.
pub data Reading { start: Size, end: Size, meaning: Meaning }

// `follows_claim` says whether the sentence before this one made a claim.
pub fn read(
  text: Str,
  sentence: [Token],
  loaded: Results,
  follows_claim: Bool = false,
) -> List<Reading> {
  claim if is_plainly_a_claim(sentence) { result.size > 0 }

  tokens = margin_phrases.marked(text, denials.without_however(text, sentence))
  parts = regrouping.regrouped(clauses.split(text, tokens))
  var readings = List<Reading>()
  if follows_claim and echoes.find(text, parts) is some(part) { readings.push(echo(text, part)) }
  if not noticing.compares_varieties(text, sentence) { return readings }

  var topic: List<Size>? = none, column: Size? = none
  for at, clause in parts {
    invariant readings.size > 0 or every done in 0..at { not has_cue(parts[done].tokens) }

    focus = Focus { text, sentence, parts, at }
    context = Context {
      subjects: subjects.inherited(focus, topic),
      column,
      may_hide_measure: clause.compares()
        and lead_up(focus).any(part => remarks.may_name_stage(text, part)),
    }

    topic = subjects.next_topic(focus, topic, context.subjects)
    if not clause.compares() {
      column = sole_column(clause)
      continue
    }

    cue = clause.cue_token()
    (found, exceptions) = read_in_place(focus, context, loaded) catch doubt {
      readings.push(Reading { start: cue.start, end: cue.end, meaning: :unclear(doubt) })
      column = none
      continue
    }

    readings.push(Reading { start: cue.start, end: cue.end, meaning: :clear(found) })
    readings.extend(exceptions)
    column = found.column
  }

  if readings.all(reading => reading.meaning is :clear(_)) {
    readings.extend(stray_margins(text, parts))
  }

  readings
}

// A margin that isn't in a claim's own clause would otherwise go unchecked.
fn stray_margins(text: Str, parts: [Clause]) -> List<Reading> {
  parts
    .filter(part => part.has_margin() and not part.compares())
    .flat_map(part => part.tokens.filter(token => token.margin is not none))
    .map(token => {
      reason = "It isn't clear which claim {quoted(text, token.start, token.end)} is the margin of."
      Reading { start: token.start, end: token.end, meaning: :unclear(Doubt { reason }) }
    })
}

// It has a word of comparison, and a variety or what may be the name of one that has gone.
pub spec fn is_plainly_a_claim(sentence: [Token]) -> Bool {
  has_cue(sentence) and any token in sentence { token.term is :rows(_) or token.may_be_name }
}

fn echo(text: Str, part: Clause) -> Reading {
  (start, end) = (part.tokens[0].start, part.last_token().end)
  reason = "{quoted(text, start, end)} may repeat the claim before it, so write it out in full."
  Reading { start, end, meaning: :unclear(Doubt { reason }) }
}

// Returns the clause's comparison, and the exceptions that follow it.
fn read_in_place(focus: Focus, context: Context, loaded: Results) -> (Comparison, List<Reading>) {
  text = focus.text
  variants.check(focus, context, loaded)
  found = comparison.read(text, focus.clause(), context, loaded)
  surroundings.check_before(focus, keeps_subject: context.subjects == found.stated.subjects)
  check_lead_up(focus, found.column)
  check_asides(focus, found.column, loaded)
  if other_measures.find(focus, found.column) is some(part) { fail in_doubt(text, part) }
  exceptions = surroundings.check_after(focus, found.stated)
  (found, exceptions.map(part => exception(part, found)))
}

// Returns the parts before a clause, as far back as the last comparison.
fn lead_up(focus: Focus) -> [Clause] {
  start = focus.before().find_last_where(part => part.compares()) else 0
  focus.before()[start..]
}

// Fails if the words before a clause suggest that it's about some other column.
fn check_lead_up(focus: Focus, column: Size) {
  (text, parts, at) = (focus.text, focus.parts, focus.at)
  clause = parts[at]
  is_implied = comparison.named_columns(clause.tokens) is none
  for before in at - lead_up(focus).size..at {
    part = parts[before]
    if (remarks.sets_measure(part) and sole_column(part) != column)
        or (is_implied and remarks.may_be_lost_heading(text, part, parts[before + 1])) {
      fail in_doubt(text, part)
    }
  }
}

// Fails if a clause that names no measure has an aside that does, such as "(protein 11.2%)", and
// the claim could be about that one.
fn check_asides(focus: Focus, column: Size, loaded: Results) {
  (text, sentence, clause) = (focus.text, focus.sentence, focus.clause())
  if comparison.named_columns(clause.tokens) is not none { return }
  cue = clause.cue()
  next: read Clause? =
    focus.after().first_where(part => part.joiner is not :comma or not part.is_fragment())
  start = sentence.partition_point(earlier => earlier.start < clause.tokens[0].start)
  for token in sentence[start..] {
    if next is some(part) and token.start >= part.tokens[0].start { break }
    :measure(others) = token.term else continue
    if not others.has(column) and others.any(other => cue.quality.suits(loaded.columns[other])) {
      wording = quoted(text, token.start, token.end)
      fail Doubt { reason: "It may be about {wording}, so name the measure in the claim." }
    }
  }
}

// An exception denies of other rivals what `found` says of its own, apart from the margin.
fn exception(part: Clause, found: Comparison) -> Reading {
  stated = Claim { ..found.stated, rivals: :named(groups(part.tokens)[0]), is_negated: true }
  denial = part.tokens.first_where(token => token.term is :negation)
    else panic("an exception has a denial")
  meaning = Meaning.clear(Comparison { stated, column: found.column })
  Reading { start: denial.start, end: denial.end, meaning }
}

fn sole_column(clause: Clause) -> Size? {
  if clause.tokens.any(token => token.term is :unknown) { return none }
  if comparison.named_columns(clause.tokens) is some([column]) { column } else { none }
}
