// Reads all the comparisons in a sentence. A clause can take its subject and its measure from the
// ones before it, and the words around it can put it in doubt.
import ./clauses { Clause, Focus, groups }
import ./comparison { Comparison, Context, Doubt, is_party, quoted }
import ./denials
import ./echoes
import ./judge { Claim }
import ./margin_phrases
import ./noticing
import ./other_measures
import ./regrouping
import ./remarks { is_aside }
import ./results { Results }
import ./rivals
import ./sentences { Token, has_cue }
import ./variants

pub type Meaning = clear(Comparison) | unclear(Doubt)

// `start` and `end` are the offsets of the word that makes the claim.
pub data Reading { start: Size, end: Size, meaning: Meaning }

// `follows_claim` says whether the sentence before this one made a claim.
pub fn read(
  text: Str,
  sentence: [Token],
  loaded: Results,
  follows_claim: Bool = false,
) -> List<Reading> {
  claim if is_plainly_a_claim(sentence) { result.size > 0 }

  tokens = margin_phrases.marked(text, denials.without_however(text, sentence))
  parts = regrouping.regrouped(clauses.split(text, tokens))
  var readings = List<Reading>()
  if follows_claim and echoes.find(text, parts) is some(part) { readings.push(echo(text, part)) }
  if not noticing.compares_varieties(text, sentence) { return readings }

  var topic: List<Size>? = none, column: Size? = none
  for at, clause in parts {
    invariant readings.size > 0 or every done in 0..at { not has_cue(parts[done].tokens) }

    focus = Focus { text, sentence, parts, at }
    context = Context {
      subjects: implied_subjects(focus, topic),
      column,
      may_hide_measure: clause.compares()
        and lead_up(focus).any(part => remarks.may_name_stage(text, part)),
    }

    topic = next_topic(focus, topic, context.subjects)
    if not clause.compares() {
      column = sole_column(clause)
      continue
    }

    cue = clause.cue_token()
    (found, exceptions) = read_in_place(focus, context, loaded) catch doubt {
      readings.push(Reading { start: cue.start, end: cue.end, meaning: :unclear(doubt) })
      column = none
      continue
    }

    readings.push(Reading { start: cue.start, end: cue.end, meaning: :clear(found) })
    readings.extend(exceptions)
    column = found.column
  }

  if readings.all(reading => reading.meaning is :clear(_)) {
    readings.extend(stray_margins(text, parts))
  }

  readings
}

// A margin that isn't in a claim's own clause would otherwise go unchecked.
fn stray_margins(text: Str, parts: [Clause]) -> List<Reading> {
  parts
    .filter(part => part.has_margin() and not part.compares())
    .flat_map(part => part.tokens.filter(token => token.margin is not none))
    .map(token => {
      reason = "It isn't clear which claim {quoted(text, token.start, token.end)} is the margin of."
      Reading { start: token.start, end: token.end, meaning: :unclear(Doubt { reason }) }
    })
}

// It has a word of comparison, and a variety or what may be the name of one that has gone.
pub spec fn is_plainly_a_claim(sentence: [Token]) -> Bool {
  has_cue(sentence) and any token in sentence { token.term is :rows(_) or token.may_be_name }
}

fn echo(text: Str, part: Clause) -> Reading {
  (start, end) = (part.tokens[0].start, part.last_token().end)
  reason = "{quoted(text, start, end)} may repeat the claim before it, so write it out in full."
  Reading { start, end, meaning: :unclear(Doubt { reason }) }
}

// Returns the clause's comparison, and the exceptions that follow it.
fn read_in_place(focus: Focus, context: Context, loaded: Results) -> (Comparison, List<Reading>) {
  text = focus.text
  variants.check(focus, context, loaded)
  found = comparison.read(text, focus.clause(), context, loaded)
  if context.subjects != found.stated.subjects and stray_lead(focus) is some(lead) {
    fail in_doubt(text, lead)
  }

  if denials.left_open(focus) is some(denial) { fail in_doubt(text, denial) }
  check_lead_up(focus, found.column)
  check_asides(focus, found.column, loaded)
  if other_measures.find(focus, found.column) is some(part) { fail in_doubt(text, part) }

  var exceptions = List<Reading>(), is_past_remark = false
  var previous = focus.clause().last_token()
  for part in sequel(focus) {
    if remarks.may_add_rival(previous, part) { fail in_doubt(text, part) }
    previous = part.last_token()
    if not part.is_fragment() {
      if not remarks.is_plain_remark(text, part) { fail in_doubt(text, part) }
      is_past_remark = true
    } else if not is_past_remark and exception(part, found) is some(denial) {
      exceptions.push(denial)
    } else if not is_aside(part) and not (is_past_remark and remarks.continues_remark(text, part)) {
      fail in_doubt(text, part)
    }
  }

  (found, exceptions)
}

// Returns the parts before a clause, as far back as the last comparison.
fn lead_up(focus: Focus) -> [Clause] {
  start = focus.before().find_last_where(part => part.compares()) else 0
  focus.before()[start..]
}

// Fails if the words before a clause suggest that it's about some other column.
fn check_lead_up(focus: Focus, column: Size) {
  (text, parts, at) = (focus.text, focus.parts, focus.at)
  clause = parts[at]
  is_implied = comparison.named_columns(clause.tokens) is none
  for before in at - lead_up(focus).size..at {
    part = parts[before]
    if (remarks.sets_measure(part) and sole_column(part) != column)
        or (is_implied and remarks.may_be_lost_heading(text, part, parts[before + 1])) {
      fail in_doubt(text, part)
    }
  }
}

// Fails if a clause that names no measure has an aside that does, such as "(protein 11.2%)", and
// the claim could be about that one.
fn check_asides(focus: Focus, column: Size, loaded: Results) {
  (text, sentence, clause) = (focus.text, focus.sentence, focus.clause())
  if comparison.named_columns(clause.tokens) is not none { return }
  cue = clause.cue()
  next = focus.after().first_where(part => part.joiner is not :comma or not part.is_fragment())
  start = sentence.partition_point(earlier => earlier.start < clause.tokens[0].start)
  for token in sentence[start..] {
    if next is some(part) and token.start >= part.tokens[0].start { break }
    :measure(others) = token.term else continue
    if not others.has(column) and others.any(other => cue.quality.suits(loaded.columns[other])) {
      wording = quoted(text, token.start, token.end)
      fail Doubt { reason: "It may be about {wording}, so name the measure in the claim." }
    }
  }
}

fn in_doubt(text: Str, part: Clause) -> Doubt {
  wording = quoted(text, part.tokens[0].start, part.last_token().end)
  Doubt { reason: "{wording} may be part of the claim, and can't be checked." }
}

// Returns the parts between a clause and the next comparison. A variety that's only named there to
// introduce a later clause is left out, as Brio and its title are in "…; Brio, the control,
// lodged".
fn sequel(focus: Focus) -> List<Clause> {
  (text, parts, at) = (focus.text, focus.parts, focus.at)
  var found = List<Clause>(), next = at + 1
  while next < parts.size and not parts[next].compares() {
    part = parts[next]
    if part.joiner is :contrast
        and part.tokens is [only]
        and only.term is :rows(_)
        and parts[next..].find_where(later => not later.is_fragment()) is some(size)
        and parts[next + 1..next + size + 1].all(later => later.joiner is :comma)
        and parts[next + size].tokens[0].term is not :which
        and lacks_subject(text, parts[next + size]) {
      next += size
    } else {
      found.push(part)
      next += 1
    }
  }

  found
}

// Such as "but not Cora".
fn is_exception(part: Clause) -> Bool {
  part.joiner is :contrast
    and part.tokens.filter(token => token.term is not :filler | :than | :to | :by)
      is [denial, names]
    and denial.term is :negation
    and names.term is :rows(_)
}

// An exception denies of other rivals what `found` says of its own, apart from the margin.
fn exception(part: Clause, found: Comparison) -> Reading? {
  if not is_exception(part) or found.stated.is_negated or found.stated.rivals is not :named(_) {
    return none
  }

  stated = Claim { ..found.stated, rivals: :named(groups(part.tokens)[0]), is_negated: true }
  denial = try part.tokens.first_where(token => token.term is :negation)
  meaning = Meaning.clear(Comparison { stated, column: found.column })
  Reading { start: denial.start, end: denial.end, meaning }
}

// Returns words before a clause that may change whom it's about, such as "Apart from Brio," or the
// name of a variety that has left the table.
fn stray_lead(focus: Focus) -> Clause? {
  (text, parts, at) = (focus.text, focus.parts, focus.at)
  clause = parts[at]
  if remarks.disowning_words(focus) is some(part) { return part }
  if subject_left_waiting(parts, at) is some(part) { return part }
  has_list = groups(clause.tokens).first() is some(names) and names.size > 1
  is_ranking = clause.cues().any(((_, cue)) => cue.form is :superlative)
  for before in reverse 0..at {
    part = parts[before]
    joiner = parts[before + 1].joiner
    if not part.is_fragment() or joiner is :contrast | :report { break }
    if before > 0
        and (is_exception(part) or (is_aside(part) and not parts[before - 1].is_fragment())) {
      break
    }

    narrows_field =
      part.tokens[0].term is not :preposition and part.tokens.any(token => token.term is :noun)
    if joiner is :addition
        or part.tokens.any(
          token => is_party(token) or token.term is :negation | :among | :ambiguous
        )
        or not remarks.sets_scene(text, part)
        or (has_list and part.tokens.all(token => token.term is :unknown | :number | :noun))
        or (is_ranking and narrows_field) {
      return part
    }
  }

  none
}

// Returns an earlier name that has had a remark but no verb of its own, as Cora has in "Cora, which
// lodged, and Avalon outyielded Brio".
fn subject_left_waiting(parts: [Clause], at: Size) -> Clause? {
  if parts[at].joiner is :contrast | :report { return none }
  name_at = try parts[..at].find_last_where(part => part.is_bare_name())
  if name_at + 1 == at { return none }
  remark = parts[name_at + 1]
  has_own_verb = parts[name_at + 2..at].any(
    part => part.has_verb and part.joiner == remark.joiner and part.tokens[0].term is not :which
  )
  if has_own_verb or remark.tokens[0].is_name() { none } else { parts[name_at] }
}

// Returns whom a clause is about if it doesn't say. `topic` is whom the sentence was last about.
fn implied_subjects(focus: Focus, topic: List<Size>?) -> List<Size>? {
  (text, parts, at) = (focus.text, focus.parts, focus.at)
  if at == 0 { return none }
  (previous, clause) = (parts[at - 1], parts[at])
  is_contested = topic is some(subjects) and rivals.may_be_meant(focus, subjects)
  kept = if is_contested { none } else { topic }

  // The part whose verb the clause shares, if it has none.
  shared =
    parts[..at].find_last_where(part => part.has_verb and part.tokens[0].term is not :unknown)
  if clause.describes_previous() {
    // In "Brio was, like Cora, not the tallest", that verb is still waiting for it.
    is_awaited = not clause.has_verb
      and shared is some(owner)
      and parts[owner].is_fragment()
      and not parts[owner].last_token().is_name()
    return match previous.last_token().term {
      :rows(_) if is_awaited => none
      :rows(names) if names.size == 1 and clause.tokens[0].term is not :preposition => names
      :rows(_) | :number | :figure | :measure(_)
        if groups(previous.tokens).all(names => names == topic) => kept
      else => none
    }
  }

  // In "was not taller and later than Brio", the denial may cover both.
  is_denied = parts[shared else 0..at].any(part => part.is_negated())
  if is_denied and clause.joiner is :addition and not clause.has_verb { return none }
  if lacks_subject(text, clause) { kept } else { none }
}

// Whether the clause goes straight to its verb or its comparison, as "but was later" does.
fn lacks_subject(text: Str, clause: Clause) -> Bool {
  tokens = clause.tokens
  first = tokens.find_where(
    token => token.term is not :filler | :negation | :degree | :preposition | :among | :number
      | :figure
  ) else return true

  // In "but 10.1 was later", the number may be a variety that has gone.
  if tokens[0].term is :number and clause.has_verb { return false }
  clauses.is_verb(text, tokens, first) or (tokens[first].term is :cue(_) and not clause.has_verb)
}

fn next_topic(focus: Focus, topic: List<Size>?, implied: List<Size>?) -> List<Size>? {
  (text, parts, at) = (focus.text, focus.parts, focus.at)
  clause = parts[at]
  if leading_names(text, clause) is some(names) {
    // In "Avalon did, and Cora did, outyield Brio", both are still waiting for the comparison.
    is_shared = at > 0
      and topic is not none
      and clause.has_verb
      and clause.is_fragment()
      and parts[at - 1].is_fragment()
      and parts[at - 1].tokens[0].is_name()
    return if not is_shared and stray_lead(focus) is none { names } else { none }
  }

  // A remark straight after a name, as in "Avalon, a newcomer, …", doesn't change the subject.
  if at > 0
      and clause.joiner is :comma
      and parts[at - 1].tokens is [name]
      and name.term is :rows(_) {
    is_harmless = clause.compares() or remarks.only_describes(text, name, clause)
    return if is_harmless { topic } else { none }
  }

  if implied == topic { topic } else { none }
}

// Returns the varieties that are the subject of the clause. In "Avalon's parent", none is.
fn leading_names(text: Str, clause: Clause) -> List<Size>? {
  tokens = clause.tokens
  first = try tokens.find_where(
    token => token.term is not :filler | :noun | :preposition | :measure(_) | :of
  )
  :rows(names) = tokens[first].term else return none
  next = first
    + 1
    + (tokens[first + 1..].find_where(token => token.term is not :filler) else return names)
  if tokens[next].term is :measure(_) or clauses.is_verb(text, tokens, next) { names } else { none }
}

fn sole_column(clause: Clause) -> Size? {
  if clause.tokens.any(token => token.term is :unknown) { return none }
  if comparison.named_columns(clause.tokens) is some([column]) { column } else { none }
}
