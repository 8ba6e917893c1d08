// Puts a claim in doubt if the parts before or after it may extend, deny or disown it. This goes
// through the sentence, and remarks.stet says which parts are harmless.
import ./clauses { Clause, Focus, groups }
import ./comparison { in_doubt, is_party }
import ./denials
import ./judge { Claim }
import ./remarks { is_aside }

// A subject that's kept from an earlier clause had the words before it checked there.
pub fn check_before(focus: Focus, keeps_subject: Bool) {
  if not keeps_subject and stray_lead(focus) is some(lead) { fail in_doubt(focus.text, lead) }
  if denials.left_open(focus) is some(denial) { fail in_doubt(focus.text, denial) }
}

// Returns words before a clause that may change whom it's about, such as "Apart from Brio," or the
// name of a variety that has left the table.
pub fn stray_lead(focus: Focus) -> Clause? {
  (text, parts, at) = (focus.text, focus.parts, focus.at)
  clause = parts[at]
  if remarks.disowning_words(focus) is some(part) { return part }
  if subject_left_waiting(parts, at) is some(part) { return part }
  has_list = groups(clause.tokens).first() is some(names) and names.size > 1
  is_ranking = clause.cues().any(((_, cue)) => cue.form is :superlative)
  for before in reverse 0..at {
    part = parts[before]
    joiner = parts[before + 1].joiner
    if not part.is_fragment() or joiner is :contrast | :report { break }
    if before > 0
        and (is_exception(part) or (is_aside(part) and not parts[before - 1].is_fragment())) {
      break
    }

    narrows_field =
      part.tokens[0].term is not :preposition and part.tokens.any(token => token.term is :noun)
    if joiner is :addition
        or part.tokens.any(
          token => is_party(token) or token.term is :negation | :among | :ambiguous
        )
        or not remarks.sets_scene(text, part)
        or (has_list and part.tokens.all(token => token.term is :unknown | :number | :noun))
        or (is_ranking and narrows_field) {
      return part
    }
  }

  none
}

// Returns an earlier name that has had a remark but no verb of its own, as Cora has in "Cora, which
// lodged, and Avalon outyielded Brio".
fn subject_left_waiting(parts: [Clause], at: Size) -> Clause? {
  if parts[at].joiner is :contrast | :report { return none }
  name_at = try parts[..at].find_last_where(part => part.is_bare_name())
  if name_at + 1 == at { return none }
  remark = parts[name_at + 1]
  has_own_verb = parts[name_at + 2..at].any(
    part => part.has_verb and part.joiner == remark.joiner and part.tokens[0].term is not :which
  )
  if has_own_verb or remark.tokens[0].is_name() { none } else { parts[name_at] }
}

// Returns the exceptions that follow a claim, and fails at any other part that isn't harmless.
pub fn check_after(focus: Focus, stated: Claim) -> List<Clause> {
  text = focus.text
  takes_exceptions = not stated.is_negated and stated.rivals is :named(_)
  var exceptions = List<Clause>(), is_past_remark = false
  var previous = focus.clause().last_token()
  for part in sequel(focus) {
    if remarks.may_add_rival(previous, part) { fail in_doubt(text, part) }
    previous = part.last_token()
    if not part.is_fragment() {
      if not remarks.is_plain_remark(text, part) { fail in_doubt(text, part) }
      is_past_remark = true
    } else if takes_exceptions and not is_past_remark and is_exception(part) {
      exceptions.push(part)
    } else if not is_aside(part) and not (is_past_remark and remarks.continues_remark(text, part)) {
      fail in_doubt(text, part)
    }
  }

  exceptions
}

// Returns the parts between a clause and the next comparison. A variety that's only named there to
// introduce a later clause is left out, as Brio and its title are in "…; Brio, the control,
// lodged".
fn sequel(focus: Focus) -> List<Clause> {
  (text, parts, at) = (focus.text, focus.parts, focus.at)
  var found = List<Clause>(), next = at + 1
  while next < parts.size and not parts[next].compares() {
    part = parts[next]
    if part.joiner is :contrast
        and part.tokens is [only]
        and only.term is :rows(_)
        and parts[next..].find_where(later => not later.is_fragment()) is some(size)
        and parts[next + 1..next + size + 1].all(later => later.joiner is :comma)
        and parts[next + size].tokens[0].term is not :which
        and parts[next + size].lacks_subject(text) {
      next += size
    } else {
      found.push(part)
      next += 1
    }
  }

  found
}

// Such as "but not Cora".
fn is_exception(part: Clause) -> Bool {
  part.joiner is :contrast
    and part.tokens.filter(token => token.term is not :filler | :than | :to | :by)
      is [denial, names]
    and denial.term is :negation
    and names.term is :rows(_)
}
