// Tells a remark on a rival, as in "outyielded Dunlin, an earlier variety than Brio", from more
// about the subject, as in "was taller than Cora, earlier than Brio and later than Dunlin".
import ./clauses { Clause, Focus, groups }
import ./comparison { is_party }
import ./remarks
import ./sentences { has_word }

// Whether a clause with no subject may be about varieties other than `topic`.
pub fn may_be_meant(focus: Focus, topic: [Size]) -> Bool {
  (text, parts, at) = (focus.text, focus.parts, focus.at)
  clause = parts[at]
  last = parts[..at].find_last_where(part => not is_in_passing(part)) else return false
  others = groups(parts[last].tokens).filter(names => names != topic)
  if is_about_both(text, clause) {
    return topic.size != 2 or others.any(names => names.size == 2)
  }

  has_rival =
    not others.is_empty() or remarks.strange_words(text, parts[last]).any(word => word.may_be_name)
  if not has_rival or not clause.compares() { return false }
  if clause.has_verb {
    return not is_joined(text, parts, at)
      and (opens_bracket(text, parts, at) or is_bare_passive(text, clause))
  }

  // It needs the subject's verb, and can't share "outyielded". Only "though shorter" needs none.
  if parts[last].cues().all(((_, cue)) => cue.form is :transitive)
      or opens_bracket(text, parts, last + 1) {
    return describes_variety(text, clause)
      or not (clause.joiner is :contrast and is_joined(text, parts, at))
  }

  not is_joined(text, parts, at)
    and (describes_variety(text, clause) or not is_in_list(text, parts, last, at))
}

// Such as ", at 8.7 t/ha" and ", drilled late".
fn is_in_passing(part: Clause) -> Bool {
  remarks.is_aside(part)
    or (part.joiner is :comma and part.tokens.all(token => token.term is :unknown))
}

fn is_about_both(text: Str, clause: Clause) -> Bool {
  subject = clause.subject(text)
  has_word(text, subject, "both") and (clause.has_verb or subject.size == 1)
}

// Whether a word such as "and" or "though" comes before a part, and not just a mark.
fn is_joined(text: Str, parts: [Clause], at: Size) -> Bool {
  parts[at].joiner is :addition
    or clauses.joining_words(text, parts[at - 1], parts[at]).any(word => word[0].is_letter())
}

fn opens_bracket(text: Str, parts: [Clause], at: Size) -> Bool {
  clauses.joining_words(text, parts[at - 1], parts[at]).any(mark => mark is "(" | "[")
}

// Such as "also outyielded by Brio".
fn is_bare_passive(text: Str, clause: Clause) -> Bool {
  predicate = clause.predicate(text)
  rival_at = predicate.find_where(is_party) else return false
  predicate[0].term is :cue(_) and predicate[..rival_at].any(token => token.term is :by)
}

const describing_words: List<Str> = [
  "variety", "varieties", "cultivar", "entry", "control", "yielder", "both", "with",
]

// "A taller" can only lead to a word such as "variety", unlike "a lower protein".
fn describes_variety(text: Str, clause: Clause) -> Bool {
  end = clause.tokens.find_where(token => token.term is :than | :to) else clause.tokens.size
  lead = clause.tokens[..end]
  lead.any(token => describing_words.has(token.spelling(text)))
    or (lead.any(token => token.spelling(text) is "a" | "an")
      and comparison.named_columns(lead) is none)
}

// Whether the comparisons at `last` and `at` are in a list, which a word such as "and" completes.
fn is_in_list(text: Str, parts: [Clause], last: Size, at: Size) -> Bool {
  if clauses.joining_words(text, parts[at - 1], parts[at]) is not ["," | ";"]
      or not can_share_verb(text, parts[last], parts[at]) {
    return false
  }

  if is_joined(text, parts, last + 1) { return true }  // as in "but, in 2026, shorter"
  for later in at + 1..parts.size {
    if is_joined(text, parts, later) { return not parts[later].tokens[0].is_name() }
  }

  false
}

// "Earlier than Brio" can follow "was taller than Cora", but not "yielded more than Cora".
fn can_share_verb(text: Str, first: Clause, second: Clause) -> Bool {
  quality = second.cue().quality
  not first.has_verb
    or first.tokens.any(token => token.spelling(text) is "was" | "were" | "is" | "are" | "proved")
    or comparison.named_columns(second.tokens) is not none
    or quality is :anything
    or quality == first.cue().quality
}
