// Keeps a "not" from being lost when a comma or a word such as "yet" parts it from its comparison.
import ./clauses { Clause, Focus }
import ./remarks
import ./sentences { Token, has_cue }

// Takes ", however," out of each denial, so that it's read as one clause.
pub fn without_however(text: Str, sentence: [Token]) -> List<Token> {
  claim if has_cue(sentence) { has_cue(result) }

  var kept = List<Token>()
  for at, token in sentence {
    if token.term is :joiner(:comma)
        and kept.last_items(2) is [comma, word]
        and comma.term is :joiner(:comma)
        and word.term is :filler
        and word.is_word(text, "however")
        and are_halves(text, kept[..kept.size - 2], sentence[at + 1..]) {
      kept.truncate(kept.size - 2)
    } else {
      kept.push(token)
    }
  }

  kept
}

// Whether the end of `before` and the start of `ahead` make up one denial.
fn are_halves(text: Str, before: [Token], ahead: [Token]) -> Bool {
  (earlier, later) = (clauses.split(text, before), clauses.split(text, ahead))
  first = earlier.last() else return false
  second = later.first() else return false
  if ahead[0].term is :joiner(_) or has_own_subject(text, second) { return false }
  if ahead[0].term is :negation and before[before.size - 1].term is :joiner(_) { return true }
  if first.compares() {
    return first.is_negated() and second.is_fragment() and not remarks.is_aside(second)
  }

  if denial_in(text, first) is some(denial) {
    is_over = is_complete(text, first, denial) or is_remark_on_subject(text, earlier, denial)
    return not is_over or not (second.has_verb or second.is_fragment())
  }

  // As in "Avalon was, however, not the tallest".
  second.is_negated()
    and ahead[0].term is :verb | :negation
    and first.tokens.all(
      token => token.term is :rows(_) | :measure(_) | :which | :of | :filler | :verb
    )
}

// Returns an earlier part whose denial may be meant for this clause, as in "was not,
// on average, taller" and "has not yet outyielded".
pub fn left_open(focus: Focus) -> Clause? {
  (text, parts) = (focus.text, focus.parts)
  if focus.before().all(part => denial_in(text, part) is none) { return none }
  var is_apart = has_own_subject(text, focus.clause()) or follows_conjunction(text, parts, focus.at)
  var has_verb = false
  for at in reverse 0..focus.at {
    next = parts[at + 1]
    has_verb = has_verb or next.has_verb
    is_apart = (is_apart or next.is_bare_name()) and next.joiner is not :report
    denial = denial_in(text, parts[at]) else continue
    is_echoed = next.has_verb and next.is_fragment()  // as in "did not, but Cora did, outyield"
    is_over = (parts[at].last_token().term is :rows(_) and not denial[0].is_word(text, "neither"))
      or (follows_conjunction(text, parts, at + 1)
        and not says_nothing(text, denial)
        and not is_echoed)
      or (has_verb and is_complete(text, parts[at], denial))
      or (has_verb
        and next.joiner is :comma
        and is_remark_on_subject(text, parts[..at + 1], denial))
    if not is_over and not is_apart { return parts[at] }
  }

  none
}

// These can't be read in a claim, so they mustn't be passed over just before one.
const other_denials: List<Str> = ["never", "cannot", "hardly", "scarcely", "rarely", "seldom"]

// Returns the words from "not" on, in a part that makes no comparison.
fn denial_in(text: Str, part: Clause) -> List<Token>? {
  at = try part.tokens.find_last_where(
    token => token.term is :negation
      or (token.term is :unknown and other_denials.has(token.spelling(text)))
  )
  if not part.compares() { copy part.tokens[at..] } else { none }
}

// Such as "not have" and "not in 2026".
fn says_nothing(text: Str, denial: [Token]) -> Bool {
  denial[1..].all(token => match token.term {
    :verb | :degree | :preposition | :number => true
    :filler => not token.is_word(text, "tested")
    else => token.may_be_name
  })
}

// Such as "did not lodge" and "has no awns", but not "is no longer" or "has by no means".
fn is_complete(text: Str, part: Clause, denial: [Token]) -> Bool {
  head = denial[1..].first_where(token => token.term is not :verb | :filler | :degree | :rows(_))
    else return false
  if head.everyday is some(:observation) { return true }
  part.tokens.get(part.tokens.size - denial.size - 1)?.term is some(:verb)
    and denial[0].is_word(text, "no")
    and head.term is :unknown
    and not head.is_word(text, "longer")
}

// Whether the last part stands between a name and its verb, as in "Avalon, which has no awns,".
fn is_remark_on_subject(text: Str, parts: [Clause], denial: [Token]) -> Bool {
  parts.last_items(2) is [name, remark]
    and name.is_bare_name()
    and remark.tokens[0].spelling(text) is "which" | "with" | "a" | "an" | "the"
    and not says_nothing(text, denial)
}

fn has_own_subject(text: Str, clause: Clause) -> Bool {
  subject = clause.subject(text)
  opening = clause.tokens[0].term
  clause.has_verb and opening is not :alternative and subject.any(token => match token.term {
    :pronoun => true
    :measure(_) | :noun | :cue(_) => opening is not :preposition
    else => token.is_name()
  })
}

// The "yet" of ", yet had" starts something new, but that of "has not yet had" doesn't.
fn follows_conjunction(text: Str, parts: [Clause], at: Size) -> Bool {
  between = clauses.joining_words(text, parts[at - 1], parts[at])
  (between is [",", "yet"] and not remarks.is_aside(parts[at - 1]))
    or between.any(word => word is "and" | "&" | "but" | ";")
}
