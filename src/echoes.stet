// Finds a sentence that echoes the claim before it, and so makes one with no comparing word.
import ./clauses { Clause }
import ./comparison { is_party }
import ./remarks
import ./sentences { Token }

const echo_words: List<Str> = [
  "same", "likewise", "suit", "reverse", "opposite", "so did", "so was", "so were", "as did",
  "as was", "as were", "did too",
]

pub fn is_echo_word(text: Str, token: Token) -> Bool { echo_words.has(token.spelling(text)) }

// With nothing else but a name, as in "This was true of Cora", these only point back.
const pointing_words: List<Str> = [
  "as well", "too", "true", "case", "applied", "applies", "held", "holds",
]

// Returns the start of a sentence if it repeats or denies the last one for another variety, as "So
// did Dunlin" and "Cora, however, did not" do.
pub fn find(text: Str, parts: [Clause]) -> Clause? {
  if parts is [only] and only.joiner is :addition and only.tokens.all(token => token.is_name()) {
    return only  // as in "And Cora."
  }

  var names = List<Token>()
  for part in parts {
    with_subject = Clause { ..part, tokens: names + part.tokens }
    if is_echo(text, with_subject) { return with_subject }
    if part.has_verb or part.compares() { break }
    names.extend(part.tokens.filter(token => token.is_name()))
  }

  none
}

fn is_echo(text: Str, clause: Clause) -> Bool {
  tokens = clause.tokens
  rest = tokens.filter(token => not is_party(token) and not token.may_be_name)
  if clause.compares() { return false }
  if rest.size == tokens.size {
    return clause.is_negated()
      and not clause.has_verb
      and clause.last_token().is_word(text, "significantly")
  }

  if tokens.any(token => is_echo_word(text, token)) or clause.last_token().is_word(text, "too") {
    return not remarks.stands_alone(text, clause)
  }

  points_back = rest.any(token => pointing_words.has(token.spelling(text)))
  (clause.has_verb or clause.is_negated()) and rest.all(token => match token.term {
    :verb | :negation | :alternative | :filler => true
    :noun | :preposition | :of | :to => points_back
    else => pointing_words.has(token.spelling(text))
  })
}
