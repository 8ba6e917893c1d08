// Which words around a claim are known to leave it alone. There's no end to the ways of extending
// or withdrawing one, so whatever isn't recognized here puts the claim in doubt.
import ./clauses { Clause }
import ./sentences { Token }

fn has_number(tokens: [Token]) -> Bool { tokens.any(token => token.term is :number | :figure) }

// Such as ", at 9.4 t/ha" or ", however".
pub fn is_aside(part: Clause) -> Bool {
  // "By 0.4 and 0.6 t/ha" only adds a number, but "and by 101" may add a rival.
  if part.joiner is :addition and part.tokens[0].term is :by { return false }
  part.tokens.all(token => match token.term {
    :filler | :preposition | :of | :by | :number | :figure => true
    :noun => part.joiner is :comma
    :measure(_) => has_number(part.tokens)
    else => false
  })
}

// Whether a clause says something of its own, as "Dunlin lodged" and "Dunlin gave 8.7 t/ha" do.
// "Dunlin did the same" and "the gap wasn't significant" don't.
pub fn stands_alone(text: Str, clause: Clause) -> Bool {
  predicate = from_verb(text, clause.tokens)
  head = predicate.first_where(token => token.term is not :verb | :filler | :negation | :degree)
    else return false
  if head.everyday is some(:observation) { return true }
  head.term is :measure(_) | :number | :figure
    and has_number(predicate)
    and predicate.all(token => match token.term {
      :verb | :filler | :preposition | :of | :measure(_) | :number | :figure => true
      else => token.everyday is some(:setting)
    })
}

fn from_verb(text: Str, tokens: [Token]) -> [Token] {
  var at: Size = 0
  while at < tokens.size and not clauses.is_verb(text, tokens, at) { at += 1 }
  tokens[at..]
}

// Such as the end of "but suffered from mildew and rust".
pub fn continues_remark(part: Clause) -> Bool {
  part.tokens.all(
    token => token.term is :filler | :preposition | :to
      or token.everyday is some(:observation | :setting)
  )
}
