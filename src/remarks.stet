// Which words around a claim are known to leave it alone. There's no end to the ways of extending
// or withdrawing one, so whatever isn't recognized here puts the claim in doubt.
import ./clauses { Clause, Focus }
import ./comparison { is_party }
import ./echoes
import ./everyday
import ./sentences { Token }

fn has_number(tokens: [Token]) -> Bool { tokens.any(token => token.term is :number | :figure) }

// Whether a part adds nothing but a number or a filler, as ", at 9.4 t/ha" and ", however" do.
pub fn is_aside(part: Clause) -> Bool {
  // "By 0.4 and 0.6 t/ha" only adds a number, but "and by 101" may add a rival.
  if part.joiner is :addition and part.tokens[0].term is :by { return false }
  part.tokens.all(token => match token.term {
    :filler | :preposition | :of | :by | :number | :figure => true
    :noun => part.joiner is :comma
    :measure(_) => has_number(part.tokens)
    else => false
  })
}

// Whether a clause says something of its own, as "Dunlin lodged" and "Dunlin gave 8.7 t/ha" do.
// "Dunlin did the same" and "the gap wasn't significant" don't.
pub fn stands_alone(text: Str, clause: Clause) -> Bool {
  predicate = clause.predicate(text)
  head = predicate.first_where(token => token.term is not :verb | :filler | :negation | :degree)
    else return false
  if head.everyday is some(:observation) { return true }
  head.term is :measure(_) | :number | :figure
    and has_number(predicate)
    and predicate.all(token => match token.term {
      :verb | :filler | :preposition | :of | :measure(_) | :number | :figure => true
      else => token.everyday is some(:setting)
    })
}

// Whether a clause after a claim can be passed over. "Was well ahead of Cora" starts like an
// observation, and the "(late drilled)" of "Cora (late drilled)" may be from a row that has gone.
pub fn is_plain_remark(text: Str, clause: Clause) -> Bool {
  (subject, predicate) = clause.cut_at_verb(text)
  first = clause.tokens[0]
  stands_alone(text, clause)
    and strange_words(text, clause).all(word => word.may_be_name and subject.has(word))
    and not subject.any(word => word.is_word(text, "not") or echoes.is_echo_word(text, word))
    and not predicate.any(
      word => is_party(word) or word.term is :than or is_everyday_name(text, word)
    )
    and not (first.term is :unknown and text[..first.start].trim_end().ends_with("("))
}

// Such as Harvest, in the middle of a sentence.
fn is_everyday_name(text: Str, token: Token) -> Bool {
  token.is_capitalized
    and token.everyday is not none
    and not everyday.takes_capital(token.spelling(text))
}

// The last number of "by 0.4 and 0.6" is a quantity, but that of "Brio and 10.1" may be a variety.
pub fn may_add_rival(previous: Token, part: Clause) -> Bool {
  part.joiner is :addition
    and part.tokens[0].term is :number
    and previous.term is not :number | :figure
}

// Such as the end of "but suffered from mildew and rust".
pub fn continues_remark(text: Str, part: Clause) -> Bool {
  part.tokens.all(
    token => token.term is :filler | :preposition | :to
      or (token.everyday is some(:observation | :setting) and not is_everyday_name(text, token))
  )
}

// Returns the words that the editor knows nothing about. The name of a place, as in "in East
// Anglia", isn't one of them.
pub fn strange_words(text: Str, part: Clause) -> List<Token> {
  var found = List<Token>(), is_place = false
  for token in part.tokens {
    if is_place and token.term is :unknown and (token.is_capitalized or token.may_be_name) {
      continue
    }

    is_place = token.term is :preposition and token.spelling(text) is "in" | "at" | "on"
    if token.term is :unknown and token.everyday is none { found.push(token) }
  }

  found
}

// Whether the words before a claim only say where or when, as "In Norfolk" and "Despite the cold
// start" do. "Like Elan" and "For maturity" may name a variety or a measure that has left the
// table.
pub fn sets_scene(text: Str, part: Clause) -> Bool {
  strange = strange_words(text, part)
  if strange.is_empty() { return true }
  if strange.any(token => token.may_be_name) { return false }
  first = part.tokens[0]
  match first.spelling(text) {
    "at" | "on" => true
    "in" | "for" => part.tokens[1] != strange[0]
    "as" => false
    else => first.everyday is some(:opener)
  }
}

// Returns words that may disown a clause, as in "We failed to show that …" and
// "It's doubtful, however, that …". They reach as far as the next "but".
pub fn disowning_words(focus: Focus) -> Clause? {
  (text, parts) = (focus.text, focus.parts)
  for at in reverse 1..=focus.at {
    (previous, part) = (parts[at - 1], parts[at])
    if opens_report(text, part.tokens) or opens_report(text, previous.tokens.last_items(1)) {
      return previous
    }

    if part.joiner is :contrast { break }
    if any word in 0..previous.tokens.size { opens_report(text, previous.tokens[word..]) } {
      return previous
    }

    if part.joiner is not :report { continue }
    start = parts[..at].find_last_where(earlier => earlier.joiner is not :comma) else 0
    for source in parts[start..at] {
      is_scene = source != previous and source.is_fragment() and sets_scene(text, source)
      if source.is_negated() or not (is_scene or strange_words(text, source).is_empty()) {
        return source
      }
    }
  }

  none
}

// Whether these words start with "whether" or "that", but not "that of", "that year" or "that
// lodged".
fn opens_report(text: Str, ahead: [Token]) -> Bool {
  ahead[0].term is :noun | :unknown
    and ahead[0].spelling(text) is "that" | "whether"
    and not (ahead.get(1) is some(next)
      and (next.term is :of or next.everyday is some(:setting) or clauses.is_verb(text, ahead, 1)))
}

// Whether a part starts as one does that says what the next claim is about.
pub fn is_preamble(part: Clause) -> Bool {
  part.tokens[0].term is :preposition
    or (part.is_fragment()
      and part.joiner is :contrast
      and part.tokens[0].everyday is not some(:opener))
}

// Such as "For protein," and "Straw yield:".
pub fn sets_measure(part: Clause) -> Bool {
  part.is_fragment()
    and is_preamble(part)
    and part.tokens.any(token => token.term is :measure(_))
    and not has_number(part.tokens)
}

// Whether it has a word that may be the heading of a column of dates that has gone.
pub fn may_name_stage(text: Str, part: Clause) -> Bool {
  not strange_words(text, part).is_empty()
    or part.tokens.any(
      token => token.term is :unknown
        and token.spelling(text) is "harvest" | "harvested" | "establishment"
    )
}

// Such as "Ear length:", if that column has gone.
pub fn may_be_lost_heading(text: Str, part: Clause, next: Clause) -> Bool {
  part.is_fragment() and next.joiner is :contrast and not strange_words(text, part).is_empty()
}

// Whether the words between a name and its verb only describe it, as "a newcomer" does. "Like
// Dunlin" adds a variety, and the "(late)" of "Cora (late)" may be from a row that has gone.
pub fn only_describes(text: Str, name: Token, part: Clause) -> Bool {
  first = part.tokens[0]
  is_bracketed = text[name.end..first.start].trim() is "(" | "["
  not part.tokens.any(is_party)
    and not strange_words(text, part).any(token => token.may_be_name)
    and (first.term is :filler | :which | :preposition | :number | :figure | :noun
      or (not is_bracketed and (part.has_verb or first.everyday is some(:observation))))
}
