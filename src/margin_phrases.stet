// Finds a sentence's margins: the numbers after a claim's "by", and those before its comparing
// word. Each becomes one token, which is a number like any other until its claim has been read.
import ./clauses { Clause }
import ./everyday
import ./quantities { Item, Quantity, is_plain_word }
import ./sentences { Token, has_cue }
import ./vocabulary { Cue, Term }

// A list has an entry for each rival, which holds a margin and any second one in brackets.
pub type Phrase = listed(List<List<Quantity>>) | unclear

// The tokens between two positions are a margin.
data Span { from: Size, to: Size, phrase: Phrase }

pub fn marked(text: Str, sentence: [Token]) -> List<Token> {
  claim if has_cue(sentence) { has_cue(result) }

  found = spans(text, sentence)
  has_list = found.any(span => span.phrase is :listed([_, _, ..]))
  var tokens = List<Token>()
  for at, token in sentence {
    if token.term is :cue(_) {
      tokens.push(token)
    } else if found.get(found.partition_point(each => each.to <= at)) is some(span)
        and span.from <= at {
      if at > span.from { continue }
      end = sentence[span.to - 1].end
      tokens.push(Token { start: token.start, end, term: :number, margin: span.phrase })
    } else if has_list and is_plain_word(text, sentence, at, "respectively") {
      tokens.push(Token { ..token, term: :filler })
    } else {
      tokens.push(token)
    }
  }

  tokens
}

fn spans(text: Str, tokens: [Token]) -> List<Span> {
  var found = List<Span>(), at: Size = 0
  first_cue = tokens.find_where(token => token.term is :cue(_)) else return found
  parts: List<Clause> = if tokens.any(token => token.term is :by) {
    clauses.split(text, tokens)
  } else {
    []
  }

  while at < tokens.size {
    if tokens[at].term is :by
        and not is_in_remark(text, tokens[at], parts)
        and after_by(text, tokens, at + 1, may_set_scene: at < first_cue) is some(span) {
      at = span.to
      found.push(span)
      continue
    }

    items = quantities.list_at(text, tokens, at)
    if before_cue(text, tokens, items) is some(span) { found.push(span) }
    at = items.last()?.to else (at + 1)
  }

  found
}

// The "by" of "but Cora lodged by 30%" isn't a claim's.
fn is_in_remark(text: Str, token: Token, parts: [Clause]) -> Bool {
  parts.get(parts.partition_point(part => part.tokens[0].start <= token.start) - 1) is some(owner)
    and not owner.compares()
    and owner.predicate(text).first() is some(verb)
    and verb.start < token.start
}

fn span_of(items: [Item]) -> Span {
  Span {
    from: items[0].from,
    to: items[items.size - 1].to,
    phrase: if items.all(item => item.is_clear) {
      :listed(quantities.spelled_out(items))
    } else {
      :unclear
    },
  }
}

// `start` is the position after "by".
fn after_by(text: Str, tokens: [Token], start: Size, may_set_scene: Bool) -> Span? {
  var from = start, items = quantities.list_at(text, tokens, start)
  while items.is_empty() {
    token = tokens.get(from) else return cut_off(text, tokens, start - 1)
    leads_on = match token.term {
      :filler | :joiner(_) | :open | :preposition | :of | :to => true
      :unknown if token.spelling(text) is "<" | "±" | "=" => true

      // As in "by a margin of 3 t/ha".
      :measure(_) | :noun | :unknown => tokens.get(from + 1)?.term is some(:of | :number | :figure)
        and (token.term is not :unknown or token.spelling(text) is "margin" | "gap" | "difference")
      else => false
    }

    if not leads_on { return none }
    from += 1
    items = quantities.list_at(text, tokens, from)
  }

  // In "by 7 cm and 4 days earlier", the days belong to the next claim.
  if cue_after(text, tokens, items[items.size - 1].to) is some((cue, _))
      and cue.form is :comparative {
    items.truncate(1)
  }

  span = span_of(items)
  next = tokens.get(span.to)
  is_date = next is some(word) and everyday.takes_capital(word.spelling(text))
  if is_date or (may_set_scene and opens_with_year(text, tokens, start, span)) { return none }

  // An unknown word may be a unit, as in "(by 3 weeks)".
  if tokens[start..from].any(token => token.term is not :filler)
      or (next?.term is some(:unknown)
        and not is_plain_word(text, tokens, span.to, "respectively")) {
    return Span { from: start, to: span.to, phrase: :unclear }
  }

  span
}

const bullets = ascii_set(" \t\r\n-*>")

// A blank line or a bullet ends a sentence, even between its "by" and the margin.
fn cut_off(text: Str, tokens: [Token], by_at: Size) -> Span? {
  next = try text.get(text.bytes.skip(tokens[tokens.size - 1].end, bullets))
  if next.is_digit() or next == '{' {
    Span { from: by_at, to: tokens.size, phrase: :unclear }
  } else {
    none
  }
}

// As in "By 2026,".
fn opens_with_year(text: Str, tokens: [Token], start: Size, span: Span) -> Bool {
  written = text[tokens[span.from].start..tokens[span.to - 1].end]
  tokens.get(start - 2)?.term is none | some(:joiner(_))
    and written.size == 4
    and written.bytes.all(byte => byte.is_digit())
}

// Returns the items that are a margin of the comparison after them.
fn before_cue(text: Str, tokens: [Token], items: [Item]) -> Span? {
  (cue, is_adjacent) = try cue_after(text, tokens, (try items.last()).to)

  // The first number of "9.9 t/ha, 0.4 t/ha more" and "at 95 cm and 4 days later" is a result.
  first = if not items.any(item => item.follows_and) {
    items.size - 1
  } else {
    Int(lead_of(text, tokens, items[0]) is :preposition | :possible_name)
  }

  is_margin = match (cue.form, lead_of(text, tokens, items[first])) {
    (:transitive, _) | (_, :date | :possible_name) => false
    (:comparative, :preposition) => is_adjacent
    (:comparative, _) => true
    _ if tokens[items[first].from].term is :unknown => false  // as in "the 2 highest"
    (_, :verb) => true
    (_, :preposition) => false
    (_, :other) => is_adjacent
  }

  if is_margin { span_of(items[first..]) } else { none }
}

// What the word before a number suggests that it is.
type Lead = verb | preposition | date | possible_name | other

fn lead_of(text: Str, tokens: [Token], item: Item) -> Lead {
  number = item.quantities[0]
  is_bare = number.hedge is none and number.unit.is_empty()
  word = tokens[..item.from].last_where(token => token.term is not :filler)
  match word?.term {
    some(:verb) => :verb
    some(:measure(_)) => :other
    _ if tokens[item.from].term is :unknown and number.hedge is none => :possible_name
    some(:preposition) if is_bare and word?.spelling(text) is some("in" | "on") => :date
    some(:preposition | :of) => :preposition
    else => :other
  }
}

// Returns the comparing word that a number leads on to, and whether it comes straight after. It may
// not, as in "7 cm in height taller", "7 cm (Table 2) taller" and "7 cm, on average, taller".
fn cue_after(text: Str, tokens: [Token], from: Size) -> (Cue, Bool)? {
  var at = from
  loop {
    ahead = tokens[at..]
    at += match (try ahead.first()).term {
      :cue(cue) => return (cue, at == from)
      :filler | :degree | :among | :of => 1
      :measure(_) if not clauses.is_verb(text, tokens, at) => 1
      :open => try enclosed_size(ahead, token => token.term is not :open | :cue(_))
      :joiner(:comma) => try enclosed_size(ahead, token => token.term is :filler)
      _ if is_plain_word(text, ahead, 0, "in") and ahead.get(1)?.term is some(:measure(_)) => 1
      else => return none
    }
  }
}

// Returns the size of a pair of brackets or commas with what's between them, if that's all allowed.
fn enclosed_size(ahead: [Token], is_allowed: fn(Token) -> Bool) -> Size? {
  closer: Term = if ahead[0].term is :open { :close } else { ahead[0].term }
  end = 1 + try ahead[1..].find_where(token => token.term == closer or not is_allowed(token))
  if ahead[end].term == closer { end + 1 } else { none }
}
