// Splits a sentence into clauses, in which a list of varieties is one token.
import ./sentences { Token, has_cue, has_word }
import ./vocabulary { Cue, Joiner }
import ./words

// `joiner` is what comes between this clause and the one before it.
pub data Clause { joiner: Joiner, tokens: List<Token>, has_verb: Bool }

// Returns each comparing word, with its position.
pub fn Clause.cues(self) -> List<(Size, Cue)> {
  claim result.size == @tokens.count(token => token.term is :cue(_))

  var found = List<(Size, Cue)>()
  for at, token in @tokens {
    if token.term is :cue(cue) { found.push((at, cue)) }
  }

  found
}

pub fn Clause.compares(self) -> Bool { @tokens.any(token => token.term is :cue(_)) }

// Returns the first comparing word of a clause that has one.
pub fn Clause.cue(self) -> Cue {
  :cue(cue) = @cue_token().term else panic("that token is a cue")
  cue
}

pub fn Clause.cue_token(self) -> read Token { @tokens[@cue_position()] }

pub fn Clause.cue_position(self) -> Size {
  @tokens.find_where(token => token.term is :cue(_)) else panic("the clause makes a comparison")
}

// Returns the words before the first verb, and the rest. With no verb, the rest is empty.
pub fn Clause.cut_at_verb(self, text: Str) -> ([Token], [Token]) {
  var at: Size = 0
  while at < @tokens.size and not is_verb(text, @tokens, at) { at += 1 }
  (@tokens[..at], @tokens[at..])
}

pub fn Clause.subject(self, text: Str) -> [Token] { @cut_at_verb(text).0 }

pub fn Clause.predicate(self, text: Str) -> [Token] { @cut_at_verb(text).1 }

pub fn Clause.last_token(self) -> Token { @tokens[@tokens.size - 1] }

pub fn Clause.is_negated(self) -> Bool { @tokens.any(token => token.term is :negation) }

pub fn Clause.has_margin(self) -> Bool { @tokens.any(token => token.margin is not none) }

// A fragment says nothing by itself, so it's part of what a clause beside it says.
// "But Cora did not" is one, though it has a verb.
pub fn Clause.is_fragment(self) -> Bool {
  is_echo = @tokens.all(token => token.is_name() or token.term is :verb | :negation | :filler)
  not @compares() and (is_echo or not @has_verb)
}

pub fn Clause.is_bare_name(self) -> Bool {
  @tokens.any(token => token.is_name())
    and @tokens.all(token => token.is_name() or token.term is :filler | :noun)
}

// Whether the clause goes straight to its verb or its comparison, as "but was later" does.
pub fn Clause.lacks_subject(self, text: Str) -> Bool {
  first = @tokens.find_where(
    token => token.term is not :filler | :negation | :degree | :preposition | :among | :number
      | :figure
  ) else return true

  // In "but 10.1 was later", the number may be a variety that has gone.
  if @tokens[0].term is :number and @has_verb { return false }
  is_verb(text, @tokens, first) or (@tokens[first].term is :cue(_) and not @has_verb)
}

// Such as ", which was taller" or ", the tallest variety".
pub fn Clause.describes_previous(self) -> Bool {
  @tokens[0].term is :which
    or (@joiner is :comma and not @has_verb and @cues() is [(_, cue)] and cue.form is :superlative)
}

// One clause with all that's around it, which is how the reader passes a claim. The clause is
// `parts[at]`. Only `sentence` has the brackets that were dropped from the parts.
pub data Focus { text: Str, sentence: [Token], parts: [Clause], at: Size }

pub fn Focus.clause(self) -> read Clause { @parts[@at] }

pub fn Focus.before(self) -> [Clause] { @parts[..@at] }

pub fn Focus.after(self) -> [Clause] { @parts[@at + 1..] }

// Returns the words and marks that join two clauses, after any bracket that closes between them.
pub fn joining_words(text: Str, first: Clause, second: Clause) -> List<Text> {
  start = second.tokens[0].start
  between = words.of(text[min(first.last_token().end, start)..start])
  copy between[1 + (between.find_last_where(word => word is ")" | "]") else -1)..]
}

// Returns each name, or list of names, among the tokens.
pub fn groups(tokens: [Token]) -> List<List<Size>> {
  tokens.filter_map(token => if token.term is :rows(rows) { rows } else { none })
}

pub fn split(text: Str, sentence: [Token]) -> List<Clause> {
  claim if has_cue(sentence) {
    any clause in result { has_cue(clause.tokens) }
  }

  tokens = without_bracketed_numbers(text, sentence)
  var found = List<Clause>(), clause = Clause { joiner: :contrast, tokens: [], has_verb: false }
  var at: Size = 0
  while at < tokens.size {
    invariant if has_cue(tokens) {
      (any later in at..tokens.size { tokens[later].term is :cue(_) })
        or has_cue(clause.tokens)
        or any done in found { has_cue(done.tokens) }
    }

    token = tokens[at]
    joiner: Joiner? = match token.term {
      :joiner(written) => written
      :open | :close | :which => :comma
      else => none
    }

    if joiner is some(next) {
      if not clause.tokens.is_empty() {
        found.push(replace(edit clause, Clause { joiner: next, tokens: [], has_verb: false }))
      } else if next is not :comma and clause.joiner is not :report {
        clause.joiner = next  // as in ", and"
      }

      if token.term is :which { clause.tokens.push(token) }
      at += 1
    } else if token.term is :rows(_) {
      list = tokens[
        at..at + list_size(text, tokens[at..], is_object: clause.has_verb and clause.compares())
      ]
      clause.tokens.push(Token {
        ..token,
        end: list[list.size - 1].end,
        term: :rows(groups(list).flat_map(rows => rows)),
      })

      at += list.size
    } else {
      clause.has_verb = clause.has_verb or is_verb(text, tokens, at)
      clause.tokens.push(token)
      at += 1
    }
  }

  if not clause.tokens.is_empty() { found.push(clause) }
  found
}

// Drops brackets such as "(9.4 t/ha)" and "(Table 2)", which don't change a claim. A margin in them
// stays.
fn without_bracketed_numbers(text: Str, tokens: [Token]) -> List<Token> {
  claim if has_cue(tokens) { has_cue(result) }

  var kept = List<Token>(), opened: Size? = none
  for token in tokens {
    if token.term is :open { opened = kept.size }
    kept.push(token)
    if token.term is :close
        and opened.take() is some(start)
        and only_gives_numbers(text, kept[start..]) {
      kept.extend(margin_in(kept.split_off(start)))
    }
  }

  kept
}

// The measure is kept too, since "(by 5% in protein)" isn't a margin of yield.
fn margin_in(bracketed: [Token]) -> List<Token> {
  if bracketed.all(token => token.margin is none) { return [] }
  bracketed.filter(token => token.margin is not none or token.term is :by | :measure(_))
}

// Any other word could be part of the claim, or a name that has left the table.
fn only_gives_numbers(text: Str, tokens: [Token]) -> Bool {
  claim if result { not has_cue(tokens) }

  for at, token in tokens {
    is_harmless = match token.term {
      :open | :close | :number | :figure | :filler | :preposition | :of | :by | :to => true
      :measure(_) => not has_word(text, tokens[..at], "also")
      :joiner(:comma) => true
      :joiner(_) => tokens.get(at - 1)?.term is some(:number | :figure)
      :unknown => token.everyday is some(:setting) or notation.has(token.spelling(text))
      else => false
    }

    if not is_harmless { return false }
  }

  tokens.any(token => token.term is :number | :figure)
}

// As in "(9.4 vs. 9.1, LSD = 0.35)".
const notation: List<Str> = [
  "v", "vs", "vs.", "against", "see", "lsd", "se", "sed", "p", "n", "=", "<", "±",
]

// Any word that ends in "ed" counts, unless it's placed like the one in "the untreated control".
// That article has to be in lower case, since the "A" of "A lodged" may be a variety.
pub fn is_verb(text: Str, tokens: [Token], at: Size) -> Bool {
  token = tokens[at]
  match token.term {
    :verb => true
    :cue(cue) => cue.form is :transitive
    :measure(_) | :unknown => token.written(text).ends_with("ed")
      and not token.is_capitalized
      and not (at > 0 and tokens[at - 1].written(text) is "the" | "a" | "an")
      and not (tokens.get(at + 1) is some(next) and (next.is_name() or next.term is :noun))
    else => false
  }
}

// Returns how many tokens make up the list of names that `ahead` starts with, as in "A, B and C".
fn list_size(text: Str, ahead: [Token], is_object: Bool) -> Size {
  claim every at in 1..result { ahead.get(at)?.term is not some(:cue(_)) }

  // Each "and" or "or", as where it starts and whether it has a comma.
  var conjunctions = List<(Size, Bool)>(), size: Size = 1, at: Size = 1
  loop {
    invariant size <= at and every done in 1..at { ahead.get(done)?.term is not some(:cue(_)) }
    invariant every conjunction in conjunctions { conjunction.0 <= size }

    start = at
    has_comma = ahead.get(at)?.term is some(:joiner(:comma))
    if has_comma { at += 1 }
    has_conjunction = ahead.get(at)?.term is some(:joiner(:addition) | :alternative)
    if has_conjunction { at += 1 }
    if at == start { break }
    if ahead.get(at)?.term is some(:filler) { at += 1 }
    if ahead.get(at)?.term is not some(:rows(_)) { break }
    at += 1
    if has_conjunction {
      conjunctions.push((start, has_comma))
      size = at
    }
  }

  // In "outyielded A and B was tallest", B starts a new clause.
  next = ahead[size..].find_where(token => token.term is not :filler) else return size
  if not is_object
      or not (is_verb(text, ahead, size + next) or ahead[size + next].term is :cue(_)) {
    return size
  }

  if conjunctions is [(only, _)] { return only }
  if conjunctions.filter(((_, has_comma)) => has_comma) is [(only, _)] { only } else { size }
}
