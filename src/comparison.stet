// Reads the comparison in one clause. Any word that isn't understood could change its meaning, as
// "second" does before "highest", so this gives up rather than guess.
import ./clauses { Clause, groups }
import ./judge { Claim, Relation, Rivals }
import ./margins { Margin }
import ./measures { Quality }
import ./results { Results }
import ./sentences { Token }
import ./vocabulary { Cue }

pub data Comparison { stated: Claim, column: Size, margins: List<Margin> = [] }

// Why a comparison can't be read, in words for the author.
pub data Doubt { reason: Text }

// What a clause takes from the ones before it, if it doesn't say.
pub data Context { subjects: List<Size>? = none, column: Size? = none }

// Its margins are left for margin_reading.stet.
pub fn read(text: Str, clause: Clause, context: Context, loaded: Results) -> Comparison {
  // A clause is only read if it makes one comparison, and has no word that isn't understood.
  claim if succeeds { clause.tokens.count(token => token.term is :cue(_)) == 1 }
  claim if succeeds {
    every token in clause.tokens {
      token.term is not :unknown | :baseline | :ambiguous | :pronoun | :alternative
    }
  }

  // A "not" in it is never lost.
  claim if succeeds {
    result.stated.is_negated == any token in clause.tokens { token.term is :negation }
  }

  tokens = clause.tokens
  for token in tokens { check_known(text, token) }
  [(at, cue)] = clause.cues()
    else fail Doubt { reason: "Put each comparison in a clause of its own." }
  check_modifiers(text, tokens, at, cue)
  if has_companion(text, clause, cue) { fail unclear_parties() }

  var stated = if cue.form is :superlative {
    read_superlative(text, tokens, at, cue, context)
  } else {
    read_pair(text, tokens, at, cue, context)
  }

  stated.is_negated = clause.is_negated()
  Comparison { stated, column: choose_column(tokens, cue.quality, context, loaded) }
}

pub fn quoted(text: Str, start: Size, end: Size) -> Text {
  "“{text[start..end].words().list().join(" ")}”"
}

pub fn in_doubt(text: Str, part: Clause) -> Doubt {
  wording = quoted(text, part.tokens[0].start, part.last_token().end)
  Doubt { reason: "{wording} may be part of the claim, and can't be checked." }
}

fn check_known(text: Str, token: Token) {
  problem = match token.term {
    :unknown if token.is_word(text, "control") =>
      "needs just one variety to be marked, as in “Brio (C)”"
    :unknown if token.is_word(text, "controls") and token.may_be_name =>
      "needs varieties to be marked, as in “Brio (C)”"
    :unknown | :baseline => "isn't in the table or the vocabulary"
    :ambiguous => "could be more than one row of the table"
    :pronoun => "could be anything, so name the variety"
    :alternative => "leaves it open what's claimed"
    else => return
  }

  fail Doubt { reason: "{quoted(text, token.start, token.end)} {problem}." }
}

fn check_modifiers(text: Str, tokens: [Token], cue_at: Size, cue: Cue) {
  for at, token in tokens {
    if token.term is :among and not (at + 1 == cue_at and cue.form is :superlative) {
      fail unclear_parties()
    }

    // "Not much taller" and "not taller than the rest" can each be taken two ways. The "not" of
    // "but not Cora and Brio was the tallest" belongs to the claim before.
    if token.term is :negation
        and (at > cue_at
          or (at == 0 and token.is_word(text, "not") and is_party(tokens[1]))
          or tokens[at + 1..].any(later => later.term is :negation | :degree | :all_others)) {
      fail Doubt { reason: "It isn't clear what's being denied." }
    }
  }
}

// "With Brio" may add a subject or a rival. It only names the subject if the clause is about a
// measure, as in "Yield was highest with Brio".
fn has_companion(text: Str, clause: Clause, cue: Cue) -> Bool {
  tokens = clause.tokens
  (subject, predicate) = clause.cut_at_verb(text)
  is_about_measure = not predicate.is_empty() and named_columns(subject) is not none
  if is_about_measure and cue.form is not :likeness { return false }
  for at, token in tokens {
    if not token.is_word(text, "with") { continue }
    next = tokens[at + 1..].first_where(later => later.term is not :filler) else continue
    if is_party(next) or next.term is :noun { return true }
  }

  false
}

fn read_superlative(text: Str, tokens: [Token], at: Size, cue: Cue, context: Context) -> Claim {
  // "Of A and B", "compared with A" and "the tallest control" each give a field, and not a winner.
  after = tokens[at..].filter(token => token.term is not :filler | :measure(_))
  for next in 1..after.size {
    narrows_field = match after[next - 1].term {
      :of => after[next].term is :rows(_)
      :than | :to => after[next].term is :rows(_) | :noun
      :cue(_) => after[next].spelling(text) is "control" | "controls"
      else => false
    }

    if narrows_field {
      fail Doubt { reason: "Only a ranking of the whole trial can be checked." }
    }
  }

  is_among = at > 0 and tokens[at - 1].term is :among
  relation: Relation = if not is_among {
    cue.relation
  } else if cue.relation is :higher {
    :not_lower
  } else {
    :not_higher
  }

  if tokens[..at].any(token => token.term is :all_others) { fail no_subject() }
  Claim { subjects: subjects_in(tokens, context), relation, rivals: :all_others }
}

fn read_pair(text: Str, tokens: [Token], at: Size, cue: Cue, context: Context) -> Claim {
  no_rival = Doubt { reason: "It doesn't name a variety to compare with." }
  divider = find_divider(tokens, at, cue) else {
    [group] = groups(tokens) else fail no_rival
    if cue.form is not :likeness
        or group.size < 2
        or tokens.any(token => token.term is :all_others) {
      fail no_rival
    }

    return Claim { subjects: group, relation: :similar, rivals: :each_other }
  }

  rivals_at = divider + (tokens[divider..].find_where(is_party) else fail no_rival)

  // "Than in Brio" names a rival, but "than 9 t/ha with Brio at 8" doesn't.
  if tokens[..divider].any(token => token.term is :all_others)
      or (any between in divider + 2..rivals_at { tokens[between].term is :preposition })
      or any later in rivals_at + 1..tokens.size {
        is_party(tokens[later]) or clauses.is_verb(text, tokens, later)
      } {
    fail unclear_parties()
  }

  subjects = subjects_in(tokens[..divider], context)
  rivals: Rivals = if tokens[rivals_at].term is :rows(rows) { :named(rows) } else { :all_others }
  if rivals is :named(rows) and rows.any(row => subjects.has(row)) {
    fail Doubt { reason: "It compares a variety with itself." }
  }

  if tokens[divider + 1].term is :number | :figure {
    fail Doubt { reason: "A comparison with a number, or a share of a result, can't be checked." }
  }

  is_reversed =
    cue.form is :transitive and is_passive(text, tokens[..at], tokens[at + 1..rivals_at])
  Claim { subjects, relation: if is_reversed { :lower } else { cue.relation }, rivals }
}

// `before` leads up to "outyielded", and `between` from there to the rivals.
fn is_passive(text: Str, before: [Token], between: [Token]) -> Bool {
  last_word = between.last_where(token => token.term is not :filler | :noun | :of)
  if last_word?.term is some(:by) { return true }
  lead = before.last_where(token => token.term is :verb | :noun)
  if last_word is not none
      or (lead is some(word) and word.spelling(text) is "was" | "were" | "is" | "are") {
    fail Doubt { reason: "It isn't clear which variety outyielded which." }
  }

  false
}

// Returns where the word is that parts the subjects from their rivals.
fn find_divider(tokens: [Token], cue_at: Size, cue: Cue) -> Size? {
  if cue.form is :transitive { return cue_at }
  cue_at + try tokens[cue_at..].find_where(
    token => token.term is :than or (token.term is :to and cue.form is :likeness)
  )
}

pub fn is_party(token: Token) -> Bool { token.term is :rows(_) | :all_others }

fn subjects_in(tokens: [Token], context: Context) -> List<Size> {
  match groups(tokens) {
    [] => context.subjects else fail no_subject()
    [group] => group
    else => fail no_subject()
  }
}

fn unclear_parties() -> Doubt {
  Doubt { reason: "It isn't clear which varieties are compared." }
}

fn no_subject() -> Doubt {
  Doubt { reason: "It isn't clear which variety this is about." }
}

// Returns the columns that every measure among the tokens could mean, or none if there's no
// measure.
pub fn named_columns(tokens: [Token]) -> List<Size>? {
  mentions =
    tokens.filter_map(token => if token.term is :measure(columns) { columns } else { none })
  (try mentions.first()).filter(column => mentions.all(mention => mention.has(column)))
}

// Returns the one column that a part names, unless it has an unknown word that may name another.
pub fn sole_column(clause: Clause) -> Size? {
  if clause.tokens.any(token => token.term is :unknown) { return none }
  if named_columns(clause.tokens) is some([column]) { column } else { none }
}

// Whether a claim such as "was higher than Brio" has to take its measure from the words before it.
pub fn borrows_measure(clause: Clause) -> Bool {
  clause.cues() is [(_, cue)] and cue.quality is :anything and named_columns(clause.tokens) is none
}

pub fn choose_column(tokens: [Token], quality: Quality, context: Context, loaded: Results) -> Size {
  named = named_columns(tokens)
  if named is none and context.column is some(earlier) {
    if quality is :anything or quality.implies(loaded.columns[earlier]) { return earlier }
  }

  candidates: List<Size> = if named is some(columns) {
    columns.filter(column => quality.suits(loaded.columns[column]))
  } else {
    List
      .filled_by(loaded.columns.size, at => Size(at))
      .filter(column => quality.implies(loaded.columns[column]))
  }

  if candidates is [column] { return column }
  if not candidates.is_empty() { fail say_which(candidates, loaded) }
  if named is some([]) { fail Doubt { reason: "It names more than one measure." } }
  fail Doubt { reason: "It needs to name {quality.description}." }
}

pub fn say_which(columns: [Size], loaded: Results) -> Doubt {
  Doubt { reason: "Say which: {columns.map(column => loaded.columns[column].name).join(" or ")}." }
}
