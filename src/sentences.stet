// Splits a report into sentences of known terms.
import ./controls
import ./everyday
import ./figures { Link }
import ./margin_phrases
import ./vocabulary { Term, Vocabulary }
import ./words { Word }

// A phrase, a figure or a mark, and its byte offsets in the report.
pub data Token {
  start: Size,
  end: Size,
  term: Term,
  is_capitalized: Bool = false,
  everyday: everyday.Kind? = none,
  may_be_name: Bool = false,  // It isn't in the table, but may be a row that has left it.
  margin: margin_phrases.Phrase? = none,
}

// Whether it names a row, or may have done in earlier results.
pub fn Token.is_name(self) -> Bool { @term is :rows(_) or @may_be_name }

// Returns a token's text just as it stands. That's for marks and numbers, and for the few rules in
// which a capital matters.
pub fn Token.written(self, text: Str) -> Str { text[@start..@end] }

// Returns that in lower case, with one space between words. It's the usual way to tell which word a
// token is.
pub fn Token.spelling(self, text: Str) -> Text {
  written = @written(text)
  if not written.bytes.any(byte => byte.is_space()) { return written.lower_ascii() }
  written.words().list().join(" ").lower_ascii()
}

// Whether its spelling is this single word. It's quicker than making the spelling.
pub fn Token.is_word(self, text: Str, word: Str) -> Bool {
  @written(text).equals_no_case_ascii(word)
}

pub fn has_word(text: Str, tokens: [Token], word: Str) -> Bool {
  tokens.any(token => token.is_word(text, word))
}

// Returns its words as they're looked up. Unlike its spelling, the key of "control's" is "control".
pub fn Token.key(self, text: Str) -> Text { words.key(@written(text)) }

pub spec fn has_cue(tokens: [Token]) -> Bool {
  any token in tokens { token.term is :cue(_) }
}

// `tokens` leaves out the full stop. If just a line break ends it, `next_word` is what follows
// that.
pub data Sentence {
  start: Size,
  end: Size,
  tokens: List<Token>,
  links: List<Link>,
  next_word: Token? = none,
}

pub fn split(text: Str, known: Vocabulary) -> List<Sentence> {
  var found = List<Sentence>(), current: Sentence? = none
  tokens = tokenize(text, known)
  for at, (token, link) in tokens {
    if current is some(open) and starts_afresh(text, open, token) {
      next_word = if starts_block(text, open.end, token) { none } else { token }
      found.push(Sentence { ..open, next_word })
      current = none
    }

    if current is none {
      if token.term is :stop | :close { continue }
      current = Sentence { start: token.start, end: token.end, tokens: [], links: [] }
    }

    edit sentence = current else panic("it was just started")
    sentence.end = token.end
    if link is some(figure) { sentence.links.push(figure) }
    if token.term is not :stop {
      sentence.tokens.push(token)
    } else if is_inner_point(text, token, tokens[at + 1..]) {
      sentence.tokens.push(Token { ..token, term: :unknown })
    } else {
      found.push(sentence)
      current = none
    }
  }

  if current is some(open) { found.push(open) }
  for edit sentence in found {
    sentence.tokens = controls.resolve(text, replace(edit sentence.tokens, []), known.controls)
  }

  found
}

// As in "a.csv", "by .7 t/ha" and "by 3 in. and Cora".
fn is_inner_point(text: Str, point: Token, ahead: [(Token, Link?)]) -> Bool {
  after = text.get(point.end) else return false
  if after.is_letter() { return true }
  if after.is_digit() {
    return not (text.get(point.start - 1) is some(before) and before.is_letter())
  }

  (next, _) = ahead.first_where(((later, _)) => later.term is not :stop | :close) else return false
  may_open_sentence = next.is_name()
    or next.term is :measure(_) | :noun             // as in "pH" and "cv. Brio"
    or text.get(next.start + 1) is some(')' | '.')  // as in "b)"
    or starts_block(text, point.end, next)
  text[next.start] is 'a'..='z' | ',' and not may_open_sentence
}

// Whether a token starts a paragraph, a heading or an item. The text before it ends at `from`.
fn starts_block(text: Str, from: Size, next: Token) -> Bool {
  gap = text[from..next.start]
  gap.has('\n')
    and (gap.count("\n") > 1
      or gap.contains("* ")
      or next.spelling(text) is "-" | "–" | "—" | "#" | "•" | ">")
}

// A title or a list's item needs no full stop, but a sentence may also be wrapped by hand.
fn starts_afresh(text: Str, sentence: Sentence, next: Token) -> Bool {
  gap = text[sentence.end..max(sentence.end, next.start)]
  if not gap.has('\n') { return false }
  if starts_block(text, sentence.end, next) { return true }
  (next.is_capitalized or text[next.start].is_digit()) and not is_unfinished(text, sentence.tokens)
}

// Whether these words need more after them.
fn is_unfinished(text: Str, tokens: [Token]) -> Bool {
  last = tokens[tokens.size - 1]
  if tokens.last_where(token => token.term is :open | :close)?.term is some(:open) { return true }
  match last.term {
    :cue(cue) => cue.form is not :superlative
    :rows(_) | :measure(_) | :ambiguous | :all_others | :pronoun | :baseline => false
    :close | :number | :figure => false
    :joiner(:contrast) => not last.is_word(text, ":")

    // "Winter wheat" is a title, but "Cora, like" and "It isn't true that" aren't.
    :unknown | :noun => last.spelling(text) is "like" | "unlike" | "that" | "whether"
      or (not last.is_capitalized
        and last.everyday is not some(:setting | :observation)
        and tokens.any(token => token.term is :rows(_) | :verb))
    else => true
  }
}

fn tokenize(text: Str, known: Vocabulary) -> List<(Token, Link?)> {
  var tokens = List<(Token, Link?)>()
  for piece in figures.pieces(text) {
    if piece.link is not none {
      tokens.push((Token { start: piece.start, end: piece.end, term: :figure }, piece.link))
    } else {
      add_words(edit tokens, words.split(text, piece.start, piece.end), known)
    }
  }

  tokens
}

fn add_words(edit tokens: List<(Token, Link?)>, run: [Word], known: Vocabulary) {
  var at: Size = 0
  while at < run.size {
    var (term, size) = known.look_up(run[at..])
    previous = tokens.last()?.0.term

    // A unit counts as part of its number.
    unit_size = if previous is some(:number | :figure) { known.unit_size(run[at..]) } else { 0 }
    if unit_size >= size { (term, size) = (:number, unit_size) }

    // "Avalon 2", "101" and "A" may be varieties that have left the table, so they mustn't be read
    // as Avalon, a number and an article.
    if term is :number and unit_size < size {
      if previous is some(:rows(_)) or not is_quantity(run, at, known) { term = :unknown }
    } else if run[at].text == "a" and run[at].is_capitalized and term is :filler {
      if not follows_article(run[at + 1..], known) { term = :unknown }
    }

    token = Token {
      start: run[at].start,
      end: run[at + size - 1].end,
      term,
      is_capitalized: run[at].is_capitalized,
      everyday: everyday.kind_of(run[at].text),
      may_be_name: term is :unknown and looks_like_name(run, at),
    }

    tokens.push((token, none))
    at += size
  }
}

// A whole number needs something beside it to show that it isn't a name, as in "95 cm", "4 to 6
// days", "20 plots", "by 3", "Table 2" and "in 2026".
fn is_quantity(run: [Word], at: Size, known: Vocabulary) -> Bool {
  if not run[at].is_whole_number() { return true }
  before = run.get(at - 1)?.text[..] else ""
  if before is "at" | "by" | "table" | "figure" | "appendix" | "section" | "=" { return true }
  if before == "." and run.get(at - 2)?.text == "fig" { return true }
  if before is "" | "." and run.get(at + 1)?.text == ")" { return true }  // an item of a list
  if is_year(run, at) or (before == "/" and at >= 2 and is_year(run, at - 2)) { return true }

  after = match run[at + 1..] {
    [word, point, _, ..] if word.text == "vs" and point.text == "." => run[at + 4..]
    [word, number, ..] if word.text is "and" | "to" | "vs" | "–" and number.is_number() =>
      run[at + 3..]
    else => run[at + 1..]
  }

  known.unit_size(after) > 0
    or (after.first() is some(word) and everyday.kind_of(word.text) is some(:setting))
}

// As in "in 2026" and "October 2025".
fn is_year(run: [Word], at: Size) -> Bool {
  before = run.get(at - 1) else return false
  run[at].is_whole_number()
    and run[at].text.size == 4
    and (before.text == "in" or everyday.kind_of(before.text) is some(:setting))
}

// Whether these words could come after an article, as in "a higher yield" or "a week later".
fn follows_article(ahead: [Word], known: Vocabulary) -> Bool {
  if ahead.is_empty() { return false }
  match known.look_up(ahead).0 {
    :cue(cue) => cue.form is :comparative | :likeness and ahead.get(1)?.text != "than"
    :degree => true
    :filler => follows_article(ahead[1..], known)
    else => everyday.kind_of(ahead[0].text) is some(:setting)
  }
}

// What follows "at" is a place, as in "at Cambridge".
fn looks_like_name(run: [Word], at: Size) -> Bool {
  word = run[at]
  if everyday.kind_of(word.text) is not none or run.get(at - 1)?.text == "at" { return false }
  word.is_capitalized
    or word.text.bytes.any(byte => byte.is_digit())
    or word.text is "mean" | "average"
}
