// Notices everyday comparisons, such as "beat" and "best". Nothing says what they mean, so each one
// is a doubt. They aren't in the vocabulary, so they don't change how other claims are read.
import ./comparison { Doubt, quoted }
import ./reading { Reading }
import ./results { Results }
import ./sentences { Sentence, Token }
import ./words

// `example` is a wording that's checked.
table Kind | example: Str {
  victory  | "A outyielded B"
  degree   | "A had a higher yield than B"
  position | "A yielded more than B"
  rank     | "A had the highest yield"
  likeness | "A was similar in yield to B"
}

const listed: List<(Kind, Str)> = [
  (:victory, "beat|beats|beaten|beating|outperform|outperforms|outperformed|outperforming"),
  (:victory, "out perform|out performs|out performed|out performing"),
  (:victory, "exceed|exceeds|exceeded|exceeding|surpass|surpasses|surpassed|surpassing"),
  (:degree, "better|worse|poorer|superior|inferior"),
  (:position, "above|below"),
  (:rank, "best|worst|poorest|top|the most|the least"),
  (:likeness, "differ|differs|differed|differing|different|difference|differences|on a par"),
]

data Phrase { kind: Kind, parts: List<Text> }

const phrases_by_last_word: Map<Text, Phrase> = Map.of(
  listed.flat_map(((kind, phrases)) => phrases.split('|')
    .map(phrase => Phrase { kind, parts: words.of(phrase) })),
  phrase => (phrase.parts[phrase.parts.size - 1], phrase),
)

const spelled_out_lsd = "least significant difference"

pub fn read(text: Str, sentence: Sentence, loaded: Results) -> List<Reading> {
  var found = List<(Size, Size, Kind)>(), readings = List<Reading>()
  for at in 0..sentence.tokens.size {
    (start, kind) = phrase_ending(text, sentence.tokens[..at + 1]) else continue
    if not names_threshold(text, sentence.tokens, at, loaded) { found.push((at, start, kind)) }
  }

  if found.is_empty() { return readings }
  varieties = sentence.tokens.filter(token => may_be_variety(text, token, loaded))

  // A line such as "It beat" passes for a title, which parts it from its rival.
  var tokens = copy sentence.tokens
  if sentence.next_word is some(next) { tokens.push(next) }

  for (at, start, kind) in found {
    rival = if kind is :victory | :position { leading_rival(text, tokens[at + 1..]) } else { none }
    if kind is :position and rival is none { continue }

    // "Superior" may be a variety that has gone, but then it isn't the comparison as well.
    if varieties.any(variety => variety != tokens[at])
        or (rival is some(named) and may_be_variety(text, named, loaded)) {
      readings.push(doubt(text, start, tokens[at].end, kind))
    }
  }

  readings
}

fn doubt(text: Str, start: Size, end: Size, kind: Kind) -> Reading {
  reason = "{quoted(text, start, end)} can't be checked. Use a wording such as “{kind.example}”."
  Reading { start, end, meaning: :unclear(Doubt { reason }) }
}

// Returns the start and the kind of a phrase that ends with the last token. A word that's part of a
// name in the table isn't unknown.
fn phrase_ending(text: Str, tokens: [Token]) -> (Size, Kind)? {
  last = tokens[tokens.size - 1]
  if last.term is not :unknown { return none }
  phrase = try phrases_by_last_word.get(last.spelling(text))

  // The "the" of "the most" may be part of a longer token, such as "one of the".
  size = phrase.parts.size
  written = words.split(text, tokens.last_items(size)[0].start, last.end)
  ending = written.last_items(size)
  if ending.map(word => word.text) == phrase.parts { (ending[0].start, phrase.kind) } else { none }
}

// The thresholds' row isn't in the vocabulary, so the words of its name are unknown.
fn names_threshold(text: Str, tokens: [Token], at: Size, loaded: Results) -> Bool {
  nearby = tokens[max(at - 2, 0)..min(at + 3, tokens.size)]
  words.key(text[nearby[0].start..nearby[nearby.size - 1].end]).contains(spelled_out_lsd)
    and loaded.rows.any(
      row => row.role is :threshold and words.key(row.name).contains(spelled_out_lsd)
    )
}

fn may_be_variety(text: Str, token: Token, loaded: Results) -> Bool {
  if token.term is :rows(rows) { return rows.any(row => loaded.rows[row].role is :variety) }
  (token.may_be_name or token.term is :ambiguous) and not mentions_mean(text, token)
}

fn mentions_mean(text: Str, token: Token) -> Bool {
  token.term is :rows(_) | :ambiguous | :measure(_) | :unknown
    and results.is_mean(token.written(text))
}

// After one of these, an unknown word describes what follows, and isn't a verb.
const determiners: List<Str> = [
  "the", "a", "an", "both", "its", "their", "our", "this year", "this season", "last year",
  "last season",
]

// These can lead to a variety or a mean with no determiner before them.
const qualifiers: List<Str> = ["only", "even", "either", "national", "regional", "long", "term"]

// Returns the variety or the mean that these words open with, as "that of Brio" and "the long-term
// average" do, and "lists Brio" doesn't.
fn leading_rival(text: Str, ahead: [Token]) -> Token? {
  var has_determiner = false
  for at, token in ahead {
    if token.is_name() or token.term is :ambiguous | :all_others or mentions_mean(text, token) {
      return token
    }

    word = token.key(text)
    if determiners.has(word) {
      has_determiner = true
      continue
    }

    leads_on = match token.term {
      :filler | :noun | :of | :measure(_) | :baseline => true
      :unknown | :number | :figure => token.everyday is some(:setting)
        or qualifiers.has(word)
        or (has_determiner and token.everyday is not some(:opener))

      // As in "the control, Brio".
      :joiner(:comma) | :open => ahead.get(at - 1)?.term is some(:noun)
      else => false
    }

    if not leads_on { break }
  }

  none
}
