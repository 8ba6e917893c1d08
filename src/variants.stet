// A variant of a column has its heading with words added, as "Untreated yield" has that of "Yield".
// One of those words before a claim may mean that it's about the variant.
import ./clauses { Clause, Focus }
import ./comparison { Context, Doubt }
import ./measures
import ./results { Results }
import ./words

const small_words: List<Str> = [
  "a", "an", "the", "and", "or", "no", "not", "of", "in", "on", "at", "to", "by", "for", "from",
  "with", "as", "per", "vs", "is", "was", "were", "had", "did",
]

pub fn check(focus: Focus, context: Context, loaded: Results) {
  said = words_before(focus)
  if said.is_empty() { return }
  clause = focus.clause()
  cue = clause.cue()
  for other in loaded.columns {
    heading = words.of(other.name)
    if not heading.any(word => said.has(word)) { continue }

    // If the claim has no column, reading it will say why.
    at = comparison.choose_column(clause.tokens, cue.quality, context, loaded) catch _ { return }
    column = loaded.columns[at]
    if not measures.label_words(column).all(word => heading.has(word)) { continue }
    own = words.of(column.name)
    added = measures.words_but_units(other)
        .first_where(word => said.has(word) and not own.has(word))
      else continue
    fail Doubt { reason: "After “{added}”, it could be about {column.name} or {other.name}." }
  }
}

// Leaves out links, units, the claim's own varieties, and each claim's name for its measure.
fn words_before(focus: Focus) -> List<Text> {
  (text, sentence, clause) = (focus.text, focus.sentence, focus.clause())
  var used = Set.of(clause.tokens.filter(token => token.term is :rows(_)).map(token => token.start))
  for at, part in focus.parts[..focus.at + 1] {
    if part.compares() or comparison.borrows_measure(focus.parts[at + 1]) {
      used.extend(part.tokens.filter(token => token.term is :measure(_)).map(token => token.start))
    }
  }

  cue = clause.cue_token()
  sentence[..sentence.partition_point(token => token.start < cue.start)]
    .filter(token => token.term is not :figure and not used.has(token.start))
    .filter(token => token.term is not :number or text[token.start].is_digit())
    .flat_map(token => words.split(text, token.start, token.end))
    .filter(word => not word.is_punctuation() and not small_words.has(word.text))
    .map(word => word.text)
}
