// A variant of a column has its heading with words added, as "Untreated yield" has that of "Yield".
// One of those words before a claim may mean that it's about the variant.
import ./clauses { Focus }
import ./comparison
import ./measures
import ./results { Results }
import ./words

const small_words: List<Str> = [
  "a", "an", "the", "and", "or", "no", "not", "of", "in", "on", "at", "to", "by", "for", "from",
  "with", "as", "per", "vs", "is", "was", "were", "had", "did",
]

// The words before a claim, and the columns that have one of them in their headings.
pub type Hints { said: List<Text>, columns: List<Size> }

// Returns none if no heading has any of those words.
pub fn hints_before(focus: Focus, loaded: Results) -> Hints? {
  said = words_before(focus)
  if said.is_empty() { return none }
  var columns = List<Size>()
  for at, column in loaded.columns {
    if words.of(column.name).any(word => said.has(word)) { columns.push(at) }
  }

  if columns.is_empty() { none } else { Hints { said, columns } }
}

// Returns a word that was said, and the variant of a column that adds it.
pub fn Hints.variant_of(self, at: Size, loaded: Results) -> (Text, Size)? {
  (label, own) = (measures.label_words(loaded.columns[at]), words.of(loaded.columns[at].name))
  for other in @columns {
    heading = words.of(loaded.columns[other].name)
    if not label.all(word => heading.has(word)) { continue }
    added = measures.words_but_units(loaded.columns[other])
        .first_where(word => @said.has(word) and not own.has(word))
      else continue
    return (added, other)
  }

  none
}

// Leaves out links, units, the claim's own varieties, and each claim's name for its measure.
fn words_before(focus: Focus) -> List<Text> {
  (text, sentence, clause) = (focus.text, focus.sentence, focus.clause())
  var used = Set.of(clause.tokens.filter(token => token.term is :rows(_)).map(token => token.start))
  for at, part in focus.parts[..focus.at + 1] {
    if part.compares() or comparison.borrows_measure(focus.parts[at + 1]) {
      used.extend(part.tokens.filter(token => token.term is :measure(_)).map(token => token.start))
    }
  }

  cue = clause.cue_token()
  sentence[..sentence.partition_point(token => token.start < cue.start)]
    .filter(token => token.term is not :figure and not used.has(token.start))
    .filter(token => token.term is not :number or text[token.start].is_digit())
    .flat_map(token => words.split(text, token.start, token.end))
    .filter(word => not word.is_punctuation() and not small_words.has(word.text))
    .map(word => word.text)
}
