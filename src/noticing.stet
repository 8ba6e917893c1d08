// Decides whether a sentence is a claim about the table, before any of it is read.
import ./sentences { Token }

// "Sowing was later than usual" and "the latest rain" aren't claims about the table. But a sentence
// is still one after its varieties and its measure have left the table, so any other comparison
// counts.
pub fn compares_varieties(text: Str, sentence: [Token]) -> Bool {
  claim if any token in sentence { token.term is :rows(_) or token.may_be_name } { result }

  for at, token in sentence {
    next = sentence.get(at + 1)
    counts = match token.term {
      :all_others | :ambiguous => true
      :than => next?.term is not some(:baseline | :number)
      :cue(cue) => match cue.form {
        :transitive => true

        // If there's a "than", it's for that to decide.
        :comparative => has_stand_in(text, sentence[..at])
          and not sentence[at..].any(later => later.term is :than)
        :likeness | :superlative =>
          not (next is some(word) and word.term is :unknown and word.everyday is some(:setting))
      }
      else => false
    }

    if counts or token.is_name() { return true }
  }

  false
}

// Whether the known words that lead up to a comparison have one that may stand for a variety.
fn has_stand_in(text: Str, before: [Token]) -> Bool {
  start = before.find_last_where(token => token.term is :unknown | :cue(_)) else 0
  before[start..].any(
    token => token.term is :pronoun
      or token.spelling(text) is "variety" | "cultivar" | "control" | "entry"
  )
}
