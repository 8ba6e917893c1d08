// The words that the editor knows: a fixed set, and the names in the loaded table.
import ./judge { Relation }
import ./measures { Quality }
import ./results { Results }
import ./words { Word }

// How a comparison is worded: "outyielded", "higher than", "similar to" or "highest".
pub type Form = transitive | comparative | likeness | superlative

// A word that makes a claim.
pub data Cue { form: Form, relation: Relation, quality: Quality = :anything }

pub type Joiner = comma | addition | contrast | report

pub type Term =
  | cue(Cue)
  | rows(List<Size>)     // varieties or means
  | measure(List<Size>)  // the columns that the words could mean
  | ambiguous            // a name that several rows share
  | all_others
  | among
  | negation
  | than
  | to
  | by
  | of
  | preposition
  | verb
  | noun
  | degree
  | filler
  | which
  | pronoun
  | baseline  // such as "usual", which isn't in any table
  | joiner(Joiner)
  | alternative
  | open
  | close
  | stop
  | number
  | figure
  | unknown

const fixed_terms: List<(Term, Str)> = [
  (cue(:transitive, :higher, :yield), "outyielded|outyields|outyield|outyielding"),
  (cue(:transitive, :higher, :yield), "out yielded|out yields|out yield|out yielding"),
  (cue(:comparative, :higher), "higher|greater|more"),
  (cue(:comparative, :lower), "lower|less"),
  (cue(:comparative, :higher, :height), "taller"),
  (cue(:comparative, :lower, :height), "shorter"),
  (cue(:comparative, :higher, :timing), "later"),
  (cue(:comparative, :lower, :timing), "earlier"),
  (cue(:likeness, :similar), "similar|similarly|comparable"),
  (cue(:superlative, :higher), "highest|greatest"),
  (cue(:superlative, :lower), "lowest"),
  (cue(:superlative, :higher, :height), "tallest"),
  (cue(:superlative, :lower, :height), "shortest"),
  (cue(:superlative, :higher, :timing), "latest"),
  (cue(:superlative, :lower, :timing), "earliest"),
  (:all_others, "all others|all the others|all other varieties|all the other varieties|the rest"),
  (:all_others, "every other variety|any other variety|the other varieties|the others"),
  (:among, "among the|amongst the|one of the"),
  (:negation, "not|no|neither"),
  (:than, "than|compared with|compared to"),
  (:to, "to"),
  (:by, "by"),
  (:of, "of"),
  (:preposition, "in|on|for|at|with|from|in terms of"),
  (:verb, "was|were|is|are|had|has|have|having|did|does|do|gave|gives|give|giving|came|stood"),
  (:verb, "produced|produces|showed|shows|recorded|achieved|reached|reaching|remained|proved"),
  (:noun, "variety|varieties|cultivar|cv.|entry|control|trial|this|that|those"),
  (:degree, "much|far|slightly|considerably|markedly"),
  (:filler, "the|a|an|also|still|again|both|significantly|statistically|clearly|overall|of all"),
  (:filler, "however|therefore|nevertheless|meanwhile|finally|here|on average|in contrast|tested"),
  (:filler, "of any variety|this year|this season"),
  (:which, "which"),
  (:pronoun, "it|its|they|their"),
  (:baseline, "usual|normal|expected|planned|last year|last season|half"),
  (:joiner(:comma), ","),
  (:joiner(:addition), "and|&"),
  (:joiner(:contrast), "but|yet|while|whereas|although|though|because|so|;|:|-|–|—|#|•|>"),
  (:joiner(:report), "show that|shows that|showed that|found that|confirm that|confirmed that"),
  (:alternative, "or|nor"),
  (:open, "(|["),
  (:close, ")|]"),
  (:stop, ".|!|?"),

  // These repeat a claim of someone else, so they mustn't pass for a verb that says something new.
  (:unknown, "as did|as was|as were|so did|so was|so were|did too|as well|as well as"),

  // Unless the table has such a row, these mustn't be taken for the trial's mean.
  (:unknown, "control mean|control average"),

  // Their points don't end a sentence.
  (:unknown, "e.g.|i.e.|vs.|approx.|fig.|et al."),
]

const common_units = ["%", "day", "days", "points", "cm", "t/ha"]

const whole_trial_means = [
  "mean", "trial mean", "grand mean", "overall mean", "site mean", "average", "trial average",
]

fn cue(form: Form, relation: Relation, quality: Quality = :anything) -> Term {
  :cue(Cue { form, relation, quality })
}

// Phrases by their keys. `beginnings` has each phrase's first words, so that a search can stop.
type Phrases { terms: Map<Text, Term> = Map(), beginnings: Set<Text> = Set() }

fn Phrases.put(edit self, phrase: Str, term: Term) {
  parts = words.of(phrase)
  for count in 1..parts.size { @beginnings.add(parts[..count].join(" ")) }
  @terms[parts.join(" ")] = term
}

// Returns the longest phrase that `ahead` starts with, and how many words it has.
fn Phrases.longest(self, ahead: [Word]) -> (Term, Size)? {
  var best: (Term, Size)? = none, key = ""
  for at, word in ahead {
    if at > 0 { key.push(' ') }
    key.add(word.text)
    if @terms.get(key) is some(term) { best = (term, at + 1) }
    if not @beginnings.has(key) { break }
  }

  best
}

// `proper_names` only match with a capital, so that a variety called A isn't every "a".
pub type Vocabulary {
  common: Phrases,
  proper_names: Phrases,
  units: Phrases,
  pub readonly controls: List<Size>,
}

// Where two phrases are the same, the one that's put later wins.
pub fn Vocabulary.new(loaded: Results) -> Vocabulary {
  var known = Vocabulary {
    common: Phrases {},
    proper_names: Phrases {},
    units: Phrases {},
    controls: loaded.controls(),
  }

  for phrase, columns in measures.phrases(loaded.columns) {
    known.common.put(phrase, :measure(columns))
  }

  for (term, phrases) in fixed_terms {
    for phrase in phrases.split('|') { known.common.put(phrase, term) }
  }

  for unit in common_units { known.units.put(unit, :number) }
  for column in loaded.columns {
    known.units.put(results.split_label(measures.bracketed(column)).1, :number)
  }

  known.add_rows(loaded)
  known
}

fn Vocabulary.add_rows(edit self, loaded: Results) {
  // "Brio (C)" can be called Brio, and the trial's mean by any of its usual names.
  var nicknames = Map<Text, List<Size>>()
  for at, row in loaded.rows {
    (label, note) = results.split_label(row.name)
    short = words.key(label)
    if short is "mean" | "average" and not note.is_empty() { continue }  // as in "Mean (controls)"
    if row.role is :mean and whole_trial_means.has(short) {
      for name in whole_trial_means { nicknames.get_or_insert(name, []).push(at) }
    } else if row.role is :variety | :mean {
      nicknames.get_or_insert(short, []).push(at)
    }
  }

  for name, rows in nicknames {
    @add_name(name, loaded.rows[rows[0]], if rows.size == 1 { :rows(rows) } else { :ambiguous })
  }

  for at, row in loaded.rows {
    if row.role is :variety | :mean { @add_name(row.name, row, :rows([at])) }
  }
}

fn Vocabulary.add_name(edit self, name: Str, row: results.Row, term: Term) {
  is_proper =
    row.role is :variety and words.split(row.name, 0, row.name.size).first()?.is_capitalized == true
  if is_proper { @proper_names.put(name, term) } else { @common.put(name, term) }
}

// Returns what the words at the start of `ahead` mean, and how many of them that takes.
pub fn Vocabulary.look_up(self, ahead: [Word]) -> (Term, Size) {
  require not ahead.is_empty()

  common = @common.longest(ahead)
  if ahead[0].is_capitalized
      and @proper_names.longest(ahead) is some(name)
      and name.1 >= (common?.1 else 0) {
    return name
  }

  common else (if ahead[0].is_number() { :number } else { :unknown }, 1)
}

// Returns how many words at the start of `ahead` are a unit.
pub fn Vocabulary.unit_size(self, ahead: [Word]) -> Size { @units.longest(ahead)?.1 else 0 }
