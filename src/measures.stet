// Which column a sentence means, by its heading or by a word such as "taller".
import ./results { Column }
import ./words

// What a word of comparison is about. "Higher" can be about anything.
pub table Quality | description: Str {
  anything        | "a measure, as in “in yield”"
  yield           | "a column for yield"
  height          | "a column for height"
  timing          | "a column of dates or days"
}

const day_words = ["date", "day", "days", "d", "das", "dap", "doy"]
const stages = ["heading", "flowering", "anthesis", "silking", "maturity", "ripening", "emergence"]

const bare_units: List<Str> = ["t/ha", "kg/ha", "bu/ac", "kg/hl", "cm", "mm", "g", "%"]

// Returns a heading as claims take it, in which "Height, cm" is "Height (cm)".
pub fn bracketed(column: Column) -> Text {
  (label, some(unit)) = column.name.cut_last(' ') else return column.name
  if not bare_units.any(known => known.equals_no_case_ascii(unit)) { return column.name }
  "{label.trim_suffix(",")} ({unit})"
}

// Returns the words of a heading as far as its unit or its first bracket.
pub fn label_words(column: Column) -> List<Text> {
  words.of(results.split_label(bracketed(column)).0)
}

const note_marks = ascii_set("()[],;")

// Brackets can hold more than a unit, as those of "Yield (t/ha, untreated)" do.
pub fn words_but_units(column: Column) -> List<Text> {
  heading = bracketed(column)
  notes = heading[heading.find('(') else heading.find('[') else heading.size..]
  label_words(column)
    + notes.split_in(note_marks).filter(note => not is_unit(note)).flat_map(note => words.of(note))
}

// A number gives a scale, as in "1-9", unless it's a year.
fn is_unit(note: Str) -> Bool {
  words.split(note, 0, note.size).any(
    word => word.text is "/" | "per" | "percent" | "score"
      or bare_units.has(word.text)
      or day_words.has(word.text)
      or (word.is_number() and word.text.size != 4)
  )
}

// Returns a heading without its unit, and without the words that add nothing to it. So "Grain
// yield" is "yield", but "Straw yield" is a measure of its own.
fn core(column: Column) -> Text {
  label = label_words(column).join(" ")
  match label.trim_prefix("days to ")
      .trim_suffix(" date")
      .trim_suffix(" content")
      .trim_suffix(" score") {
    "grain yield" | "seed yield" | "tuber yield" => "yield"
    "plant height" | "crop height" => "height"
    other => other
  }
}

// Whether the word can be used of a column that the sentence names.
pub fn Quality.suits(self, column: Column) -> Bool {
  heading = words.of(column.name)
  match self {
    :anything => true
    :yield => heading.has("yield")
    :height => heading.has("height") or heading.has("length")

    // A maturity score doesn't count, since nothing says which end of it is early.
    :timing => column.holds_dates or counts_days(column.name) or stages.has(heading.join(" "))
  }
}

// In "Vigour at 30 days", "Growth (g/day)" and "Height at heading date", the results aren't days.
fn counts_days(name: Str) -> Bool {
  heading = words.split(name, 0, name.size)
  if heading.any(word => word.text is "yield" | "height") { return false }
  for at, word in heading {
    if not day_words.has(word.text) { continue }
    before = heading.get(at - 1) else return true
    if before.is_number() or before.text is "at" | "per" | "/" { continue }
    if word.text != "d" or before.is_punctuation() { return true }
  }

  false
}

// The % of "Yield (t/ha at 15% moisture)" isn't the column's unit.
pub fn is_in_percent(column: Column) -> Bool {
  name = bracketed(column)
  heading = words.split(name, 0, name.size)
  for at, word in heading {
    if word.text is "percent" | "percentage" { return true }
    if word.text == "%" and heading.get(at - 1)?.is_number() != true { return true }
  }

  false
}

// Whether a gap between two of the column's results can be given in a unit, which is a name's key.
pub fn is_unit_of_gap(unit: Str, column: Column) -> Bool {
  if unit is "point" | "points" | "percentage point" | "percentage points"
      and is_in_percent(column) {
    return true
  }

  own = unit_of(column)
  is_in_days =
    column.holds_dates or (Quality.timing.suits(column) and (own.is_empty() or counts_days(own)))
  (is_in_days and unit is "day" | "days") or (unit == own and not column.holds_dates)
}

// Returns the key of what's in a heading's last brackets, less a note such as "at 15% moisture".
fn unit_of(column: Column) -> Text {
  heading = words.of(bracketed(column))
  inside = heading[1 + (heading.find_last_where(word => word is "(" | "[") else return "")..]
  end = inside.find_where(word => word is ")" | "]" | "at" | "@" | ",") else inside.size
  inside[..end].join(" ")
}

// Whether the word means this column when the sentence names none.
pub fn Quality.implies(self, column: Column) -> Bool {
  match self {
    :anything => false
    :yield | :height => core(column) == @name
    :timing => @suits(column)
  }
}

// Returns each way to name a column, with the columns that it could mean. A heading means just its
// own column, even if it's also a way to shorten another's.
pub fn phrases(columns: [Column]) -> Map<Text, List<Size>> {
  var found = Map<Text, List<Size>>(), labels = Map<Text, List<Size>>()
  for at, column in columns {
    for phrase in wordings(column) { found.get_or_insert(phrase, []).push_unique(at) }
    labels.get_or_insert(words.key(results.split_label(bracketed(column)).0), []).push(at)
  }

  for label, sharers in labels { found[label] = sharers }
  for at, column in columns { found[words.key(bracketed(column))] = [at] }
  for at, column in columns { found[words.key(column.name)] = [at] }
  found
}

// From "maturity" come "matured", "days to maturity" and so on. Some aren't English, which is
// harmless.
fn wordings(column: Column) -> List<Text> {
  name = core(column)
  stem = name.strip_suffix("ing") else name.strip_suffix("ity") else name.trim_suffix("e")
  var all = ["", "s", "e", "es", "ed", "ing", "ity"].map(ending => "{stem}{ending}")
  all.extend(["mean {name}", "average {name}"])
  if name == "yield" { all.push("yielder") }
  if name == "height" { all.extend(["plant height", "crop height"]) }

  // A wording can say more than the heading does, but mustn't be that of a different column.
  (label, unit) = results.split_label(bracketed(column))
  is_plain = words.key(label) == name
  is_timing = Quality.timing.suits(column)
  if is_timing or (is_plain and unit.is_empty()) { all.extend(["days to {name}", "{name} date"]) }
  if is_timing or not is_plain { return all }
  all.push("{name} content")
  if unit.is_empty() or unit[0].is_digit() or unit.contains("score") { all.push("{name} score") }
  if name == "yield" { all.extend(["grain yield", "seed yield", "tuber yield"]) }
  all
}
