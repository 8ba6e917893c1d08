// Which column a sentence means, by its heading or by a word such as "taller".
import ./results { Column }
import ./words

// What a word of comparison is about. "Higher" can be about anything.
pub table Quality | description: Str {
  anything        | "a measure, as in “in yield”"
  yield           | "a column for yield"
  height          | "a column for height"
  timing          | "a column of dates or days"
}

const day_words = ["date", "day", "days", "d", "das", "dap", "doy"]
const stages = ["heading", "flowering", "anthesis", "silking", "maturity", "ripening", "emergence"]

// Returns a heading without its unit, and without the words that add nothing to it. So "Grain
// yield" is "yield", but "Straw yield" is a measure of its own.
fn core(column: Column) -> Text {
  label = words.key(results.split_label(column.name).0)
  match label.trim_prefix("days to ")
      .trim_suffix(" date")
      .trim_suffix(" content")
      .trim_suffix(" score") {
    "grain yield" | "seed yield" | "tuber yield" => "yield"
    "plant height" | "crop height" => "height"
    other => other
  }
}

// Whether the word can be used of a column that the sentence names.
pub fn Quality.suits(self, column: Column) -> Bool {
  heading = words.of(column.name)
  match self {
    :anything => true
    :yield => heading.has("yield")
    :height => heading.has("height") or heading.has("length")

    // A maturity score doesn't count, since nothing says which end of it is early.
    :timing => column.holds_dates
      or heading.any(word => day_words.has(word))
      or stages.has(heading.join(" "))
  }
}

// Whether the word means this column when the sentence names none.
pub fn Quality.implies(self, column: Column) -> Bool {
  match self {
    :anything => false
    :yield | :height => core(column) == @name
    :timing => @suits(column)
  }
}

// Returns each way to name a column, with the columns that it could mean. A heading means just its
// own column, even if it's also a way to shorten another's.
pub fn phrases(columns: [Column]) -> Map<Text, List<Size>> {
  var found = Map<Text, List<Size>>(), labels = Map<Text, List<Size>>()
  for at, column in columns {
    for phrase in wordings(core(column)) { found.get_or_insert(phrase, []).push_unique(at) }
    labels.get_or_insert(words.key(results.split_label(column.name).0), []).push(at)
  }

  for label, sharers in labels { found[label] = sharers }
  for at, column in columns { found[words.key(column.name)] = [at] }
  found
}

// From "maturity" come "matured", "days to maturity" and so on. Some aren't English, which is
// harmless.
fn wordings(name: Str) -> List<Text> {
  stem = name.strip_suffix("ing") else name.strip_suffix("ity") else name.trim_suffix("e")
  var all = ["", "s", "e", "es", "ed", "ing", "ity"].map(ending => "{stem}{ending}")
  for prefix in ["days to", "mean", "average"] { all.push("{prefix} {name}") }
  for suffix in ["date", "content", "score"] { all.push("{name} {suffix}") }
  if name == "yield" {
    all.extend(["grain yield", "seed yield", "tuber yield", "yielder"])
  }

  if name == "height" { all.extend(["plant height", "crop height"]) }
  all
}
