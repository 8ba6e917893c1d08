// What the tests share: some trials, ways to check a text against one, and ways to word a text.
import system { FakeDisk }
import ./comparison { Comparison }
import ./explain
import ./judge { Verdict }
import ./reading { Reading }
import ./results { Results }
import ./results_csv
import ./review
import ./sentences
import ./storage { Paths }
import ./vocabulary { Vocabulary }

pub const trial_csv = """
  Variety,Yield (t/ha),Height (cm),Heading,Protein (%)
  Avalon,9.45,88,2026-06-02,11.2
  Brio,9.10,95,2026-06-06,12.4
  Cora,8.92,81,2026-06-03,NA
  KWS Dune,8.40,90,2026-06-09,11.5
  Trial mean,8.9675,88.5,2026-06-05,11.7
  LSD (5%),0.35,4,2,0.5
  CV%,3.1,2.2,,1.9
  """

// A trial with nothing missing, no mean and wider gaps.
pub const small_csv = """
  Variety,Yield (t/ha),Height (cm),Protein (%)
  Avalon,9.862,88.3,11.24
  Brio,9.417,95.0,12.41
  Cora,8.9,81.7,11.83
  LSD (5%),0.35,3.8,0.45
  """

// A trial with a control.
pub const control_csv = """
  Variety,Yield (t/ha),Height (cm),Heading,Protein (%)
  Avalon,9.862,88.3,2026-06-02,11.24
  Brio (C),9.417,95.0,2026-06-06,12.41
  Cora,9.288,81.7,2026-06-03,NA
  Dunlin,8.703,90.3,2026-06-09,11.52
  LSD (5%),0.35,3.8,2,0.45
  """

pub const demo_csv: Str = embed "../demo/results.csv"

pub fn results_of(text: Str) -> Results {
  results_csv.parse(text) catch e { panic("{e.reason}") }
}

pub fn trial() -> Results { results_of(trial_csv) }

pub fn small_trial() -> Results { results_of(small_csv) }

pub fn control_trial() -> Results { results_of(control_csv) }

// That trial with nothing missing.
pub fn full_trial() -> Results { corrected(control_csv, "NA", "11.83") }

// The demo's table, with two cells that can't be read.
pub fn unreadable_csv() -> Text {
  corrected_csv(corrected_csv(demo_csv, "81.7", "81.7a"), "11.52", "high")
}

// Returns a table with one piece replaced. A bare `replace` would do nothing if the piece weren't
// there, and the test would go on with the wrong table.
pub fn corrected_csv(csv: Str, before: Str, after: Str) -> Text {
  if not csv.contains(before) { panic("the table doesn't have {before}") }
  csv.replace(before, after)
}

pub fn corrected(csv: Str, before: Str, after: Str) -> Results {
  results_of(corrected_csv(csv, before, after))
}

// A generated result. There are few of them, so that ties are common.
pub type Tenths = Int where 0 <= it <= 6

pub fn files() -> Paths { Paths { report: "report.txt", results: "results.csv" } }

pub fn trial_disk() -> FakeDisk {
  var disk = FakeDisk.new()
  disk.files["results.csv"] = copy trial_csv.bytes
  disk
}

pub fn verdicts_on(text: Str, loaded: Results) -> List<Verdict> {
  review.findings(text, loaded).map(finding => finding.verdict())
}

// Returns the lines that explain the first sentence to have a verdict.
pub fn explanation(text: Str, loaded: Results) -> List<(Verdict, Text)> {
  explain.lines(review.findings(text, loaded)[0], loaded)
}

// Returns the words of the explanation's first line.
pub fn why(text: Str, loaded: Results) -> Text { explanation(text, loaded)[0].1 }

// Writes a comparison briefly, as in "Avalon higher Brio+Cora: Yield".
pub fn brief(read: Comparison, loaded: Results) -> Text {
  rivals: Text = match read.stated.rivals {
    :named(rows) => rows.map(row => loaded.rows[row].name).join("+")
    :each_other => "each other"
    :all_others => "all"
  }

  subjects = read.stated.subjects.map(row => loaded.rows[row].name).join("+")
  denial = if read.stated.is_negated { "NOT " } else { "" }
  measure = results.split_label(loaded.columns[read.column].name).0
  "{subjects} {denial}{read.stated.relation.name} {rivals}: {measure}"
}

// A claim that can't be read is "?".
fn brief_reading(found: Reading, loaded: Results) -> Text {
  match found.meaning {
    :clear(read) => brief(read, loaded)
    :unclear(_) => "?"
  }
}

// Returns each claim in the first sentence, apart from everyday comparisons.
pub fn claims_in(text: Str, loaded: Results) -> List<Text> {
  sentence = sentences.split(text, Vocabulary.new(loaded))[0]
  reading.read(text, sentence.tokens, loaded).map(found => brief_reading(found, loaded))
}

// How each claim in a text was read, and whether the text as a whole passes.
pub data Outcome { claims: List<Text>, passes: Bool }

pub fn outcome(text: Str, loaded: Results) -> Outcome {
  found = review.findings(text, loaded)
  Outcome {
    claims: found.flat_map(
      finding => finding.checks.map(check => brief_reading(check.reading, loaded))
    ),
    passes: found.all(finding => finding.verdict() is :holds),
  }
}

// Returns every way to take one wording from each slot, in which bars part the wordings.
pub fn wordings(slots: [Str]) -> List<Text> {
  var texts: List<Text> = [""]
  for slot in slots {
    texts = texts.flat_map(start => slot.split('|').map(next => "{start}{next}"))
  }

  texts
}

// Returns the text as it is, and with a line break at each space in turn.
pub fn wrappings(text: Str) -> List<Text> {
  var all: List<Text> = [text]
  for at, byte in text.bytes {
    // A break after a colon makes a heading, and one before a dash makes an item of a list.
    if byte == ' ' and not text[..at].ends_with(":") and not text[at + 1..].starts_with("–") {
      all.push("{text[..at]}\n{text[at + 1..]}")
    }
  }

  all
}

// Returns the texts that pass, as they are or wrapped by hand.
pub fn passing(loaded: Results, texts: [Text]) -> List<Text> {
  texts.flat_map(text => wrappings(text)).filter(text => outcome(text, loaded).passes)
}
