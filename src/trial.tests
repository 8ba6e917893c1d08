// The trial that most tests share.
import system { FakeDisk }
import ./comparison { Comparison }
import ./judge { Verdict }
import ./results { Results }
import ./results_csv
import ./review

pub const trial_csv = """
  Variety,Yield (t/ha),Height (cm),Heading,Protein (%)
  Avalon,9.45,88,2026-06-02,11.2
  Brio,9.10,95,2026-06-06,12.4
  Cora,8.92,81,2026-06-03,NA
  KWS Dune,8.40,90,2026-06-09,11.5
  Trial mean,8.9675,88.5,2026-06-05,11.7
  LSD (5%),0.35,4,2,0.5
  CV%,3.1,2.2,,1.9
  """

// A trial with nothing missing, no mean and wider gaps.
pub const small_csv = """
  Variety,Yield (t/ha),Height (cm),Protein (%)
  Avalon,9.862,88.3,11.24
  Brio,9.417,95.0,12.41
  Cora,8.9,81.7,11.83
  LSD (5%),0.35,3.8,0.45
  """

// A trial with a control.
pub const control_csv = """
  Variety,Yield (t/ha),Height (cm),Heading,Protein (%)
  Avalon,9.862,88.3,2026-06-02,11.24
  Brio (C),9.417,95.0,2026-06-06,12.41
  Cora,9.288,81.7,2026-06-03,NA
  Dunlin,8.703,90.3,2026-06-09,11.52
  LSD (5%),0.35,3.8,2,0.45
  """

pub fn control_trial() -> Results { results_of(control_csv) }

// Returns that trial with one piece of its CSV replaced.
pub fn control_trial_with(before: Str, after: Str) -> Results {
  if not control_csv.contains(before) { panic("the trial doesn't have {before}") }
  results_of(control_csv.replace(before, after))
}

// That trial with nothing missing.
pub fn full_trial() -> Results { control_trial_with("NA", "11.83") }

pub fn verdicts_on(text: Str, loaded: Results) -> List<Verdict> {
  review.findings(text, loaded).map(finding => finding.verdict())
}

pub fn results_of(text: Str) -> Results {
  results_csv.parse(text) catch e { panic("{e.reason}") }
}

pub fn trial() -> Results { results_of(trial_csv) }

// Returns the trial with one piece of its CSV replaced.
pub fn corrected(before: Str, after: Str) -> Results {
  if not trial_csv.contains(before) { panic("the trial doesn't have {before}") }
  results_of(trial_csv.replace(before, after))
}

// Writes a comparison briefly, as in "Avalon higher Brio+Cora: Yield".
pub fn brief(read: Comparison, loaded: Results) -> Text {
  rivals: Text = match read.stated.rivals {
    :named(rows) => rows.map(row => loaded.rows[row].name).join("+")
    :each_other => "each other"
    :all_others => "all"
  }

  subjects = read.stated.subjects.map(row => loaded.rows[row].name).join("+")
  denial = if read.stated.is_negated { "NOT " } else { "" }
  measure = results.split_label(loaded.columns[read.column].name).0
  "{subjects} {denial}{read.stated.relation.name} {rivals}: {measure}"
}

// How each claim in a text was read, and whether the text as a whole passes.
pub data Outcome { claims: List<Text>, passes: Bool }

pub fn outcome(text: Str, loaded: Results) -> Outcome {
  found = review.findings(text, loaded)
  Outcome {
    claims: found.flat_map(finding => finding.checks.map(check => match check.reading.meaning {
      :clear(read) => brief(read, loaded)
      :unclear(_) => "?"
    })),
    passes: found.all(finding => finding.verdict() is :holds),
  }
}

pub fn trial_disk() -> FakeDisk {
  var disk = FakeDisk.new()
  disk.files["results.csv"] = copy trial_csv.bytes
  disk
}
