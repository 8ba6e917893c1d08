// The author's text together with the results that it's checked against.
import ./dismissals { Marked }
import ./figures { Link }
import ./prose { Prose }
import ./results { Results }
import ./review { Finding }
import ./sentences
import ./vocabulary { Vocabulary }

// `text` is what's edited and saved. The offsets of sentences are in `prose`.
pub type Report {
  pub readonly text: Text,
  pub readonly prose: Frozen<Prose>,
  pub readonly loaded: Frozen<Results>,
  pub readonly findings: Frozen<List<Finding>>,
  pub readonly marked: Frozen<List<Marked>>,

  // What each figure showed before the last reload, if that changed it.
  pub readonly former_figures: Map<Link, Text> = Map(),

  // The wording of the sentences that were true of earlier results, and aren't of these.
  lapsed: Set<Text> = Set(),
}
  // The verdicts are never stale, and nor are the dismissals.
  claim @prose == Frozen.of(prose.of(@text)) and @prose.text == prose.without_marks(@text)
  claim @findings == Frozen.of(review.findings(@prose.text, @loaded))
  claim @marked
    == Frozen.of(dismissals.marked(@prose, sentences.split(@prose.text, Vocabulary.new(@loaded))))

pub fn Report.new(text: Str, take loaded: Results) -> Report {
  claim result.text == text

  unmarked = Frozen.of(prose.of(text))
  (findings, marked) = checked(unmarked, loaded)
  Report { text, prose: unmarked, loaded: Frozen.of(loaded), findings, marked }
}

// Splitting the text is most of the work of a key, so it's done once for both.
fn checked(unmarked: Prose, loaded: Results) -> (Frozen<List<Finding>>, Frozen<List<Marked>>) {
  all = sentences.split(unmarked.text, Vocabulary.new(loaded))
  (
    Frozen.of(review.findings_in(unmarked.text, all, loaded)),
    Frozen.of(dismissals.marked(unmarked, all)),
  )
}

// Replaces the text between two offsets.
pub fn Report.splice(edit self, start: Size, end: Size, inserted: Str) {
  require start <= end <= @text.size

  // The text on either side stays as it was, and so do the results.
  claim @text == (old @text).bytes[..start] + inserted.bytes + (old @text).bytes[end..]
  claim @loaded == old @loaded

  @text = "{@text[..start]}{inserted}{@text[end..]}"
  @prose = Frozen.of(prose.of(@text))
  (@findings, @marked) = checked(@prose, @loaded)
}

pub fn Report.reload(edit self, take corrected: Results) {
  // The new results take over, and not a byte of the report changes.
  claim @text == old @text and @loaded == Frozen.of(corrected)

  var lapsed = copy @lapsed
  for finding in @findings {
    if finding.verdict() is :holds { lapsed.add(@written(finding)) }
  }

  @former_figures = changed_figures(@prose.text, @loaded, corrected)
  (@findings, @marked) = checked(@prose, corrected)
  @loaded = Frozen.of(corrected)
  failing = @findings.filter(finding => finding.verdict() is not :holds)
  @lapsed = lapsed.intersection(Set.of(failing.map(finding => "{@written(finding)}")))
}

fn changed_figures(text: Str, before: Results, after: Results) -> Map<Link, Text> {
  var changed = Map<Link, Text>()
  for piece in figures.pieces(text) {
    link = piece.link else continue
    former = link.shown(before)
    if former != link.shown(after) { changed[link] = former }
  }

  changed
}

// Returns the sentences that need the author's attention, the most urgent first.
pub fn Report.problems(self) -> List<Finding> {
  // A sentence is listed exactly when it doesn't pass and isn't dismissed.
  claim every finding in @findings {
    result.has(finding) == (finding.verdict() is not :holds and not @is_dismissed(finding))
  }

  claim every finding in result { @findings.has(finding) }

  // No mark hides a false claim or a broken link, and without a mark nothing is hidden.
  claim every finding in @findings {
    if finding.verdict() is :untrue
        or finding.has_broken_link
        or (finding.verdict() is :uncheckable and @prose.marks.is_empty()) {
      result.has(finding)
    }
  }

  // Nor does one hide a missing figure, result or threshold.
  claim every finding in @findings { finding.is_supplied(@loaded) or result.has(finding) }

  @findings
    .filter(finding => finding.verdict() is not :holds and not @is_dismissed(finding))
    .sorted_by(finding => @place_on_list(finding))
}

pub fn Report.is_dismissed(self, finding: Finding) -> Bool {
  @marked_at(finding.start) is not none and finding.can_be_dismissed(@loaded)
}

// Whether the character at an offset is in a dismissed sentence, which needn't have a claim.
pub fn Report.is_dismissed_at(self, at: Size) -> Bool {
  sentence = @marked_at(at) else return false
  @is_dismissed(@finding_at(sentence.start) else return true)
}

fn Report.marked_at(self, at: Size) -> Marked? {
  sentence = try @marked.get(@marked.partition_point(each => each.end <= at))
  if sentence.start <= at { sentence } else { none }
}

pub fn Report.finding_at(self, at: Size) -> read Finding? {
  finding = try @findings.get(@findings.partition_point(each => each.end <= at))
  if finding.start <= at { finding } else { none }
}

// What a reload has broken comes before what was already wrong, and false before uncheckable.
fn Report.place_on_list(self, finding: Finding) -> (Bool, Bool) {
  (not @was_true(finding), finding.verdict() is not :untrue)
}

fn Report.written(self, finding: Finding) -> Str { @prose.text[finding.start..finding.end] }

// Whether this sentence, as it's now worded, was true until a reload.
pub fn Report.was_true(self, finding: Finding) -> Bool { @lapsed.has(@written(finding)) }

// Returns a sentence on one line, as its readers will see it.
pub fn Report.wording(self, finding: Finding) -> Text {
  figures.render(@written(finding), @loaded).words().list().join(" ")
}

pub fn Report.status(self, finding: Finding) -> Str {
  match finding.verdict() {
    :holds => "true"
    :untrue => if @was_true(finding) { "no longer true" } else { "not true" }
    :uncheckable => if @was_true(finding) { "no longer checkable" } else { "uncheckable" }
  }
}
