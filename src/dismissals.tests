import ./app { App }
import ./trial { trial }
import ./vocabulary { Vocabulary }

// Returns the sentences that are marked, with @ for a mark.
fn texts(text: Str) -> List<Text> {
  unmarked = prose.of(text.replace("@", prose.mark))
  all = sentences.split(unmarked.text, Vocabulary.new(trial()))
  marked(unmarked, all).map(each => unmarked.text[each.start..each.end])
}

test "a mark belongs to the sentence that it's in or straight after" {
  expect texts("One.@ Two. Three@") == ["One.", "Three"]
  expect texts("Title@\nOne @and@ two. Three.") == ["Title", "One and two."]
  expect texts("“One.”@ Two?!@(Three.)") == ["One.”", "Two?!"]
}

test "the mark of a sentence that was erased doesn't pass to another" {
  expect texts(each("@", "One. @ Three.", "One. @Three.", "One.\n@\nThree.", "@Three.")) == []
}

const scraps: List<Str> = [
  "Cora beat Brio",
  "Avalon outyielded Brio",
  "Brio outyielded Avalon",
  "So did Cora",
  "It beat",
  " by",
  "0.4",
  `{Cora | Protein (%) | 1}`,
  `{`,
  "|",
  ".",
  ". ",
  ". ",
  "?",
  ")",
  "é",
  " ",
  "\n",
  "\r\n",
  "\n\n",
  "\n- ",
]

test "Ctrl-D changes one sentence's dismissal and nothing else" (
  picks: List<u8>,
  places: List<u8>,
) {
  text = picks.first_items(20).map(pick => scraps[pick % scraps.size]).join("")
  var app = App.new(text, trial(), :unreadable(""))
  plain = copy app.editor.report
  for place in places.first_items(6) {
    if plain.findings.is_empty() { break }
    chosen = plain.findings[place % plain.findings.size]
    before = app.editor.report.problems()
    app.editor.move_to(app.editor.report.prose.to_report(chosen.start))
    app.toggle_dismissal()

    report = app.editor.report
    expect report.text.replace(prose.mark, "") == text and report.findings == plain.findings
    after = report.problems()
    for finding in plain.findings {
      flips = finding == chosen
        and finding.verdict() is :uncheckable
        and not finding.has_broken_link
        and finding.missing.is_empty()
      expect (after.has(finding) != before.has(finding)) == flips
    }
  }
}
