// What's left of a link must never reach a reader unnoticed. These tests look at the printed text,
// so they don't depend on how a link was damaged.
import ./figures
import ./review
import ./trial { outcome, trial }

const link = `{Avalon | Yield (t/ha) | 1}`

test "after any one slip, a link either shows a figure or doesn't pass" {
  (before, after) = each(("", ""), ("It gave ", " t/ha."), ("{link}\n", ". Brio was the tallest."))
  loaded = trial()
  for at in 0..link.size {
    for slip in ["", "\n", "\r\n", "\n\n", "\n- ", "\n> ", ". ", "|", `{`, `}`, "9"] {
      for kept in [at, at + 1] {
        text = "{before}{link[..at]}{slip}{link[kept..]}{after}"
        printed = figures.render(text, loaded)
        if outcome(text, loaded).passes {
          expect not printed.contains("Avalon") and not printed.contains("Yield")
        }
      }
    }
  }
}

const scraps: List<Str> = [
  link,
  `{`,
  `}`,
  "|",
  "Brio ",
  "fell ",
  "é",
  "(",
  ")",
  ". ",
  " ",
  "\n",
  "\r\n",
  "\n\n",
  "\n \t\n",
  "\n* ",
]

// Counts the braces that share a paragraph with a bar.
fn stray_braces(printed: Str) -> Int {
  paragraphs = printed.lines().map(line => line.trim()).join("\n").split_text("\n\n").list()
  paragraphs.filter(each => each.has('|')).sum(each => each.count(`{`) + each.count(`}`))
}

test "just the sentences are listed whose braces share a paragraph with a bar" (picks: List<u8>) {
  text = picks.map(pick => scraps[pick % scraps.size]).join("")
  loaded = trial()
  listed = review.findings(text, loaded)
    .filter(finding => finding.verdict() is :uncheckable)
    .map(finding => figures.render(text[finding.start..finding.end], loaded))
    .map(printed => printed.count(`{`) + printed.count(`}`))
  expect not listed.has(0) and listed.sum() == stray_braces(figures.render(text, loaded))
}

test "a broken link doesn't hide a false claim, or spoil the next sentence" {
  text = `Brio gave {Brio | Yield}, but Cora had a higher yield than Avalon. Brio was the tallest.`
  expect review.findings(text, trial()).map(finding => (finding.verdict(), finding.has_broken_link))
    == [(:untrue, true), (:holds, false)]
}
