// Checks every sentence of a report against the results.
import ./figures { Link }
import ./informal
import ./judge { Verdict }
import ./margins
import ./reading { Meaning, Reading }
import ./results { Results }
import ./sentences { Sentence }
import ./vocabulary { Vocabulary }

pub data Check { reading: Reading, verdict: Verdict }

// A sentence that has a claim, a figure that the results can't supply, or a broken link.
pub data Finding {
  start: Size,
  end: Size,
  checks: List<Check>,
  missing: List<Link>,
  has_broken_link: Bool,
}

pub fn Finding.verdict(self) -> Verdict {
  // A sentence passes only if all of it does, and a false claim is never hidden by a doubt.
  claim (result is :holds)
    == (@missing.size == 0
      and not @has_broken_link
      and every check in @checks { check.verdict is :holds })
  claim (result is :untrue) == any check in @checks { check.verdict is :untrue }

  if @checks.any(check => check.verdict is :untrue) { return :untrue }
  if @missing.is_empty()
      and not @has_broken_link
      and @checks.all(check => check.verdict is :holds) {
    :holds
  } else {
    :uncheckable
  }
}

// The results have each of its figures, and all that's needed by each claim that was read.
pub spec fn Finding.is_supplied(self, loaded: Results) -> Bool {
  @missing.size == 0 and every check in @checks {
    if check.reading.meaning is :clear(found) and loaded.columns.get(found.column) is some(column) {
      judge.is_supplied(found.stated, loaded.rows, column)
    }
  }
}

// A threshold counts as a result here.
fn Finding.lacks_result(self, loaded: Results) -> Bool {
  claim result == not @is_supplied(loaded)

  not @missing.is_empty()
    or @checks.any(
      check => check.reading.meaning is :clear(found)
        and found.stated.lacks_result(loaded.rows, loaded.columns[found.column])
    )
}

// What keeps a sentence from being dismissed. None of these is ever a false alarm. They go from the
// quickest to look for to the slowest, and the last that applies is the one that Ctrl-D goes by.
pub type Obstacle = broken_link | false_claim | missing_result

fn Finding.has(self, obstacle: Obstacle, loaded: Results) -> Bool {
  match obstacle {
    :broken_link => @has_broken_link
    :false_claim => @verdict() is :untrue
    :missing_result => @lacks_result(loaded)
  }
}

pub fn Finding.can_be_dismissed(self, loaded: Results) -> Bool {
  not Obstacle.all.any(obstacle => @has(obstacle, loaded))
}

pub fn Finding.chief_obstacle(self, loaded: Results) -> Obstacle? {
  // Ctrl-D and the list never disagree.
  claim if @can_be_dismissed(loaded) returns is_allowed { (result is none) == is_allowed }

  Obstacle.all.last_where(obstacle => @has(obstacle, loaded))
}

fn verdict_on(meaning: Meaning, loaded: Results) -> Verdict {
  claim if meaning is :unclear(_) { result is :uncheckable }
  claim if meaning is :clear(found) {
    result
      == margins.verdict(found.stated, found.margins, loaded.rows, loaded.columns[found.column])
  }

  match meaning {
    :clear(found) =>
      margins.verdict(found.stated, found.margins, loaded.rows, loaded.columns[found.column])
    :unclear(_) => :uncheckable
  }
}

pub fn findings(text: Str, loaded: Results) -> List<Finding> {
  findings_in(text, sentences.split(text, Vocabulary.new(loaded)), loaded)
}

// `all` has the text's sentences.
pub fn findings_in(text: Str, all: [Sentence], loaded: Results) -> List<Finding> {
  // Each claim is given the judge's verdict on these results.
  claim every finding in result {
    every check in finding.checks { check.verdict == verdict_on(check.reading.meaning, loaded) }
  }

  // Every sentence that compares a variety is given a verdict, whether or not it's in the table.
  claim every sentence in all {
    if reading.is_plainly_a_claim(sentence.tokens) {
      any finding in result { finding.start == sentence.start and finding.checks.size > 0 }
    }
  }

  // Every sentence with a figure that can't be shown is a finding.
  claim every sentence in all {
    every link in sentence.links {
      if link.figure(loaded) is none {
        any finding in result {
          finding.start == sentence.start and finding.missing.has(link)
        }
      }
    }
  }

  // No sentence passes if it has a brace of a broken link.
  claim every sentence in all {
    if any token in sentence.tokens { figures.broken_braces(text).has(token.start) } {
      any finding in result { finding.start == sentence.start and finding.has_broken_link }
    }
  }

  broken = figures.broken_braces(text)
  var found = List<Finding>(), follows_claim = false
  for sentence in all {
    readings = informal.read(text, sentence, loaded)
      + reading.read(text, sentence.tokens, loaded, follows_claim)
    checks =
      readings.map(read => Check { reading: read, verdict: verdict_on(read.meaning, loaded) })

    // A lone word may be the start of a name that has left the table, such as St. Ives.
    follows_claim = not checks.is_empty() or (follows_claim and sentence.tokens.size == 1)
    missing = sentence.links.filter(link => link.figure(loaded) is none)

    // Without this, the claim about missing figures needs the prover's longer search.
    prove every link in sentence.links {
      if link.figure(loaded) is none { missing.has(link) }
    }

    has_broken_link = sentence.tokens.any(token => broken.has(token.start))
    if not checks.is_empty() or not missing.is_empty() or has_broken_link {
      found.push(Finding {
        start: sentence.start,
        end: sentence.end,
        checks,
        missing,
        has_broken_link,
      })
    }
  }

  found
}
