import ./report { Report }
import ./trial { control_csv, corrected, full_trial, verdicts_on, wordings }

test "a denial is read across “however”" {
  (text, verdict) = each(
    ("Avalon did not, however, outyield Brio.", "untrue"),
    ("Brio did not, however, have the highest protein.", "untrue"),
    ("Brio did not, however, outyield Avalon.", "holds"),
  )
  expect verdicts_on(text, full_trial()).map(found => found.name) == [verdict]
}

test "an interrupted denial is listed when a reload makes it false" {
  var report =
    Report.new("Avalon did not, however, outyield Brio.", corrected(control_csv, "9.862", "9.7"))
  expect report.problems().is_empty()
  report.reload(full_trial())
  expect report.problems().map(finding => report.status(finding)) == ["no longer true"]
}

test "a false denial doesn't pass with an interruption such as “on average”" {
  text = each(
    "Brio was not, on average, taller than Cora.",
    "Avalon did not, in 2026, outyield Brio.",
    "Avalon has not yet outyielded the control.",
    "Avalon has in no year, on average, outyielded Brio.",
    "Avalon is no longer, on average, taller than Cora.",
    "The results do not so far show that Cora lodged and Avalon outyielded Brio.",
  )
  expect verdicts_on(text, full_trial()) == [:uncheckable]
}

test "the “not” of an exception isn't given to the next claim" {
  text = "Brio outyielded Dunlin but not Cora{each(" and Avalon was", ", however,")} the tallest."
  expect verdicts_on(text, full_trial()) == [:uncheckable]
}

// X and Y are varieties, and each ~ is a space where something can interrupt.
const denied_claims: List<Str> = [
  "X~did~not~outyield~Y.",
  "X didn't~significantly~outyield Y~in 2026.",
  "X did not in 2026~outyield Y.",
  "X has~not~outyielded Y.",
  "X was not~outyielded~by Y.",
  "X was~not~taller~than Y.",
  "X was no~earlier than Y.",
  "X was~not~the tallest.",
  "X was not~among the earliest.",
  "X did not~have~the highest protein.",
  "X did not~yield~more than Y.",
  "X has not~headed~earlier than Y.",
  "X and Y were not~similar~in yield.",
  "Neither X~nor Y~was~the tallest.",
  "X's yield~was not~higher than Y's.",
  "The yield was~not~higher in X than in Y.",
  "X lodged but did not~outyield Y.",
  "X, which did not~outyield Y, lodged.",
  "X was not taller than Y~and earlier than Y.",
  "Avalon outyielded X, which was not~taller than Y.",
  "X outyielded Dunlin but not~Y.",
  "The results do not~clearly show that X outyielded Y.",
  "X has never~outyielded Y.",
]

// Returns each interrupted sentence whose verdict isn't that of the plain one, with that verdict.
fn changed_by(interruption: Str) -> List<(Text, Text)> {
  loaded = full_trial()
  var changed = List<(Text, Text)>()
  for (x, y) in [("Avalon", "Brio"), ("Brio", "Avalon"), ("Brio", "Cora"), ("Cora", "Dunlin")] {
    for wording in denied_claims {
      pieces = wording.replace("X", x).replace("Y", y).split('~').map(piece => "{piece}")
      plain = verdicts_on(pieces.join(" "), loaded)
      for at in 1..pieces.size {
        text = "{pieces[..at].join(" ")}{interruption}{pieces[at..].join(" ")}"
        found = verdicts_on(text, loaded)
        if found != plain {
          changed.push((text, found.map(verdict => verdict.name).join(" ")))
        }
      }
    }
  }

  changed
}

test "“however” makes no difference to a denial, wherever it stands" {
  expect changed_by(each(", however, ", ",\nhowever, ")) == []
}

test "an interruption leaves a denial's verdict alone, or makes it uncheckable" {
  interruption = each(
    wordings([", ", "on average|in 2026|in Norfolk|at 88 cm|therefore|though|as yet|so far", ", "])
      + wordings([", ", "in 2025 and in 2026|although drilled early|but Cora did|like Cora", ", "])
      + wordings([" ", "yet|as yet|so far|(on average)|– on average –|however,|in 2026,", " "])
      + wordings([", however", " |, yet |, in 2026, "])
  )
  expect changed_by(interruption).filter(((_, verdict)) => verdict != "uncheckable") == []
}

// Otherwise a reader that doubted every “not” would pass the test above.
test "a denial that's complete leaves the next claim alone" {
  text = each(
    "Brio outyielded Dunlin but not Cora.",
    "Brio did not outyield Avalon, yet had the highest protein.",
    "Brio did not outyield Avalon, however, Cora was the shortest.",
    "Avalon did not lodge yet outyielded Brio.",
    "Avalon did not lodge, however, and outyielded Brio.",
    "Avalon has no awns, yet outyielded Brio.",
    "Avalon is not a control but, in 2026, outyielded Brio.",
    "Avalon was not tall, but earlier than Brio.",
    "Avalon, which did not lodge, however, outyielded Brio.",
    "Avalon, which was not tested in 2025, however, outyielded Brio.",
    "Avalon, a variety with no awns, outyielded Brio.",
    "Brio outyielded Dunlin but not Cora, which was the shortest.",
    "Although it was not sprayed, the tallest variety was Brio.",
    "Cora did not lodge, and Avalon yielded more than Brio and more than Cora.",
    "Cora lodged but Avalon did not, and outyielded Brio.",
    "Cora lodged and Avalon did not, so Avalon outyielded Cora.",
    "Although fungicide was not applied, Brio, the control, outyielded Dunlin.",
    "The variety was not tested in 2025, however, Avalon outyielded Brio.",
    "There was no rain, and the results show that Avalon outyielded Brio.",
  )
  expect verdicts_on(text, full_trial()) == [:holds]
}
