import ./trial { full_trial, outcome, verdicts_on, wordings }

test "a remark about the rival isn't checked on the subject" {
  text = each(
    "Avalon outyielded Dunlin, an earlier variety than Brio.",
    "Avalon outyielded Dunlin (an earlier variety than Brio).",
    "Avalon outyielded Brio, a lower protein variety than Cora.",
    "Avalon outyielded Cora and Dunlin, both earlier than the control.",
    "Avalon outyielded Dunlin, a later variety than Brio.",
    "Avalon outyielded Dunlin, drilled late, an earlier variety than Brio.",
    "Avalon outyielded Dunlin (8.7 t/ha and earlier than Brio).",
    "Avalon outyielded Cora and Dunlin, and both, however, were earlier than Brio.",
    "Avalon yielded more than Dunlin, earlier than Brio, and lodged.",
    "Brio outyielded Dunlin and the tallest variety.",
  )
  expect verdicts_on(text, full_trial()) == [:uncheckable]
}

// Each remark is about Dunlin. Only the first claim can be about Avalon, and that never names Brio.
test "however a remark on the rival is worded or set off, it's read as the rival's or not at all" {
  opening = each(
    "Avalon outyielded Dunlin",
    "Avalon outyielded Dunlin (8.7 t/ha)",
    "Avalon outyielded Dunlin, at 8.7 t/ha",
    "Avalon outyielded Dunlin by 1.2 t/ha",
    "Avalon outyielded Cora and Dunlin",
    "Avalon did not outyield Dunlin",
    "Avalon was outyielded by Dunlin",
    "Avalon was higher yielding than Dunlin",
    "Avalon was similar in yield to Dunlin",
    "Avalon had a higher yield than Dunlin",
    "Avalon lodged but yielded more than Dunlin in 2026",
    "Avalon was drilled beside Dunlin",
    "Avalon was drilled beside Elan",
  )
  remarks = wordings([
    "|also |both ",
    "an earlier variety than Brio|a much earlier variety than Brio|a lower protein variety than Brio|a higher yielder than Brio|a taller and earlier variety than Brio|a similar variety to Brio in height|not an earlier variety than Brio|with less protein than Brio|outyielded by Brio|the earliest variety|one of the earliest",
  ])
  framed = [
    "_, R.",
    "_, R, and lodged.",
    "_, R, and taller than Cora.",
    "_ (R).",
    "_ – R.",
    "_: R.",
  ].flat_map(frame => remarks.map(remark => frame.replace("R", remark)))
  bare = wordings(["_, |_ – ", "|4 days |both ", "earlier than Brio."])
    + wordings(["_ (", "|headed ", "earlier than Brio)", ".| and taller than Cora."])
    + wordings(["_", ", and|, but|;", " both were earlier than Brio."])

  loaded = full_trial()
  misread = (framed + bare)
    .map(wording => wording.replace("_", opening))
    .filter(
      text => outcome(text, loaded).claims.any(
        read => read.starts_with("Avalon") and (read.contains("Brio") or read.contains("all:"))
      )
    )
  expect misread == []
}

// Otherwise a reader that doubted every second claim would pass the tests above.
test "a sentence can still go on about its subject" {
  text = each(
    "Avalon outyielded Dunlin, and was earlier than Brio.",
    "Avalon outyielded Dunlin, headed earlier than Brio and was taller than Cora.",
    "Avalon outyielded Dunlin, having a higher yield than Brio.",
    "Avalon outyielded Dunlin (and was earlier than Brio).",
    "Avalon outyielded Dunlin, though shorter than Brio.",
    "Avalon was taller than Cora, earlier than Brio and higher yielding than Dunlin.",
    "Avalon was taller than Cora, 4 days earlier than Brio, and had the highest yield.",
    "Avalon was taller than Cora but, in 2026, shorter than Brio.",
    "Avalon was taller than Cora and an earlier variety than Brio.",
    "Avalon had a higher yield than Brio, a lower protein than Cora and an earlier heading than Dunlin.",
    "Avalon yielded 0.4 t/ha more than Brio, 0.6 t/ha more than Cora and 1.2 t/ha more than Dunlin.",
    "Avalon had the highest yield, 0.4 t/ha more than Brio.",
    "Avalon, an earlier variety than Brio, outyielded Dunlin.",
    "Avalon and Cora outyielded Dunlin, and both were earlier than Brio.",
    "Avalon and Cora lodged, but both outyielded Dunlin.",
  )
  expect verdicts_on(text, full_trial()) == [:holds]
}
