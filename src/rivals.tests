import ./trial { full_trial, verdicts_on }

test "a remark about the rival isn't checked on the subject" {
  text = each(
    "Avalon outyielded Dunlin, an earlier variety than Brio.",
    "Avalon outyielded Dunlin (an earlier variety than Brio).",
    "Avalon outyielded Brio, a lower protein variety than Cora.",
    "Avalon outyielded Cora and Dunlin, both earlier than the control.",
    "Avalon outyielded Dunlin, a later variety than Brio.",
  )
  expect verdicts_on(text, full_trial()) == [:uncheckable]
}
