import ./trial { trial, verdicts_on }

test "a sentence that echoes a claim is uncheckable" {
  other = each("Cora", "Elan", "101")
  echo = each(
    "So did {other}.",
    "{other} did the same.",
    "{other} did too.",
    "{other} was too.",
    "{other} did not.",
    "{other}, however, did not.",
    "In Norfolk, {other} did likewise.",
    "But not {other}.",
    "Nor did {other}.",
    "The same was true of {other}.",
  )
  expect verdicts_on("Avalon outyielded Brio. {echo}", trial()) == [:holds, :uncheckable]
  expect verdicts_on("Avalon lodged. {echo}", trial()).is_empty()
}

test "a short sentence that leans on the one before it isn't overlooked" {
  next = each("Cora did as well.", "It was also taller.")
  expect verdicts_on("Avalon outyielded Brio. {next}", trial()) == [:holds, :uncheckable]
}

test "a heading or a remark after a claim isn't an echo" {
  next = each(
    "Cora",
    "Cora lodged too.",
    "Cora did well.",
    "Sowing was not later than usual.",
    "Cora was the control.",
    "Cora and KWS Dune",
    "Cora was too tall.",
    "The same drill was used.",
    "Cora has a red chaff.",
  )
  expect verdicts_on("Avalon outyielded Brio.\n{next}", trial()) == [:holds]
}
