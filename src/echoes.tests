import ./trial { claims_in, outcome, trial, verdicts_on }

test "a sentence that echoes a claim is uncheckable" {
  other = each("Cora", "Elan", "101")
  echo = each(
    "So did {other}.",
    "{other} did the same.",
    "{other} did too.",
    "{other} was too.",
    "{other} did not.",
    "{other}, however, did not.",
    "In Norfolk, {other} did likewise.",
    "But not {other}.",
    "Nor did {other}.",
    "The same was true of {other}.",
  )
  expect verdicts_on("Avalon outyielded Brio. {echo}", trial()) == [:holds, :uncheckable]
  expect verdicts_on("Avalon lodged. {echo}", trial()).is_empty()
}

test "a short sentence that leans on the one before it isn't overlooked" {
  next = each("Cora did as well.", "It was also taller.")
  expect verdicts_on("Avalon outyielded Brio. {next}", trial()) == [:holds, :uncheckable]
}

test "a heading or a remark after a claim isn't an echo" {
  next = each(
    "Cora",
    "Cora lodged too.",
    "Cora did well.",
    "Sowing was not later than usual.",
    "Cora was the control.",
    "Cora and KWS Dune",
    "Cora was too tall.",
    "The same drill was used.",
    "Cora has a red chaff.",
  )
  expect verdicts_on("Avalon outyielded Brio.\n{next}", trial()) == [:holds]
}

const echoes: List<Str> = [
  "Cora did the same",
  "Cora did likewise",
  "Cora did so",
  "Cora did too",
  "Cora did as well",
  "Cora also did",
  "Cora did not",
  "Cora didn't",
  "Cora too",
  "so did Cora",
  "as did Cora",
  "likewise Cora",
  "Cora followed suit",
  "the same was true of Cora",
  "the same went for Cora",
  "this also applied to Cora",
  "this was not the case for Cora",
  "the reverse was true for Cora",
]

test "however a claim is extended or withdrawn later in its sentence, it's in doubt" {
  claimed = each("Avalon outyielded Brio", "Avalon outyielded Brio, which lodged")
  sequel = each(
    echoes + [
      "Cora did by 0.2 t/ha",
      "Cora did in 2026",
      "Cora did in protein",
      "Cora matched it",
      "did the same to Cora",
      "repeated this for protein",
      "the gap was not significant",
      "it was a fluke",
      "Cora did the same when it lodged",
    ]
  )
  joiner = each(", and ", ", but ", "; ")
  ending = each(".", "; KWS Dune was the shortest.")
  expect claims_in("{claimed}{joiner}{sequel}{ending}", trial())[0] == "?"
}

test "whatever echoes a claim in its own sentence does so as the next one too" {
  echoed = each(
    echoes + ["so too did Cora", "this was also true of Cora", "and Cora", "but not significantly"]
  )
  sentence = "{echoed[..1].upper_ascii()}{echoed[1..]}".replace("Cora", each("Cora", "Elan"))
  expect outcome("Avalon outyielded Brio. {sentence}.", trial()).claims
    == ["Avalon higher Brio: Yield", "?"]
}
