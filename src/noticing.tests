import ./trial { claims_in, trial }

test "a sentence that isn't about varieties has no claims" {
  text = each(
    "Sowing was later than usual.",
    "It rained later.",
    "It was later than usual.",
    "In this trial yields were higher.",
    "More than half of the plots were resown later.",
    "Yields were more than 2 t/ha down.",
    "The latest rain fell in summer.",
    "Avalon is a new variety.",
    "Elan is a new variety.",
    "Harvest at Cambridge was later than planned.",
    "There was more rain in June.",
    "The trial was sown on 5 October 2025, later than planned.",
    "The latest figures are in Appendix 2.",
    "We saw the highest temperatures in July.",
  )
  expect claims_in(text, trial()).is_empty()
}

test "every word of comparison is noticed when a pronoun or a noun stands for the variety" {
  subject = each("It", "They", "This variety", "The control")
  predicate = each(
    "was taller",
    "was also later",
    "yielded more",
    "had less protein",
    "was similar",
    "was the latest",
  )
  expect claims_in("{subject} {predicate}.", trial()) == ["?"]
}

test "a claim is still noticed when all its varieties have left the table" {
  text = each(
    "Elan outyielded Fife.",
    "Elan was the tallest.",
    "101 was the tallest.",
    "x7 was similar to x8.",
    "Elan was earlier than Fife.",
    "It was the latest.",
    "Elan was later than usual.",
    "Elan yielded more than 9 t/ha.",
    "Yield was higher in x7.",
  )
  expect claims_in(text, trial()) == ["?"]
}

test "a claim is still noticed when its measure has left the table as well" {
  text = each(
    "101 had the highest oil.",
    "The lowest oil came from landrace.",
    "x7 and x8 had similar oil contents.",
    "Elan had the highest disease score.",
  )
  expect claims_in(text, trial()) == ["?"]
}
