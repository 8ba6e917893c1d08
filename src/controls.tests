import ./results { Results }
import ./trial { control_csv, control_trial, corrected, outcome, verdicts_on, why }

fn two_controls() -> Results { corrected(control_csv, "Dunlin", "Dunlin (Check)") }

fn no_control() -> Results { corrected(control_csv, "Brio (C)", "Brio") }

test "a control is a variety whose name ends in one of the marks" {
  marked = each("Brio (C)", "Brio (c)", "Brio(Control)", "Brio (CHECK)", "Brio (late) (C)")
  expect corrected(control_csv, "Brio (C)", marked).controls() == [1]
  other = each("Brio (C2)", "Brio C", "Brio (C) late", "Control", "Mean (control)", "Brío")
  expect corrected(control_csv, "Brio (C)", other).controls().is_empty()
}

// X is the control.
const mentions: List<Str> = [
  "Avalon outyielded X.",
  "X was taller than Avalon.",
  "X was outyielded by Avalon.",
  "X had the highest yield.",
  "The tallest was X.",
  "Avalon outyielded Cora, not X.",
  "Avalon outyielded Cora (not X).",
  "X's yield was lower than Avalon's.",
  "X lodged but was taller than Cora.",
  "Avalon and X outyielded Dunlin.",
  "X and Cora had similar yields.",
  "X, Cora and Avalon outyielded Dunlin.",
  "X, Cora, and Avalon outyielded Dunlin.",
  "Cora, X and Avalon outyielded Dunlin.",
  "Avalon outyielded Cora and X.",
  "Avalon outyielded Cora, X and Dunlin.",
  "Avalon outyielded Cora, X, and Dunlin.",
  "Avalon outyielded X, Cora and Dunlin.",
  "Cora did not outyield Avalon or X.",
  "Cora outyielded Dunlin but not X.",
  "Although Avalon outyielded Cora, X was the tallest.",
  "Although Avalon outyielded X, Cora was the shortest.",
  "Avalon outyielded X, which was the tallest.",
  "Avalon outyielded Cora. So did X.",
  "X was the best.",
]

test "the control is read just as its name would be" {
  wording = each(mentions)
  expect outcome(wording.replace("X", each("the control", "The control")), control_trial())
    == outcome(wording.replace("X", "Brio"), control_trial())
}

test "with no control or several, a claim about the control is uncheckable" {
  text = each(mentions).replace("X", "the control")
  expect verdicts_on(text, each(no_control(), two_controls())).has(:uncheckable)
}

test "the controls are a list of them all" {
  text =
    "Avalon outyielded the controls. Cora outyielded the controls. Avalon outyielded the control."
  expect verdicts_on(text, two_controls()) == [:holds, :untrue, :uncheckable]
  expect verdicts_on(text, control_trial()) == [:holds, :untrue, :holds]
  expect verdicts_on(
    text,
    each(no_control(), corrected(control_csv, "Dunlin,8.703", "Dunlin (Check),NA")),
  ) == [:uncheckable, :uncheckable, :uncheckable]
}

test "beside a name, the control is only a title" {
  text = each(
    "The control Cora was shorter than Avalon.",
    "The control variety Cora was shorter than Avalon.",
    "The control, Cora, was shorter than Avalon.",
    "The control (Cora) was shorter than Avalon.",
    "Cora, the control, was shorter than Avalon.",
    "Cora (the control) was shorter than Avalon.",
    "Cora was the control, and was shorter than Avalon.",
  )
  loaded = each(control_trial(), no_control(), two_controls())
  expect outcome(text, loaded).claims == ["Cora lower Avalon: Height"]
  expect verdicts_on("Avalon outyielded the controls Brio and Dunlin.", loaded) == [:holds]
  expect verdicts_on("Avalon outyielded Brio, the control, and Cora was the shortest.", loaded)
    == [:holds]
}

test "the control can be named after it" {
  text = "Avalon outyielded the control{each(", Brio,", " (Brio)")} and was taller than Cora."
  expect outcome(text, control_trial()).claims
    == ["Avalon higher Brio (C): Yield", "Avalon higher Cora: Height"]
  expect verdicts_on("Avalon outyielded the control, Brio.", control_trial()) == [:holds]
}

test "“control” in a longer phrase isn't taken for the control" {
  text = each(
    "Avalon outyielded the control mean.",
    "Avalon outyielded the mean of the controls.",
    "Avalon outyielded the untreated control.",
    "Avalon outyielded the control Elan.",
    "Avalon outyielded the control 10.1.",
    "Avalon outyielded the control, Cora.",
    "Avalon outyielded one of the controls.",
    "Brio was the tallest of the controls.",
    "Cora lodged but was the tallest of all the controls.",
    "Avalon was not the tallest of the controls of this trial.",
    "Of the controls, Brio was the tallest.",
  )
  expect verdicts_on(text, control_trial()) == [:uncheckable]
  expect verdicts_on("The control of weeds was better in June.", control_trial()).is_empty()
}

test "the explanation says how to mark a control" {
  text = "Avalon outyielded the {each("control", "controls")}."
  expect why(text, no_control()).ends_with("marked, as in “Brio (C)”.")
}
