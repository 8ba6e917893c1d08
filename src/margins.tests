import ./results { Results }
import ./trial { control_csv, control_trial, corrected }

const avalon = 0
const brio = 1
const cora = 2
const dunlin = 3

fn by(text: Str) -> Margin {
  Margin { number: Rounded.parse(text) else panic("{text} isn't a number") }
}

fn at_least(text: Str) -> Margin { Margin { ..by(text), is_floor: true } }

fn above(subject: Size, rivals: [Size]) -> Claim {
  Claim { subjects: [subject], relation: :higher, rivals: :named(rivals) }
}

fn on_yield(stated: Claim, margins: [Margin], loaded: Results) -> Verdict {
  verdict(stated, margins, loaded.rows, loaded.columns[0])
}

test "a margin is right at the places that it shows, and zero never is" {
  stated = above(avalon, [brio])
  right = each(by("0.4"), by("0.45"), by("0.445"), by("0.44500000"), at_least("0.445"))
  expect on_yield(stated, [right], control_trial()) is :holds
  wrong = each(by("0.5"), by("0.40"), by("0.44"), by("0"), at_least("0.45"), at_least("0"))
  expect on_yield(stated, [right, wrong], control_trial()) is :untrue
}

test "a margin has to be right for each pair that it's about" {
  stated = above(avalon, [brio, cora])
  expect on_yield(stated, [by("0.4")], control_trial()) is :untrue
  expect on_yield(stated, [at_least("0.4")], control_trial()) is :holds
  paired = [Margin { ..by("0.4"), scope: :only(brio) }, Margin { ..by("0.6"), scope: :only(cora) }]
  expect on_yield(stated, paired, control_trial()) is :holds
}

test "the runner-up is the nearest rival, at either end" {
  (subject, relation, lead) =
    each((avalon, Relation.higher, "0.4"), (dunlin, Relation.lower, "0.6"))
  stated = Claim { subjects: [subject], relation, rivals: :all_others }
  expect on_yield(stated, [Margin { ..by(lead), scope: :runner_up }], control_trial()) is :holds
  expect on_yield(stated, [Margin { ..by("1.2"), scope: :runner_up }], control_trial()) is :untrue
}

test "a percent is of the rival or the subject, which has to be above zero" {
  stated = above(avalon, [dunlin])
  of_rival = Margin { ..by("13"), scale: :percent_of_rival }
  of_subject = Margin { ..by("12"), scale: :percent_of_subject }
  expect on_yield(stated, [of_rival, of_subject], control_trial()) is :holds
  expect on_yield(stated, [by("7"), of_rival], corrected(control_csv, "8.703", "0")) is :uncheckable
}

test "a right margin doesn't make up for the threshold, or for a missing result" {
  expect on_yield(above(brio, [cora]), [by("0.1")], control_trial()) is :untrue
  expect on_yield(above(brio, [avalon]), [by("0.4")], control_trial()) is :untrue
  lacking = corrected(control_csv, each("0.35", "8.703"), "NA")
  margin = Margin { ..by("0.4"), scope: :only(brio) }
  expect on_yield(above(avalon, [brio, dunlin]), [margin], lacking) is :uncheckable
}
