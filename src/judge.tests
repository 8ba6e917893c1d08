import ./results { Results }
import ./trial { corrected, results_of, trial, trial_csv }

const avalon = 0
const brio = 1
const cora = 2
const dune = 3

fn on_yield(stated: Claim, loaded: Results) -> Verdict {
  stated.verdict(loaded.rows, loaded.columns[0])
}

fn pair(subject: Size, relation: Relation, rival: Size) -> Claim {
  Claim { subjects: [subject], relation, rivals: :named([rival]) }
}

fn highest(subjects: [Size]) -> Claim { Claim { subjects, relation: :higher, rivals: :all_others } }

test "a gap that just meets the threshold is a difference" {
  expect on_yield(pair(avalon, :higher, brio), trial()) is :holds
  expect on_yield(pair(brio, :lower, avalon), trial()) is :holds
  expect on_yield(pair(avalon, :similar, brio), trial()) is :untrue
}

test "a gap that only meets the threshold after rounding isn't a difference" {
  loaded = corrected(trial_csv, "9.45", "9.4499999999999999")
  expect on_yield(pair(avalon, :higher, brio), loaded) is :untrue
  expect on_yield(pair(avalon, :similar, brio), loaded) is :holds
}

test "a tie is similar, even with a threshold of 0" {
  loaded = results_of("Variety,Yield\nA,5\nB,5\nLSD,0")
  expect on_yield(pair(0, each(:higher, :lower), 1), loaded) is :untrue
  expect on_yield(pair(0, :similar, 1), loaded) is :holds
}

test "the highest has a meaningful lead over every other variety" {
  expect on_yield(highest([avalon]), trial()) is :holds
  expect on_yield(highest([avalon]), corrected(trial_csv, "8.92", "9.2")) is :untrue
  expect on_yield(highest([avalon, brio, cora]), trial()) is :holds
  expect on_yield(highest([avalon, brio]), trial()) is :untrue
}

test "a mean or a statistic isn't a rival" {
  expect on_yield(highest([avalon]), corrected(trial_csv, each("8.9675", "3.1"), each("99", "")))
    is :holds
}

test "a missing result or threshold makes a claim uncheckable, and its opposite too" {
  loaded = corrected(trial_csv, each("9.45", "9.10", "0.35"), "")
  stated = Claim { ..pair(avalon, each(Relation.all), brio), is_negated: each(true, false) }
  expect on_yield(stated, loaded) is :uncheckable
}

test "any variety's missing result makes highest uncheckable" {
  expect on_yield(highest([each(avalon, cora)]), corrected(trial_csv, "8.40", "NA")) is :uncheckable
}

test "a variety isn't the highest of one" {
  expect on_yield(highest([0]), results_of("Variety,Yield\nA,5\nLSD,1")) is :uncheckable
}

test "a denial covers each named rival, but needs only one of all the others" {
  named = Claim {
    subjects: [brio],
    relation: :higher,
    rivals: :named([cora, dune]),
    is_negated: true,
  }

  expect on_yield(named, trial()) is :untrue
  expect on_yield(Claim { ..highest([brio]), is_negated: true }, trial()) is :holds
}

test "a group is similar only if each pair is" {
  loaded = results_of("Variety,Yield\nA,5.0\nB,5.3\nC,5.6\nLSD,0.5")
  expect on_yield(Claim { subjects: [0, 1], relation: :similar, rivals: :each_other }, loaded)
    is :holds
  expect on_yield(Claim { subjects: [1, 0, 2], relation: :similar, rivals: :each_other }, loaded)
    is :untrue
}
