import ./trial { results_of, trial }

fn meaning(text: Str, loaded: Results) -> (Term, Size) {
  Vocabulary.new(loaded).look_up(words.split(text, 0, text.size))
}

fn with_headings(headings: Str) -> Results {
  results_of("Variety,{headings}\nA{",1".repeat(headings.count(",") + 1)}")
}

test "the longest phrase wins" {
  expect meaning("KWS Dune was", trial()) == (:rows([3]), 2)
  expect meaning("KWS Other", trial()) == (:unknown, 1)
  expect meaning("trial mean", trial()) == (:rows([4]), 2)
  expect meaning("out-yielded", trial()) == (cue(:transitive, :higher, :yield), 2)
}

test "a variety needs its capital" {
  expect meaning("A", with_headings("Yield")).0 == :rows([0])
  expect meaning("a", with_headings("Yield")).0 is :filler
}

test "a name can leave off its brackets, unless another row shares it" {
  loaded = results_of("Variety,Yield\nBrio (C),1\nCora (early),2\nCora (late),3")
  expect meaning("Brio", loaded).0 == :rows([0]) and meaning("Cora", loaded).0 is :ambiguous
  expect meaning("Cora (late)", loaded) == (:rows([2]), 4)
}

test "a column is known by the forms of its heading" {
  loaded = with_headings("Grain yield (t/ha),Days to maturity,Straw yield")
  expect meaning(each("yield", "yielded", "grain yield"), loaded).0 == :measure([0])
  expect meaning(each("matured", "maturity date"), loaded).0 == :measure([1])
  expect meaning("straw yield", loaded).0 == :measure([2])
  expect meaning("yield", with_headings("Straw yield")).0 is :unknown
}

test "columns that share a name are told apart by their brackets" {
  loaded = with_headings("Yield (treated),Yield (untreated)")
  expect meaning("yield", loaded).0 == :measure([0, 1])
  expect meaning("yield (untreated)", loaded).0 == :measure([1])
}

test "a column can't take over a word of the grammar" {
  expect meaning("no", with_headings("No,Yield")).0 is :negation
}

test "only dates and days are early or late" {
  loaded = with_headings("Maturity,Ripening (days),Maturity (1-9),Maturity score,Yield")
  expect loaded.columns.map(column => Quality.timing.suits(column))
    == [true, true, false, false, false]
}
