test "case, spacing, hyphens and emphasis don't change a key" {
  expect key(each("NX-12 Gold", "nx  12\ngold", "*Nx 12* “Gold”")) == "nx 12 gold"
  expect key("Émile") == key("e\u{301}mile")
}

test "an invisible mark, such as a file's byte-order mark, doesn't hide a name" {
  expect key("\u{feff}Brio\u{200b}") == "brio"
}

test "punctuation stands alone, except inside a number" {
  expect of("Yield (t/ha): 9.4, 1,200.")
    == ["yield", "(", "t", "/", "ha", ")", ":", "9.4", ",", "1,200", "."]
  expect of("tall - very") == ["tall", "-", "very"]
}

test "a possessive is its name, and a contraction is spelled out" {
  expect of("Brio's didn't Cora’s wasn’t") == ["brio", "did", "not", "cora", "was", "not"]
}

test "a word knows where it is" {
  expect split("An élite Brio", 3, 14) == [
    Word { start: 3, end: 9, text: "élite" },
    Word { start: 10, end: 14, text: "brio", is_capitalized: true },
  ]
}

test "any text splits into words that lie within it" (text: Text) {
  expect split(text, 0, text.size).all(word => not text[word.start..word.end].is_empty())
}
