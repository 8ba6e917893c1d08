import ./trial { trial }

// Returns the sentences that are marked, with @ for a mark.
fn texts(text: Str) -> List<Text> {
  unmarked = prose.of(text.replace("@", prose.mark))
  marked(unmarked, trial()).map(each => unmarked.text[each.start..each.end])
}

test "a mark belongs to the sentence that it's in or straight after" {
  expect texts("One.@ Two. Three@") == ["One.", "Three"]
  expect texts("Title@\nOne @and@ two. Three.") == ["Title", "One and two."]
  expect texts("“One.”@ Two?!@(Three.)") == ["One.”", "Two?!"]
}

test "the mark of a sentence that was erased doesn't pass to another" {
  expect texts(each("@", "One. @ Three.", "One. @Three.", "One.\n@\nThree.", "@Three.")) == []
}
