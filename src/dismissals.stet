// Finds the sentences that the author has marked as dismissed.
import ./prose { Prose }
import ./sentences { Sentence }

// A sentence's offsets in the prose. If its last mark is past a closing bracket, `end` is there.
pub data Marked { start: Size, end: Size }

const spaces = ascii_set(" \t\r\n")

// A mark after a space belongs to no sentence. It may be what's left of one that was erased, and
// mustn't pass to the one before.
pub fn marked(unmarked: Prose, all: [Sentence]) -> List<Marked> {
  var found = List<Marked>()
  if unmarked.marks.is_empty() { return found }
  for at, sentence in all {
    gap = unmarked.text[sentence.end..all.get(at + 1)?.start else unmarked.text.size]
    reach = sentence.end + (gap.find_in(spaces) else gap.size)
    last =
      unmarked.marks.get(unmarked.marks.partition_point(place => place <= reach) - 1) else continue
    if last > sentence.start {
      found.push(Marked { start: sentence.start, end: max(sentence.end, last) })
    }
  }

  found
}
