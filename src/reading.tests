import ./sentences
import ./trial { claims_in, corrected, trial, trial_csv }
import ./vocabulary { Vocabulary }

const understood: List<(Str, Str)> = [
  (
    "Avalon outyielded Brio but was shorter than Cora.",
    "Avalon higher Brio: Yield; Avalon lower Cora: Height",
  ),
  (
    "Avalon outyielded Brio and was similar to Cora.",
    "Avalon higher Brio: Yield; Avalon similar Cora: Yield",
  ),
  (
    "Avalon outyielded Brio but not Cora.",
    "Avalon higher Brio: Yield; Avalon NOT higher Cora: Yield",
  ),
  (
    "Avalon was shorter and earlier than Brio.",
    "Avalon lower Brio: Height; Avalon lower Brio: Heading",
  ),
  (
    "Avalon had the highest yield, and Brio the lowest.",
    "Avalon higher all: Yield; Brio lower all: Yield",
  ),
  (
    "Avalon outyielded Brio and Cora was the shortest.",
    "Avalon higher Brio: Yield; Cora lower all: Height",
  ),
  (
    "Avalon outyielded Brio, which was the tallest.",
    "Avalon higher Brio: Yield; Brio higher all: Height",
  ),
  (
    "Avalon outyielded Brio, the tallest variety.",
    "Avalon higher Brio: Yield; Brio higher all: Height",
  ),
  ("Brio, the tallest, was later than Cora.", "Brio higher all: Height; Brio higher Cora: Heading"),
  ("Avalon yielded 9.4 t/ha, which was higher than Brio.", "Avalon higher Brio: Yield"),
  (
    "Avalon, a newcomer, outyielded Brio, Cora and KWS Dune.",
    "Avalon higher Brio+Cora+KWS Dune: Yield",
  ),
  ("Avalon lodged badly but still outyielded Brio, the control.", "Avalon higher Brio: Yield"),
  ("In Norfolk, Avalon and Brio outyielded Cora.", "Avalon+Brio higher Cora: Yield"),
  ("The results show that Avalon had the highest yield, at 9.4 t/ha.", "Avalon higher all: Yield"),
  ("Brio did not, however, outyield Avalon.", "Brio NOT higher Avalon: Yield"),
  ("In East Anglia, Avalon was earlier than Brio.", "Avalon lower Brio: Heading"),
  ("Despite a slow start, Avalon outyielded Brio.", "Avalon higher Brio: Yield"),
  ("In 2025/26, Avalon outyielded Brio.", "Avalon higher Brio: Yield"),
  ("2) Avalon outyielded Brio in the 2026 trial.", "Avalon higher Brio: Yield"),
  ("Brio was taller than Cora (95 cm against 81 cm).", "Brio higher Cora: Height"),
  ("Norfolk: Avalon had a higher yield than Brio.", "Avalon higher Brio: Yield"),
  ("On light land, Avalon outyielded Brio.", "Avalon higher Brio: Yield"),
  ("Avalon, bred in Norfolk, outyielded Brio.", "Avalon higher Brio: Yield"),
  ("With a height of 88 cm, Avalon outyielded Brio.", "Avalon higher Brio: Yield"),
  ("Table 2 shows that Avalon outyielded Brio.", "Avalon higher Brio: Yield"),
  ("For protein, Brio was higher than Avalon.", "Brio higher Avalon: Protein"),
  ("Avalon outyielded Brio but lodged badly after the storm.", "Avalon higher Brio: Yield"),
  ("Avalon outyielded Brio, but Cora did not lodge.", "Avalon higher Brio: Yield"),
  ("Avalon outyielded Brio, which suffered from mildew and rust.", "Avalon higher Brio: Yield"),
  ("Avalon outyielded Brio, although the season was dry.", "Avalon higher Brio: Yield"),
  ("Avalon outyielded Brio, and the gap was 0.35 t/ha.", "Avalon higher Brio: Yield"),
  ("Avalon outyielded Brio, which yielded 9.1 t/ha.", "Avalon higher Brio: Yield"),
  ("Avalon outyielded Brio, by about 0.35 t/ha (4%).", "Avalon higher Brio: Yield"),
  ("Avalon outyielded Brio by 0.35 and Cora by 0.53.", "Avalon higher Brio+Cora: Yield"),
  ("Brio was 7 and 14 cm taller than Avalon and Cora.", "Brio higher Avalon+Cora: Height"),
  ("Brio was the tallest and headed on 6 June.", "Brio higher all: Height"),
  ("Brio was the tallest; Cora, the control, lodged.", "Brio higher all: Height"),
  (
    "Brio was the tallest; Cora, the control, was the shortest.",
    "Brio higher all: Height; Cora lower all: Height",
  ),
]

test "a claim is read in the light of its sentence" {
  (text, expected) = each(understood)
  expect claims_in(text, trial()).join("; ") == expected
}

test "a variety that leaves the table is never dropped from a claim, or taken for another" {
  (text, expected) = each(understood)
  gone = each("Avalon", "Brio", "Cora", "KWS Dune")
  before = expected.split_text("; ").list()
  after = claims_in(text, corrected(trial_csv, gone, "Elan"))
  expect after.has("?") or not expected.contains(gone)
  expect after.all(read => read == "?" or (before.has(read) and not read.contains(gone)))
}

const loose_words: List<Str> = [
  "Avalon", "Brio", "Cora", "Elan", "outyielded", "higher", "than", "similar", "to", "tallest",
  "among the", "yield", "was", "not", "and", "but", "or", ",", "(", ")", "which", "by", "the", "9",
  "the rest", "of",
]

test "any jumble of words is read without comparing a variety with itself" (picks: List<u8>) {
  text = "So " + picks.map(pick => loose_words[pick % loose_words.size]).join(" ")
  for reading in read(text, sentences.split(text, Vocabulary.new(trial()))[0].tokens, trial()) {
    if reading.meaning is :clear(found) and found.stated.rivals is :named(rivals) {
      expect not rivals.any(rival => found.stated.subjects.has(rival))
    }
  }
}
