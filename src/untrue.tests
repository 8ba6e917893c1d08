// No false sentence may pass, however it's worded. These tests build sentences that a person would
// call false of one table. The editor may call each one untrue or uncheckable.
import ./results { Results }
import ./trial { outcome, passing, results_of, wordings }

// Avalon leads and Dunlin trails, except in straw yield. Brio and Cora are tied.
fn ranked() -> Results {
  results_of("""
    Variety,Yield (t/ha),Height (cm),Heading (days),Straw yield
    Avalon,9,9,9,1
    Brio,5,5,5,5
    Cora,5,5,5,5
    Dunlin,1,1,1,9
    LSD,1,1,1,1
    """)
}

test "a claim is never moved from its subject to the varieties that it's compared with" {
  expect passing(
    ranked(),
    wordings([
      "Dunlin |Dunlin lodged but |Dunlin, a newcomer, |Dunlin is new. This variety ",
      "was comparable in yield|had a similar height|was the tallest|had the highest yield|was taller",
      " with| to| than| compared with| compared to",
      " Avalon.| the control Avalon.| Brio and Cora.| both Brio and Cora.| that of Brio and Cora.",
    ]),
  ) == []
  expect passing(
    ranked(),
    wordings([
      "Dunlin was the earliest and ",
      "the highest yielding|highest in yield|the tallest|similar in yield",
      " with| compared with",
      " Avalon.| Brio and Cora.",
    ]),
  ) == []
}

test "a passive is never read as its opposite" {
  expect passing(
    ranked(),
    wordings([
      "Avalon was |Avalon is clearly |The yield of Avalon was |Dunlin was not ",
      "outyielded |outyielded this year |outyielded by 0.4 t/ha ",
      "by |compared with ",
      "|both |both of |that of |the yield of |the 5.0 t/ha of ",
      "Brio and Cora.|the others.",
    ]),
  ) == []
}

test "a share of a result is never taken for the whole" {
  expect passing(
    ranked(),
    wordings([
      "Avalon yielded more than 200%|Dunlin yielded less than 10%|Cora's yield was similar to 50%",
      " of | that of | of the yield of ",
      "Brio.",
    ]),
  ) == []
}

test "every subject of a list is checked, whatever is said of it in passing" {
  expect passing(
    ranked(),
    wordings([
      "Dunlin|Elan|In Norfolk, both Dunlin|Cora lodged, but the variety Dunlin",
      "|, which lodged,|, which lodged but recovered,|, the earliest,| (untreated)| – which lodged –",
      " and Avalon outyielded Brio.| and, in Norfolk, Avalon lodged but outyielded Brio.",
    ]),
  ) == []
}

test "a claim that's disowned never passes, however far back that was" {
  expect passing(
    ranked(),
    wordings([
      "The results do not|We failed to|No trial could",
      " |, however, |, in Norfolk, on average, ",
      "show that|establish that|show whether",
      " |: |, overall, |, in Norfolk, | Cora lodged and |, although Cora lodged, ",
      "Avalon outyielded Brio.|Avalon lodged and outyielded Brio.",
    ]),
  ) == []
}

test "no variety slips into a claim behind an observation" {
  expect passing(
    ranked(),
    wordings([
      "Avalon outyielded Brio",
      " but was well behind | and was short compared with |, which did well over |, which lodged, and ",
      "Dunlin.|Elan.|landrace.|the others.|Harvest.",
    ]),
  ) == []
  expect passing(
    ranked(),
    wordings([
      "Avalon outyielded Brio",
      ", as did Dunlin|, and so did Elan|, but not Dunlin|, but Dunlin beat Avalon",
      " when drilled early.| when it lodged.",
    ]),
  ) == []
}

test "no rival that has left the table is taken for a remark" {
  expect passing(
    ranked(),
    wordings([
      "Avalon outyielded |Avalon was 4 cm taller than |Dunlin was outyielded by ",
      "|Brio and |Brio (5.0 t/ha) and |Brio, the control, and ",
      "10.1|Harvest|landrace|Cora (late drilled)|Cora (infected)",
      ".| in yield.|, which lodged.",
    ]),
  ) == []
}

test "a claim is never checked on one measure when its sentence gives another" {
  expect passing(
    ranked(),
    wordings([
      "In straw yield,|Straw yield:|Oil yield:|For oil,",
      " | however, | in Norfolk, ",
      "Avalon |Avalon, a newcomer, |Avalon lodged but ",
      "outyielded Brio.",
    ]),
  ) == []
  expect passing(
    ranked(),
    wordings([
      "At maturity,|Maturity:|In terms of maturity,",
      " | however, | in Norfolk, ",
      "Avalon was later than Brio.",
    ]),
  ) == []
  expect passing(
    ranked(),
    wordings([
      "Avalon outyielded Brio|Avalon was the tallest and was higher than Brio",
      " (straw yield 1.0)|, by 4.0 in straw yield|, however, with a straw yield of 1.0",
      ".|, but lodged.",
    ]),
  ) == []
}

test "a point inside a sentence never hides the rest of it" {
  expect passing(
    ranked(),
    wordings([
      "Brio was taller than Dunlin",
      " by .7 cm| by 3 in.|...| (!)| (P < .05)",
      " and Avalon.|, and Avalon too.| but not significantly.|, as was Elan.",
    ]),
  ) == []
}

test "a subject or a stage that isn't in the table is never replaced by one that is" {
  expect passing(
    ranked(),
    wordings([
      "Avalon lodged, but |Avalon was the tallest, and |Avalon, a newcomer, lodged; ",
      "10.1|101|Harvest|landrace",
      " outyielded| still outyielded| was later than| yielded more than",
      " Brio.",
    ]),
  ) == []
  expect passing(
    ranked(),
    wordings([
      "At harvest,|Harvest:|For establishment,|At flowering,|Avalon was harvested on 5 August and",
      " Avalon was later than Brio.| was the latest.",
    ]),
  ) == []
}

// Otherwise a reader that doubted everything would pass the other tests.
test "true sentences that are worded like the false ones pass" {
  text = each(
    "Dunlin was outyielded by both of Brio and Cora.",
    "Dunlin was clearly outyielded by 4.0 t/ha by Brio.",
    "The highest yield was achieved with Avalon.",
    "Yield was higher with Avalon than with Brio.",
    "Avalon was the tallest compared with all the others.",
    "Avalon had the highest yield with 9.0 t/ha.",
    "Avalon's yield was higher than the 5.0 t/ha of Brio.",
    "Dunlin, a newcomer, lodged, and Avalon outyielded Brio.",
    "Dunlin, which lodged, was the shortest, and Avalon was the tallest.",
    "In Norfolk, the crop lodged, and Avalon outyielded Brio.",
    "Brio outyielded Dunlin but not Cora, which lodged, and Avalon was the tallest.",
    "The results, however, show that, in Norfolk, Avalon outyielded Brio.",
    "Cora did not lodge, and the results show that Avalon outyielded Brio.",
    "We did not find that Cora lodged, but Avalon outyielded Brio.",
    "Brio's yield was not higher than that of Cora, and Avalon was the tallest.",
    "Cora did not lodge that year, and Avalon outyielded Brio.",
    "Avalon outyielded Brio and Dunlin by 4.0 and 8.0 t/ha.",
    "Avalon outyielded Brio and Dunlin, by 4.0 t/ha and 8.0 t/ha.",
    "Avalon outyielded Brio (which lodged in July).",
    "Avalon outyielded Brio, but Elan lodged in Norfolk.",
    "For height, however, Avalon was taller than Brio.",
    "Avalon (height 9 cm) outyielded Brio (yield 5.0 t/ha).",
    "Avalon outyielded Brio, and Dunlin had a straw yield of 9.0.",
    "Avalon was a variety that outyielded Brio.",
    "Avalon outyielded Brio, which suffered severely from yellow rust.",
    "Despite a slow start, the results show that Avalon outyielded Brio.",
    "In the plots that survived, Avalon outyielded Brio.",
    "Winter wheat variety trial, 2026\nAvalon outyielded Brio.",
    "Yield, height and quality\nAvalon outyielded Brio.",
    "Avalon outyielded Brio. This was in Norfolk.",
    "Avalon outyielded Brio. Cora has awns as well.",
    "Avalon outyielded Brio. The crop did not lodge significantly.",
    "Avalon lodged but at 9.0 t/ha outyielded Brio.",
    "At harvest, Avalon was taller than Brio.",
    "Avalon was, at 9 cm, the tallest.",
  )
  found = outcome(text, ranked())
  expect found.passes and not found.claims.is_empty()
}
