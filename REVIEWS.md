# Reviews

## 2027-01-08, at 3f9a3a0

### What was tried
- Through `--print`: about 280 sentences written by hand, most of them false or at the edge of a rule, and about 35 tables, with other separators, odd names, dates and the largest numbers. Random strings of the editor's words, links and marks gave no panic.
- In a terminal: dismissing, undoing and reloading; marks beside quotes and brackets; results that are cut short, lose a variety or are removed; a report behind a link; and one that another program changes before the terminal closes. In 150 runs of 250 random keys, nothing crashed, and undoing them all gave back the opened text.
- Size: 20,000 dismissed sentences print in 0.1 s. Explaining a false "highest" is the slow part. 10,000 of them take 6 s on 500 varieties and 92 s on 2,000, and one false ranking of 1,000 named varieties among 2,000 takes 77 s. No real report is like those, so they aren't counted as bugs.

### Bugs
Each is with demo/results.csv.

**1. A claim about two measures passes on the first alone, if a year or a figure follows the second.**

    Avalon had the highest yield and protein in 2026.
    Avalon had the highest yield and protein at {Avalon | Yield (t/ha) | 1} t/ha and {Avalon | Protein (%) | 1}%.
    Avalon was higher than Brio in yield and protein in 2026.
    Brio and Cora were similar in yield and height in 2026.
    Cora was the shortest, and yield in 2026 and protein were highest in Brio.

- Right: each is not true, or else uncheckable (rule 6). Avalon has the lowest protein, 11.24 to Brio's 12.41. Brio is 13.3 cm taller than Cora, with a threshold of 3.8. Avalon outyielded Brio. "Avalon had the highest yield and protein." is uncheckable, as it should be.
- Seen: none is listed, and `--print` exits with 0 and writes nothing on standard error.

**2. Dismissing a sentence that ends in "et al." hides a false sentence after it.**

    Disease pressure was lower than that reported by Smith et al. Dunlin outyielded Avalon.

Open that, press Ctrl-D at the start, and save.
- Right: only the first sentence is dismissed, as the ticket says. The second is listed, since Dunlin has 8.703 to Avalon's 9.862, and `--print` exits with 1. README.md says that a sentence is always listed while it has a false claim. That's what happens with "Smith." in place of "Smith et al."
- Seen: the two are listed as one uncheckable sentence. Ctrl-D puts the mark after "Avalon.", the list empties, the top line has "0 not true  0 uncheckable  1 dismissed", and `--print` exits with 0.

**3. A wrong margin in brackets passes if "Table" or "Fig." comes straight after it.**

    Avalon outyielded Brio (by 3 t/ha Table 2).
    Avalon outyielded Brio (by 3 t/ha Fig. 2).

- Right: not true, or else uncheckable (rule 10), since the gap is 0.445. With a comma before "Table", it's not true.
- Seen: neither is listed, and `--print` exits with 0.

### For the owner to decide
These follow from rules or gaps that README.md or NOTES.md gives, but could each let a wrong report out. Each was tried, and `--print` exits with 0 unless it says otherwise.

Dismissals
- **A real claim in a dismissed sentence can stop being checked, with nothing listed.** Dismiss "Avalon outyielded Brio, although disease pressure was lower than in 2025." If Avalon's yield becomes 9.5, it's listed. But it isn't if the yield becomes NA, or the row becomes "Avalon II" with a yield of 8. Should a dismissal cover only the doubts that it had when it was made?
- **A dismissed sentence can print `[missing]`,** as "Avalon ([missing] t/ha) will be tested again later this year." does once the yield is NA. NOTES.md already asks about this.
- **A false claim that can't be read can be dismissed,** as "Dunlin outyielded Avalon despite the rain." can. It's a false alarm only if the author says so, and no later result brings it back.
- **A sentence that's typed just before a mark takes the dismissal.** Type " Dunlin beat Avalon." between "2025." and ⊘. The old sentence is listed again, and the new one is dismissed without a Ctrl-D.

Wordings
- **Some numbers that read as margins aren't checked.** The lead is 0.445 t/ha, or 5%, yet these pass: "Avalon yielded 0.4 t/ha more (15%) than Brio", "Avalon yielded 5% more than Brio (3 t/ha)", "Avalon outyielded Brio by 5% (3 t/ha; P < 0.05)" and "Avalon outyielded Brio, and the gap was 3 t/ha".
- **A claim can take the wrong measure.** "Brio was taller than Dunlin and gave more than Avalon" is checked twice on height, though Brio yielded less. "Avalon outyielded Brio" under the heading "Straw yield" is checked on grain.
- **Some false comparisons aren't noticed:** "Dunlin was ahead of Avalon", Dunlin's part in "Dunlin drilled early and Avalon both outyielded Brio", and "There was no difference between Avalon and Brio" if a column is headed Difference.
- **A link that has lost both bars or both braces is printed as it stands,** as `{Avalon Yield (t/ha) 1}` is.

Tables
- **A variety that leaves while the editor is closed gives no warning.** Without the rows for Avalon and Cora, "Brio had the highest yield" passes.
- **An unknown summary row is ranked.** With Avalon 9.8, Brio 9.1, LSD 0.3 and a row "Prob." of 0.001, "Brio was not among the lowest in yield" passes.
- **A threshold is always in the column's unit.** With those yields and a row "LSD (% of mean)" of 5, "Avalon was similar in yield to Brio" passes, though they're 7% apart.
- **A point that parts thousands is read as a decimal one,** if a table with semicolons has no decimal comma. With yields of 9.862 and 9.117 kg/ha and an LSD of 350, the two are "similar".
