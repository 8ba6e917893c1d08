# Reviews

## 2027-01-08, at 3f9a3a0

### What was tried
- Through `--print`: about 280 sentences written by hand, most of them false or at the edge of a rule, and about 35 tables, with other separators, odd names, dates and the largest numbers. Random strings of the editor's words, links and marks gave no panic.
- In a terminal: dismissing, undoing and reloading; marks beside quotes and brackets; results that are cut short, lose a variety or are removed; a report behind a link; and one that another program changes before the terminal closes. In 150 runs of 250 random keys, nothing crashed, and undoing them all gave back the opened text.
- Size: 20,000 dismissed sentences print in 0.1 s. Explaining a false "highest" is the slow part. 10,000 of them take 6 s on 500 varieties and 92 s on 2,000, and one false ranking of 1,000 named varieties among 2,000 takes 77 s. No real report is like those, so they aren't counted as bugs.

### Bugs
Each is with demo/results.csv.

**1. A claim about two measures passes on the first alone, if a year or a figure follows the second.**

    Avalon had the highest yield and protein in 2026.
    Avalon had the highest yield and protein at {Avalon | Yield (t/ha) | 1} t/ha and {Avalon | Protein (%) | 1}%.
    Avalon was higher than Brio in yield and protein in 2026.
    Brio and Cora were similar in yield and height in 2026.
    Cora was the shortest, and yield in 2026 and protein were highest in Brio.

- Right: each is not true, or else uncheckable (rule 6). Avalon has the lowest protein, 11.24 to Brio's 12.41. Brio is 13.3 cm taller than Cora, with a threshold of 3.8. Avalon outyielded Brio. "Avalon had the highest yield and protein." is uncheckable, as it should be.
- Seen: none is listed, and `--print` exits with 0 and writes nothing on standard error.

**2. Dismissing a sentence that ends in "et al." hides a false sentence after it.**

    Disease pressure was lower than that reported by Smith et al. Dunlin outyielded Avalon.

Open that, press Ctrl-D at the start, and save.
- Right: only the first sentence is dismissed, as the ticket says. The second is listed, since Dunlin has 8.703 to Avalon's 9.862, and `--print` exits with 1. README.md says that a sentence is always listed while it has a false claim. That's what happens with "Smith." in place of "Smith et al."
- Seen: the two are listed as one uncheckable sentence. Ctrl-D puts the mark after "Avalon.", the list empties, the top line has "0 not true  0 uncheckable  1 dismissed", and `--print` exits with 0.

**3. A wrong margin in brackets passes if "Table" or "Fig." comes straight after it.**

    Avalon outyielded Brio (by 3 t/ha Table 2).
    Avalon outyielded Brio (by 3 t/ha Fig. 2).

- Right: not true, or else uncheckable (rule 10), since the gap is 0.445. With a comma before "Table", it's not true.
- Seen: neither is listed, and `--print` exits with 0.

### For the owner to decide
These follow from rules or gaps that README.md or NOTES.md gives, but could each let a wrong report out. Each was tried, and `--print` exits with 0 unless it says otherwise.

Dismissals
- **A real claim in a dismissed sentence can stop being checked, with nothing listed.** Dismiss "Avalon outyielded Brio, although disease pressure was lower than in 2025." If Avalon's yield becomes 9.5, it's listed. But it isn't if the yield becomes NA, or the row becomes "Avalon II" with a yield of 8. Should a dismissal cover only the doubts that it had when it was made?
- **A dismissed sentence can print `[missing]`,** as "Avalon ([missing] t/ha) will be tested again later this year." does once the yield is NA. NOTES.md already asks about this.
- **A false claim that can't be read can be dismissed,** as "Dunlin outyielded Avalon despite the rain." can. It's a false alarm only if the author says so, and no later result brings it back.
- **A sentence that's typed just before a mark takes the dismissal.** Type " Dunlin beat Avalon." between "2025." and ⊘. The old sentence is listed again, and the new one is dismissed without a Ctrl-D.

Wordings
- **Some numbers that read as margins aren't checked.** The lead is 0.445 t/ha, or 5%, yet these pass: "Avalon yielded 0.4 t/ha more (15%) than Brio", "Avalon yielded 5% more than Brio (3 t/ha)", "Avalon outyielded Brio by 5% (3 t/ha; P < 0.05)" and "Avalon outyielded Brio, and the gap was 3 t/ha".
- **A claim can take the wrong measure.** "Brio was taller than Dunlin and gave more than Avalon" is checked twice on height, though Brio yielded less. "Avalon outyielded Brio" under the heading "Straw yield" is checked on grain.
- **Some false comparisons aren't noticed:** "Dunlin was ahead of Avalon", Dunlin's part in "Dunlin drilled early and Avalon both outyielded Brio", and "There was no difference between Avalon and Brio" if a column is headed Difference.
- **A link that has lost both bars or both braces is printed as it stands,** as `{Avalon Yield (t/ha) 1}` is.

Tables
- **A variety that leaves while the editor is closed gives no warning.** Without the rows for Avalon and Cora, "Brio had the highest yield" passes.
- **An unknown summary row is ranked.** With Avalon 9.8, Brio 9.1, LSD 0.3 and a row "Prob." of 0.001, "Brio was not among the lowest in yield" passes.
- **A threshold is always in the column's unit.** With those yields and a row "LSD (% of mean)" of 5, "Avalon was similar in yield to Brio" passes, though they're 7% apart.
- **A point that parts thousands is read as a decimal one,** if a table with semicolons has no decimal comma. With yields of 9.862 and 9.117 kg/ha and an LSD of 350, the two are "similar".

## 2027-01-08, a second look, at 91a788f
The code hasn't changed since the review above, and nothing that it lists is repeated here.

### What was tried
- Through `--print`: about 220 sentences, chiefly interrupted denials, idioms made of words that the editor knows, remarks on a rival, Markdown that's wrapped by hand, two controls, and headings that share a stem.
- In a terminal: a byte-order mark, CRLF, control characters, pasting, typing ahead through Tab's list, a dangling link, a missing folder, a deleted report, and backing out of a conflicting save. No work was lost. In 120 runs of 300 random steps, with wide and combining characters, screens down to 1 by 1 and results replaced at any moment, nothing crashed, and undoing them all gave back the opened text.
- Size: a Markdown table of 500 varieties in the report, and single sentences with 500 names or claims, each print in under 0.1 s.

### Bugs
Each is with demo/results.csv, unless it has its own table. "Passes" means that the sentence isn't listed, and `--print` exits with 0.

**4. A denial is lost if ", however," or "yet" follows the "not", so the verdict is reversed.**

    Avalon did not, however, outyield Brio.
    Brio did not, however, have the highest protein.
    Brio was not, on average, taller than Cora.
    Avalon did not, in 2026, outyield Brio.
    Avalon has not yet outyielded the control.

- Right: each is not true, or else uncheckable (rule 6). Avalon leads Brio by 0.445 t/ha, and Brio has the highest protein and is 13.3 cm taller than Cora. "Avalon did not outyield Brio." is not true, as it should be.
- Seen: all pass. The true "Brio did not, however, outyield Avalon." is listed as not true.
- It also breaks rule 5. Open the first sentence with demo/corrected.csv, where it's true, and it's listed as not true. Reload demo/results.csv, which makes it false, and it leaves the list, with "0 sentences no longer true".

**5. A remark about the rival is checked on the subject.**

    Avalon outyielded Dunlin, an earlier variety than Brio.
    Avalon outyielded Dunlin (an earlier variety than Brio).
    Avalon outyielded Brio, a lower protein variety than Cora.
    Avalon outyielded Cora and Dunlin, both earlier than the control.

- Right: each is not true, or else uncheckable (rule 6). Dunlin headed 3 days after Brio, and Brio's protein is 12.41 to Cora's 11.83. With "which is a …", such a remark is checked on the rival.
- Seen: all pass. For the first, the pane has "✓ Heading: Avalon earlier than Brio (C)?". The true "Avalon outyielded Dunlin, a later variety than Brio." is listed as not true.

**6. "Far from" and "anything but" are read as the opposite of what they say.**

    Brio was far from the tallest.
    Avalon was far from the highest yielding variety.
    Brio and Cora were far from similar in yield.
    Brio was anything but the tallest.
    Brio was 2 cm from the tallest.

- Right: each is not true, or else uncheckable (rule 6). Brio is the tallest, Avalon has the highest yield, and Brio and Cora are 0.129 t/ha apart.
- Seen: all pass. The true "Cora was far from the tallest." is listed as not true.

**7. A claim about the number of heads is checked on the heading date.**

    Variety,Yield (t/ha),Heading,Heads/m2
    Avalon,9.862,2026-06-02,610
    Dunlin,8.703,2026-06-09,480
    LSD,0.35,2,40

The report is "Dunlin had more heads than Avalon."
- Right: not true, since Dunlin has 480 to Avalon's 610, or else uncheckable. NOTES.md says that a claim can't change a heading. With demo/results.csv, which counts no heads, it should be uncheckable (rule 3).
- Seen: it passes with both tables. The true "Avalon had more heads than Dunlin." is listed as not true, with "Heading: Avalon later than Dunlin?". "More flowers" likewise goes to "Days to flowering", and not to "Flowers per plant".

**8. The rest of a claim goes unchecked after some line breaks in Markdown.** Here ⏎ is a line break, and the space before it matters in the first two.

    Avalon had the **highest yield** ⏎and protein.
    Avalon outyielded **Brio** ⏎by 3 t/ha.
    > Cora outyielded Dunlin,⏎> Brio and Avalon.

- Right: each is not true, or else uncheckable (rules 6 and 10). NOTES.md says that a sentence goes on past a line break, and none of these has a blank line or a bullet. The second is not true without that space, and so is the third on one line.
- Seen: all pass.

**9. A variety whose name is HSD and a number is taken for the thresholds.**

    Variety,Yield (t/ha)
    HSD 2935,0.3
    Avalon,2.5
    Brio,2.1

The report is "Avalon outyielded Brio."
- Right: uncheckable, with a warning, since there's no threshold (rule 3). With a row `LSD,0.5` added, it's not true. NOTES.md makes any other row a variety.
- Seen: it passes, with no warning. With the LSD row, the table is refused for having "more than one row of thresholds". Such names are rare.

### For the owner to decide
Each was tried, and each sentence passes.
- **A trial's untreated results aren't told from its treated ones.** With columns "Yield (t/ha)" and "Untreated yield (t/ha)", "In the untreated plots, Avalon outyielded Dunlin" is checked on the first, though Dunlin leads on the second.
- **A score is taken to rise with what it names.** With "Lodging (1-9 resistance)" at 8 for Avalon and 3 for Dunlin, "Avalon lodged more than Dunlin" is true. "Earlier" refuses a score for this very reason.
- **A comparing word that's split isn't noticed,** as in "Dunlin out-⏎yielded Avalon", "Dunlin out–yielded Avalon" with an en dash, and "Dunlin had the highest yield" with an invisible soft hyphen in "highest". Text that's pasted from a PDF or a word processor can have these.
- **More everyday comparisons go unnoticed:** "Dunlin had the largest yield", "the biggest yield", "yielded most" and "yielded as much as Avalon".
- **Some more margins aren't checked:** "Brio was 30 cm, in 2026, taller than Cora" and "Avalon outyielded Brio. It did so by 3 t/ha."
- **Being called the control isn't checked,** so "Avalon was the control with the highest yield" is true, though Brio is the control.
