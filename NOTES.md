# Notes

## Rules that must always hold
1. "Higher" is true only if the gap meets the trial's threshold, and every other comparison is held to that threshold too.
2. My claims are judged on the unrounded results, whatever the figures show. Every gap and percent comes exactly from those results too, and is rounded only once.
3. A missing result or threshold makes my claim uncheckable, never true. A margin never makes up for that, or for a gap that's under the threshold.
4. No claim passes with a margin that the loaded results don't give.
5. A comparison that the editor can't fully read is uncheckable, never true. So a claim is checked with its "not", on all of its measures and on the varieties that I wrote it about, or it's uncheckable.
6. A report with a broken link never passes.
7. The figures and verdicts that I see are those of the results now loaded, and every sentence that's no longer true is listed.
8. Reloading changes only the linked figures, and leaves my words exactly as they were. No check or warning changes a byte of them either.
9. No variety leaves the results on a reload without my being told.
10. Dismissing a sentence changes none of my words, not a byte of the finished text, and no other sentence's verdict.
11. No dismissal hides a false claim, a broken link, a missing figure, or a missing result or threshold in a claim that the editor has read.
12. I don't lose what I wrote unless I choose to.

README.md lists the known cases in which the program falls short of these.

## Other rules

### The table
- The names are in the column headed Variety, Cultivar, Genotype, Hybrid or Name, or else in the first. Columns of words are ignored. Cells may also be separated by tabs, bars or semicolons, and with semicolons the decimal mark may be a comma.
- A row with "mean" or "average" in its name can be compared with, but isn't ranked. Rows such as CV, SED, P-value and Range can only be quoted. So can Max and Min if the table has both, with the same words in brackets or none.
- A column's unit is what's in its last brackets, up to any "at", "@" or comma. One without brackets may have capitals, as in "kg/hL". A column that counts days takes "days", as dates do. A column is measured in % if its heading has "percent", or a % that doesn't follow a number.
- A cell that can't be read counts as missing, with a warning. So does a negative threshold, and a number with more than 15 digits before its point or 22 after.
- A table with a repeated name, two threshold rows or a row of the wrong length is refused. On a reload, the earlier results stay, under a warning.

### Figures
- A figure is a number without its unit, to at most 6 places, or a date such as "2 June". Its link names the whole heading, so if the unit changes it shows `[missing]`, and its sentence is listed as uncheckable.
- `controls` by itself isn't a link. A link that can be split into two names in more than one way shows `[missing]`.
- A paragraph ends at a line that's empty or has only spaces. So a brace in one item of a list and a bar in the next count as a broken link.

### Verdicts
- Every claim is checked against the one loaded table, whatever year or site the sentence mentions.
- A missing result makes a claim uncheckable, even if another result contradicts it.
- A tie is never "higher", even with a threshold of 0.
- "A and B were the tallest" needs each to lead all the rest. "A and B were among the tallest" is false if either leads the other. "Neither A nor B was the tallest" is false if either leads all the rest. "Did not outyield A or B" is true only if it outyielded neither.
- "The rest" means all the others, so "A was the tallest, and B was taller than the rest" is never true.

### What counts as a claim
- A false alarm is better than a missed claim. So "Germination was more even" and "A was the tallest, followed by B" are uncheckable until they're reworded or dismissed. The words that the editor passes over are in src/everyday.stet.
- A sentence goes on past a line break unless the line reads as finished and the next starts with a capital or a digit. A blank line or a bullet always ends it. A full stop doesn't if an ordinary word follows in lower case.
- A word that the editor doesn't know may be a variety that has gone if it has a capital or a digit. So may a whole number, unless a unit or a word such as "by" or "Table" shows that it's a quantity. With a word of comparison, either makes its sentence uncheckable. "Sowing was later than usual" has neither, and isn't a claim.
- A sentence that echoes the claim or the everyday comparison before it, such as "So did Dunlin" or "Cora did not", is uncheckable.
- An everyday comparison needs a variety, and a mean isn't one, so "Rainfall was above average" isn't listed. Nor can one word be both the comparison and the variety, as in "Best results came early".
- After "above" or "below", words such as "only", "that of", "the control," and "the long-term" can come before the variety or the mean, and "the others" counts as a variety.

### Whom a claim is about
- A variety that has a capital in the table needs it in the report.
- Beside a name, as in "Brio, the control," and "the controls Brio and Dunlin", "the control" is only a title. In a list, as in "Cora, the control and Dunlin", it's one of the varieties.
- A share of a result or a ranking of part of the trial, such as "more than 110% of B" or "the tallest control", is uncheckable. So is "comparable with B", which has to be "comparable to B".
- After a rival, a comparison with no verb is only about the subject if a word such as "and" or "though" joins it on, or it's in a list that such a word completes. So "A was taller than B, earlier than C" and "A outyielded B, with less protein than C" are uncheckable. So is "A outyielded B, and both were earlier than C".

### Which measure it's about
- A claim that names no measure takes the one from the clause before it. Otherwise "outyielded", "taller" and "earlier" mean the only column for yield, height or timing. If there are several, or the word is "higher" or "similar", the claim is uncheckable until it names one.
- "Earlier" and "later" need dates or days. A score won't do, since nothing says which end of it is early, and nor will "Vigour at 30 days".
- A claim can shorten a heading, or add to a plain one, but not change it. "Seed yield" may mean Yield but not Tuber yield, and "the trial mean" may mean Site mean but not Mean (controls).
- The words that one heading adds to another can be in any order, and in its brackets, as in "Yield (t/ha, untreated)". What's in brackets is a unit if it has a slash, "per", "score", a known unit or a number that isn't a year. An added word doesn't count in a link or as the claim's own subject.
- Another measure beside a claim puts it in doubt, unless it has its own verb, or its result is brought in as in "with protein at 11.2%", "and a protein of 11.2%", ", yielding 9.9 t/ha", "(protein 11.2%)" and a closing "; protein 11.2%". So ", protein at 11.2%" and "(also in protein, 11.2%)" are uncheckable.

### The words around a claim
- Brackets in a claim are skipped only if they just give numbers other than margins, as "(9.4 t/ha)", "(P < 0.05)" and "(Table 2)" do.
- Words before a claim put it in doubt if they may add a variety, name another measure or disown it, as "Like Cora,", "For maturity," and "We failed to show that" do. After a clause with an unknown word, "earlier" and "later" have to name their measure. So does any claim after an unknown label, such as "Norfolk:".
- A "not" that has yet to deny anything puts the later claims of its sentence in doubt, as do "never", "cannot", "hardly", "scarcely", "rarely" and "seldom". It doesn't reach a claim with its own subject and verb, or one straight after "and", "but", ", yet" or a semicolon.

### Margins
- A margin can follow its claim after a comma or in brackets, and each rival can have its own, as in "outyielded B by 0.4 t/ha and C by 0.6 t/ha". One that can't be tied to a single claim is uncheckable, as is an opening "By 3 t/ha,". "By 5 June," and "By 2026," aren't margins. The margin of "outyielded B by 1 t/ha but not C" is only about B.
- "At least" carries on to later margins, so "by at least 0.4 t/ha (5%)" needs a full 5%, and "by at least 0.4 and 0.5 t/ha" a full 0.5.
- In a list of margins, one with no unit takes the next one's. A comma in a margin can only part thousands. A linked margin is checked as the number that it shows, whatever it links to.
- "A and B were the tallest, by 5 cm" needs each to lead the best of the rest by 5 cm.

### Dismissals
- A sentence with a mark stays dismissed if it becomes true or stops being a claim. A claim that has all its results can be dismissed if it has no rival, or a margin in % that can't be worked out.
- A mark belongs to the sentence that it's in or straight after, even past a closing bracket or quote. One that a space parts from the end of its sentence dismisses nothing. Ctrl-D takes out all of a sentence's marks.

### Reloading and saving
- A sentence is "no longer true" if it passed before a reload in this session and hasn't been reworded. Those come first on the list. Any other false sentence is "not true".
- The warning of varieties that have left names the latest first. One that's renamed has left, unless only its case, spacing or hyphens changed. So has Max, if a new row Min makes it a summary. If one leaves while the results or the help are open, the warning is there when they close.
- Results that come from a pipe are read once, and can't be reloaded.
- Saving asks first if another program has changed the report. If the terminal closes or a signal stops the editor, unsaved work is saved. If that can't be done, it goes to rescued-report.txt in the working folder, after whatever that already holds, or failing that to standard output.
