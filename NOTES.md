# Notes

## Open questions about the spec
- **Does "highest" need a meaningful lead?** The spec tests each claim with the threshold, so here it does: the variety has to be higher than every other by the threshold. "Among the highest" is there for one that nothing beats by that much.
- **Is a claim false or uncheckable when one result is missing and another already contradicts it?** It's uncheckable, as the spec says of any missing result.
- **How is the threshold supplied?** The spec doesn't say. Here it's a row of the results table, such as `LSD`, with a value for each column.

## Rules that must always hold
1. "Higher" is true only if the gap meets the trial's threshold, and every other comparison is held to that threshold too.
2. My claims are judged on the unrounded results, whatever the figures show.
3. A missing result or threshold makes my claim uncheckable, never true.
4. Reloading changes only the linked figures, and leaves my words exactly as they were.
5. The figures and verdicts that I see are those of the results now loaded, and every sentence that's no longer true is listed.
6. A comparison that the editor can't fully read is uncheckable, never true.
7. I don't lose what I wrote unless I choose to.
