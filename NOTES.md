# Notes

## Open questions
- **Which layout?** SPEC.md names none. This reads FIDE's Tournament Report File (TRF16), which fits
  its description. FIDE's documents weren't at hand, so the columns and the tiebreak rules were
  written from memory, and README.md spells them out for an arbiter to compare.
- **Are 0-0 and ½-0 compatible results?** An arbiter can award them as a penalty, but they're far
  more often a slip, so they're conflicts. A report with a real one can't be ranked.
- **Did a player who only has byes with points ever come?** The report can't say, so they stay.
- **What is a pairing-allocated bye worth?** A full point. Other scoring systems, such as 3-1-0,
  aren't supported, even if a line of the report asks for one.

## Rules that must always hold
1. A report is ranked or rewritten only if every played game is on both players' lines, with
   opposite colors and compatible results. A report whose lines agree has no conflicts.
2. A suggested repair changes one field, settles its conflict, and spoils nothing that was right.
3. Scores are exact, in half points, and nobody ranks below a player with fewer points.
4. A bye or a forfeit never counts as a played game, and never turns into one.
5. Renumbering never changes who met whom, and nobody who played or scored is removed.
6. The director's own report is never overwritten.
