# Notes

## Open questions
None.

## Rules that must always hold
No limit that I give costs me any of rules 1 to 4.

1. Every weight on the sheet, in the blend or the additions, is a whole number of steps of my scale.
2. The weights on the weighing sheet add up to exactly the batch that I asked for.
3. A material that I excluded is never on the sheet.
4. The sheet never asks for more of a material than I have, nor for a negative amount.
5. A blend is called a match only if the weights on the sheet, as rounded, meet every oxide tolerance.
6. A misspelled name or a malformed number is refused, and never skipped or guessed at.
7. I'm cautioned of every material in the blend that brings in lead or barium when the sheet shows
   more of it than the old glaze had, or it rises over a point by weight. I'm always cautioned of one
   with at least 1% of either oxide that my old recipe didn't use.
8. A material that loses more than 90% in firing is never on the sheet, except for a gum in the table
   of additions.
9. If my rounded recipe or a swap can be weighed, keeps my limits and matches, I get a match that's no
   longer. The only exception is a glaze with almost no flux.
10. The weights on every sheet, as rounded, keep every limit that I gave.
11. I'm told that my limits can't be kept exactly when that's so. Bad input, short stock and stock
    with no flux are refused first.
12. An addition never changes the blend or the verdict.

## Other rules
**The input**
- Names of materials, kinds and oxides match whatever their capitals. A material may be listed only
  once in a file, and each one in the recipe, the stock or an `--exclude` needs an analysis.
- A kind may have the same name as a material, so long as no limit uses that name.
- A limit may name a material or a kind that isn't in the usable stock. Its share is then 0.
- An analysis is refused unless its oxides come to 95 to 105%, either with its LOI (as raw) or without
  it (as fired). The oxides are then scaled to the weight that's left after firing.
- Weights, parts and percentages have at most 3 decimals, and tolerances 4. A weight is at most
  1,000,000,000 g, and a tolerance is above 0.
- A number with a point is refused in a file with semicolons, since 2.500 could mean 2500. Options
  always take a decimal point.
- The batch is the raw weight, and has to be a whole number of steps. Less than a step left in a jar
  isn't used.

**The blend**
- A difference that equals its tolerance is inside it. But that's judged after the moles are rounded,
  so a tie on paper may fall on either side.
- An old recipe with no flux is refused. One with almost none may end with "no blend could be worked
  out", as may limits that leave room for almost none, and other figures that differ by many orders
  of magnitude.
- If the blend that I'd get without limits keeps them, it's the blend that I get with them.
- Among matches, fewer ingredients come before closeness. No ingredient stays on a sheet if the same
  weight of another one there would leave every oxide within its tolerance or no further off.
- If the search finds a match that's as short as my rounded recipe or a swap, I get the search's.
- With no match, the blend keeps the total of the errors small, each measured in its tolerance.
  Pruning then takes no other oxide out of tolerance, and a missed one at most half a tolerance further.
- With no match, the sheet suggests a finer scale or a larger batch if a blend within the limits
  matches before rounding. That takes the limits as I gave them, and not rounded to whole steps. It
  counts only the whole steps in each jar, and the stock may not cover a larger batch.

**Gums**
- An analysis whose oxides are all 0 lists no oxide, so its material is a gum.
- For a `--max`, a gum counts together with the blend and the additions above it, as a percentage of
  the batch without additions. It isn't in the New shares.

**Cautions and warnings**
- Cautions follow the verdict, lead before barium and then in the stock's order.
- The sheet shows more lead or barium when the New figure, as printed, is above the Old one, whatever
  the Difference column says.
- The 1% for a new source is the figure that its analysis lists, before any scaling.
- A share by weight is of all the oxides that are left after firing, so gum doesn't count. It's judged
  exactly, with no rounding.
- The warning about an analysis over 105% comes once for each material, and never with a refusal. A
  material of the old recipe gets it even if it's excluded, or a gum.
- The sheet warns of a change in expansion of more than 3%.
- Cr2O3 has no factor in the expansion estimate, but it counts in silica's share of the glaze, on which
  the factors of silica and titania depend.
