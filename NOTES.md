# Notes

## Open questions
None.

## Rules that must always hold
1. Every weight on the sheet is a whole number of steps of my scale.
2. The weights on the weighing sheet add up to exactly the batch that I asked for.
3. A material that I excluded is never on the sheet.
4. The sheet never asks for more of a material than I have, nor for a negative amount.
5. A blend is called a match only if the weights on the sheet, as rounded, meet every oxide tolerance.
6. A misspelled name or a malformed number is refused, and never skipped or guessed at.
7. Whenever the sheet shows more lead or barium than the old glaze had, it warns me of every material
   on it that brings some in.
8. A material that loses more than 90% in firing is never on the sheet, except for a gum in the table
   of additions.
9. If my rounded recipe or a swap can be weighed, keeps my limits and matches, I get a match that's no
   longer. The only exception is a glaze with almost no flux.
10. The weights on every sheet, as rounded, keep every limit that I gave.
11. I'm told that my limits can't be kept exactly when that's so. Bad input, short stock and stock
    with no flux are refused first.
12. A limit never costs me whole steps, the exact batch, my stock or an exclusion.
13. Every addition is a whole number of steps of my scale.
14. An addition never changes the blend or the verdict.
15. I'm cautioned of every material in the blend with at least 1% lead or barium oxide that my old
    recipe didn't use, and of every source when either rises over a point by weight.

## Other rules
- Names of materials, kinds and oxides match whatever their capitals. A material may be listed only
  once in a file, and each one in the recipe, the stock or an `--exclude` needs an analysis.
- A kind may have the same name as a material, so long as no limit uses that name.
- A limit may name a material or a kind that isn't in the usable stock. Its share is then 0.
- An analysis is refused unless its oxides come to 95 to 105%, either with its LOI (as raw) or without
  it (as fired). The oxides are then scaled to the weight that's left after firing.
- The warning about an analysis over 105% comes only with a sheet, and once for each material. A
  material of the old recipe gets it even if it's excluded, or a gum.
- Weights, parts and percentages have at most 3 decimals, and tolerances 4. A weight is at most
  1,000,000,000 g. A tolerance is above 0, and a difference that equals it is inside it. But that's
  judged after the moles are rounded, so a tie on paper may fall on either side.
- A number with a point is refused in a file with semicolons, since 2.500 could mean 2500. Options
  always take a decimal point.
- The batch is the raw weight, and has to be a whole number of steps. Less than a step left in a jar
  isn't used.
- An old recipe with no flux is refused. One with almost none may end with "no blend could be worked
  out", as may limits that leave room for almost none, and other figures that differ by many orders
  of magnitude. It always ends so, in place of a match, if the old recipe or the blend has less than
  a micromole of flux in each gram. But a job is never refused if both the old recipe and a rounded
  recipe or swap that rule 9 covers have that much.
- If the blend that I'd get without limits keeps them, it's the blend that I get with them.
- Among matches, fewer ingredients come before closeness. No ingredient stays on a sheet if the same
  weight of another one there would leave every oxide within its tolerance or no further off.
- A rounded recipe or a swap that matches may still come back as a different match of the same length,
  if the search finds that one.
- Only the stock or an exclusion calls for a swap, and a `--max` doesn't. A material whose weight
  rounds to 0 is never short.
- With no match, the blend keeps the total of the errors small, each measured in its tolerance.
  Pruning then takes no other oxide out of tolerance, and a missed one at most half a tolerance further.
- With no match, the sheet suggests a finer scale or a larger batch if a blend within the limits
  matches before rounding. That takes the limits as I gave them, and not rounded to whole steps. It
  counts only the whole steps in each jar, and the stock may not cover a larger batch.
- An analysis whose oxides are all 0 lists no oxide, so its material is a gum.
- A gum gets its full weight or no row. One that isn't listed in the stock counts as having none.
- For a `--max`, a gum counts together with the blend and the additions above it, as a percentage of
  the batch without additions. It never helps to meet a `--min`, and isn't in the New shares.
- A gum that's left off for the stock or a `--max` gets a warning on standard error, after the sheet,
  since rule 8 lets the sheet name it only in the table. An excluded one gets none.
- The sheet shows more lead or barium when the New figure, as printed, is above the Old one, whatever
  the Difference column says. If the old glaze has none at all, the least trace gets a caution, which
  says that instead. Cautions follow the verdict, lead before barium and then in the stock's order.
- The 1% for a new source is the figure that its analysis lists, before any scaling, and is for each
  oxide apart. A material with 0 parts in the old recipe is new.
- A share by weight is of all the oxides that are left after firing, so gum doesn't count. It's judged
  exactly, and a rise of exactly one point gets no caution.
- The sheet warns of a change in expansion of more than 3%. No warning changes the verdict.
- Na2O and K2O are judged apart, each by its own tolerance.
- Cr2O3 is left out of the expansion estimate, since there's no factor for it.
