# Reviews

## 2027-01-07, at 9f50c3d: no bug found

What I tried, on the built program:
- 136,000 generated jobs of real glaze materials, with limits, exclusions, odd tolerances, fine
  steps, stock that's only just enough and little flux. A separate model agreed with every sheet's
  weights, limits, verdict, formulas and cautions. No job panicked or got "no blend could be worked out".
- Of those, 60,000 ordinary ones were built from a known match, and all got a match. With tolerances
  3 to 1,000 times narrower, 36 of 4,000 didn't, as README.md warns.
- By hand: odd numbers, names, quotes and encodings, a file that's doubled, cut short, piped or
  linked, a full disk, gums with the stock and limits, README.md's examples, and up to 1,000 materials.

### For the owner to decide
The documents allow each of these, but they could hurt. The worst is first. Unless it says otherwise,
each uses the files in example/ and `--batch 1000`.

1. **Much more lead by weight can get no CAUTION.** Take an old recipe of Lead bisilicate 55 and
   Quartz 45, and a stock of just 5,000 g and 50 g of them. The sheet is a NO MATCH for SiO2, with 950 g
   of the lead frit, which takes PbO from 36% of the weight to 62%. There's no caution, since PbO is
   1.0000 in both unity formulas. Should more lead or barium by weight get one too?
2. **Raw lead can replace a lead frit with no CAUTION.** Add Red lead (PbO 97.6, LOI 2.4) to the
   analyses, and 5,000 g to the stock. With an old recipe of Lead bisilicate 85 and Kaolin 15, and the
   frit excluded, the sheet is a MATCH with 551 g of red lead, which is far more poisonous to handle.
   Should a source of lead or barium that the old recipe didn't use always get a caution?
3. **A wet material can pad the batch, and hide a shortage.** `--batch 3000 --exclude "Delft frit"`
   is a NO MATCH for lack of tin. Add Waterglass (SiO2 28, Na2O 9, LOI 63) with 5,000 g in stock, and
   it's a MATCH with 1,205 g of that. Only the line on loss in firing shows that the batch now fires
   to 2,126 g, where it was 2,930 g. Should a large rise in that loss get a warning?
4. **Gum can make the blend longer** (NOTES.md's second question). With `--batch 100`, Delft frit 79,
   Kaolin 19 and Quartz 2 comes back as Delft frit 80 and Kaolin 20. Add 1 part of CMC gum (LOI 100,
   in stock), and it comes back as five other materials, with no clay. So it does with no gum and 79.1
   parts of frit, though 80 and 20 still match. Of 10,389 recipes with gum, 10 came back longer. With
   tolerances 30 times narrower, gum turned a MATCH into a NO MATCH.
5. **A saved or printed sheet can still lose the gum without a word** (NOTES.md's first question).
   If the gum isn't in the stock file, the only warning is on standard error, and the exit code is 0.
   A gum with some ash, such as gum arabic with an LOI of 97, gets no warning at all.
6. **Limits on gum are surprising.** With 1 part of gum added to the example and in stock,
   `--min "CMC gum=0.5"` gives no sheet, though the addition would be 1%. And a `--max` of 0.99 on its
   kind, which is the Old share that the sheet prints, leaves the gum off.
7. **A misspelled kind in the analyses escapes its limit.** With Kaolin's kind typed as `clai`,
   `--max clay=10` gives 14.2% kaolin. The only sign is a row for `clai` among the shares.
8. **Very large shelves can take minutes.** 1,000 materials in jars of 20 to 1,000 g took 143 s, for
   200 g of the example with cobalt, copper and chrome. 300 took 287 s, for a batch that needed more
   than half of the whole stock. With colorants, 100 materials took at most 3 s, and 200 at most 9 s.

Two small things in the documents:
- README.md and the ticket call a material a gum if its analysis lists no oxide. But a row with only
  a name is refused, since it needs an LOI of at least 95 too.
- NOTES.md says that Cr2O3 is left out of the expansion estimate, but it still counts when silica's
  share is worked out. 3 parts of it in 100 of a glass (SiO2 75, Na2O 15, CaO 10) move 93.8 to 94.4.

## 2027-01-07, at f7f2f2f: no bug found

The review above checked that each sheet is true. This one asked whether a better sheet was missed.
What I tried, on the built program:
- 8,000 jobs on coarse scales, some with limits, against a search of every weighable blend. That
  search finished for 4,725 NO MATCH sheets, and none had a match. It finished for 2,581 matches
  without finding a shorter one, found a shorter one for 29, and gave up on 613 sheets.
- 12,000 jobs against the old recipe simply rounded to the scale. Whenever that matched, so did the sheet.
- 5,000 jobs, each run again with the stock reordered, a fuller shelf, a finer step, a wider tolerance,
  and only the sheet's own materials. None of those lost a match. All 295 hints to try a finer scale
  led to a match, and the hint was never missing when a step ten times finer gave one.
- 3,000 shelves of 60 materials, with traces of all 23 oxides, identical twins and huge tolerances.
  None panicked or got "no blend could be worked out", and the slowest took 1.7 s.
- By hand: names with commas in options, lists in one option, and slips in an analysis.

### For the owner to decide
The documents allow each of these, but they could hurt. The worst is first, and the numbers go on from
those above. Each uses the files in example/, with `--batch 1000 --exclude "Delft frit"` unless it
gives other options.

9. **A drop-in replacement for the frit is often overlooked.** Add Twin frit, with just the analysis
   of Delft frit, and 5,000 g of it. Take an old recipe of Delft frit 75, Kaolin 15 and Tin oxide 10.
   Twin frit 750, Kaolin 150 and Tin oxide 100 is exact. But the sheet is a MATCH of six materials,
   with no twin and no clay. Excluding Calcium borate frit too gives the exact three. Of 612 such
   recipes, with 4 to 20% kaolin, 282 came back two or three materials longer than the plain swap.
   README.md says that the search "may miss a shorter recipe", but this is the job that the program
   is for, and it isn't rare. Nor does it need a twin: a fuller shelf lengthened 188 of 2,261
   matches, and reordering the stock's rows took one from four materials to eight. Should the old
   recipe with one material swapped always be tried, as rule 9 has it tried unchanged?
10. **A slip in an analysis can give a false MATCH with no warning.** Oxides that come to about 100%
    are accepted with any LOI, as an analysis of the fired material. Type Potash feldspar's LOI as 40
    for 0.4, so that its row comes to 140%, and the sheet is a MATCH with 250 g of it. By the true
    analysis, that blend misses K2O, Al2O3, SiO2 and SnO2. Kaolin's SiO2 typed as 57.3 for 47.3 is
    accepted too. And with a total of 100 put in Tin oxide's LOI column, tin becomes a gum, and its
    99 g go among the additions. Should a row that's far above 100% with its LOI get a warning?
11. **Lead can go into a lead-free glaze just as filler.** With `--batch 2450 --exclude "Delft frit"`,
    the tin is barely enough, and the sheet is a MATCH of 11 materials with 10 g of Lead bisilicate.
    It has its CAUTION. But excluding that frit too gives a MATCH of 11 with no lead, and the sheet
    doesn't say so. Lead or barium came into 12 of 2,261 generated matches that way, and 5 of those
    matched without. Other oxides get no caution: one white glaze was given 1 g of copper oxide in
    5,000 g. Should a match that adds no lead, barium or colorant come first?
12. **A colorant that's too small to weigh can get the whole glaze rebuilt for nothing.** Add Copper
    oxide (CuO 100) with 50 g in stock. Take Delft frit 70, Kaolin 10, Quartz 19, Tin oxide 4 and
    Copper oxide 0.25, with only `--batch 100`. The sheet is a NO MATCH for CuO, of seven materials
    with no clay and no copper. The old recipe's own 68, 10, 18 and 4 g also miss only CuO. Of 3,243
    NO MATCH sheets whose old materials were all in stock, 178 missed every oxide that the rounded
    old recipe did, and more. Should the rounded old recipe be tried too? That would also help point 4.
