# Reviews

## 2027-01-07, at 9f50c3d: no bug found

What I tried, on the built program:
- 136,000 generated jobs of real glaze materials, with limits, exclusions, odd tolerances, fine
  steps, stock that's only just enough and little flux. A separate model agreed with every sheet's
  weights, limits, verdict, formulas and cautions. No job panicked or got "no blend could be worked out".
- Of those, 60,000 ordinary ones were built from a known match, and all got a match. With tolerances
  3 to 1,000 times narrower, 36 of 4,000 didn't, as README.md warns.
- By hand: odd numbers, names, quotes and encodings, a file that's doubled, cut short, piped or
  linked, a full disk, gums with the stock and limits, README.md's examples, and up to 1,000 materials.

### For the owner to decide
The documents allow each of these, but they could hurt. The worst is first. Unless it says otherwise,
each uses the files in example/ and `--batch 1000`.

1. **Much more lead by weight can get no CAUTION.** Take an old recipe of Lead bisilicate 55 and
   Quartz 45, and a stock of just 5,000 g and 50 g of them. The sheet is a NO MATCH for SiO2, with 950 g
   of the lead frit, which takes PbO from 36% of the weight to 62%. There's no caution, since PbO is
   1.0000 in both unity formulas. Should more lead or barium by weight get one too?
2. **Raw lead can replace a lead frit with no CAUTION.** Add Red lead (PbO 97.6, LOI 2.4) to the
   analyses, and 5,000 g to the stock. With an old recipe of Lead bisilicate 85 and Kaolin 15, and the
   frit excluded, the sheet is a MATCH with 551 g of red lead, which is far more poisonous to handle.
   Should a source of lead or barium that the old recipe didn't use always get a caution?
3. **A wet material can pad the batch, and hide a shortage.** `--batch 3000 --exclude "Delft frit"`
   is a NO MATCH for lack of tin. Add Waterglass (SiO2 28, Na2O 9, LOI 63) with 5,000 g in stock, and
   it's a MATCH with 1,205 g of that. Only the line on loss in firing shows that the batch now fires
   to 2,126 g, where it was 2,930 g. Should a large rise in that loss get a warning?
4. **Gum can make the blend longer** (NOTES.md's second question). With `--batch 100`, Delft frit 79,
   Kaolin 19 and Quartz 2 comes back as Delft frit 80 and Kaolin 20. Add 1 part of CMC gum (LOI 100,
   in stock), and it comes back as five other materials, with no clay. So it does with no gum and 79.1
   parts of frit, though 80 and 20 still match. Of 10,389 recipes with gum, 10 came back longer. With
   tolerances 30 times narrower, gum turned a MATCH into a NO MATCH.
5. **A saved or printed sheet can still lose the gum without a word** (NOTES.md's first question).
   If the gum isn't in the stock file, the only warning is on standard error, and the exit code is 0.
   A gum with some ash, such as gum arabic with an LOI of 97, gets no warning at all.
6. **Limits on gum are surprising.** With 1 part of gum added to the example and in stock,
   `--min "CMC gum=0.5"` gives no sheet, though the addition would be 1%. And a `--max` of 0.99 on its
   kind, which is the Old share that the sheet prints, leaves the gum off.
7. **A misspelled kind in the analyses escapes its limit.** With Kaolin's kind typed as `clai`,
   `--max clay=10` gives 14.2% kaolin. The only sign is a row for `clai` among the shares.
8. **Very large shelves can take minutes.** 1,000 materials in jars of 20 to 1,000 g took 143 s, for
   200 g of the example with cobalt, copper and chrome. 300 took 287 s, for a batch that needed more
   than half of the whole stock. With colorants, 100 materials took at most 3 s, and 200 at most 9 s.

Two small things in the documents:
- README.md and the ticket call a material a gum if its analysis lists no oxide. But a row with only
  a name is refused, since it needs an LOI of at least 95 too.
- NOTES.md says that Cr2O3 is left out of the expansion estimate, but it still counts when silica's
  share is worked out. 3 parts of it in 100 of a glass (SiO2 75, Na2O 15, CaO 10) move 93.8 to 94.4.
