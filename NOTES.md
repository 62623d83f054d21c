# Notes

## Open questions
- SPEC.md gives no tolerances. The defaults are a guess at what a potter would accept, and she can
  change each one. Would she rather have Na2O and K2O judged together, as KNaO?
- SPEC.md names no way to estimate thermal expansion. The program uses Appen's factors, which were
  written down without a reference to hand. Someone should check them against a printed table.

## Rules that must always hold
1. Every weight on the sheet is a whole number of steps of my scale.
2. The weights add up to exactly the batch that I asked for.
3. A material that I excluded is never on the sheet.
4. The sheet never asks for more of a material than I have, nor for a negative amount.
5. A blend is called a match only if the weights on the sheet, as rounded, meet every oxide tolerance.
6. A misspelled name or a malformed number is refused, and never skipped or guessed at.
