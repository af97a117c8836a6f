# Reviews

## 2027-01-09, at 16a9712

I found no wrong count, list or verdict, and no panic. There's one small bug, in how far a search is said to reach.

### What I tried
All of it went through a separate project that imports the package.

- About 54,000 calls, against a new model that tries every row. They covered every search, `step`, `count_predecessors` and `from_function`, for 4,000 random rules of 2 to 5 symbols and widths of 1 to 5. They had every kind of edges, off-center windows, rings shorter than the window, extreme shifts, limits, repeats and distinct designs. All agreed.
- About 15,000 counts and lists of ten rows or designs, for cuffs and puzzles under all 256 elementary rules, with clues taken from a known row. None ran out of budget, and every listed row fitted.
- Each size in the README's table of charts, which all held. Steady rings of 16 to 35 cells under the elementary rules. Charts up to a million cells wide or tall, rings of 2^56 cells, and absurd widths.
- Text with emoji, accents, spaces as symbols, Windows line breaks, blank lines and a byte order mark.

### Bugs
1. **Steady rings run out of budget well short of the size that README.md gives.** It says "The default budget covers an elementary rule's steady rings up to about 34 cells."
   - Input: `Rule.elementary(184).steady_rings(29)`, `Rule.elementary(232).steady_rings(30)`, `Rule.elementary(200).steady_rings(26)` or `Rule.elementary(204).steady_rings(22)`.
   - Right answer, by that sentence: the list. With ten times the budget, the last three give 62,076, 86,247 and 190,746 rings, each in about a second or less.
   - What it did: each failed with `OutOfBudget`. Of the 256 rules, 61 have run out by 30 cells, and 99 by 34. All of them managed 21.
   - It's minor, since the failure is honest. But `steady_rings` takes no limit, so a caller can't ask for fewer. The owner also settled that the searches reach far enough when the notes gave only the figure of 35 cells, as they still do.

### Gaps for the owner to decide
1. **Should a chart's clues bring it within reach?** README.md says that they do little. Under rule 110, take a ring of 20 cells by six rows, whose top row is a 1 and 19 zeros and whose other rows are free. That's one row to check, but `can_fit` and the count both run out of the default budget. So a puzzle setter can't check a known solution to a chart that size, except by calling `step`.
2. **Is a design's first rotation that fits the right one to show?** This is NOTES.md's open question. A design is shown by its first rotation that fits, so one design can be shown as different rows for two charts, and their lists can't be compared row by row. The program does as the notes say, and I'd keep it.
3. **Should counting a tiny ring be quick under a wide rule?** Counting predecessors has no budget, as the owner settled. Take a rule of two symbols that leaves each cell as it is, and the ring 0000, which has only 16 rows to try. The count took 1 s at a width of 13 and 14 s at 15, and I stopped it after 200 s at 17. Likewise, with 8 symbols and a width of 5, listing the predecessors of a ring of two cells runs out of the default budget.
4. **Should an alphabet be refused if its characters can join up?** With the alphabet `"🏽👍👍🏽"` (a skin tone, a thumb and a toned thumb), the row 1, 0, 2 is written as text that reads back as 2, 2, with no warning. It takes an alphabet as odd as that, and the others that I tried were refused or read back properly.

## 2027-01-09, at 725fa27

I found no new bug. The one above is still there, since neither the code nor that sentence has changed.

### What I tried
The last review checked small cases against a model that tries every row. So I tried answers too large for that, and other ways to use the package, all from a separate project that adds it.

- Predecessors for 400 random rules of up to 256 symbols or a width of 8, with targets of up to 150 cells. The counts agreed with a separate counter and with the mirrored rule, and 97 were over 2^64. Every listed row stepped to its target.
- Unreachable patterns for 150 rules of up to 256 nodes, against a search that goes the other way, and against the mirrored rule.
- 500 charts of 30 to 130 cells, with clues from a known row, under rules of up to 256 symbols. Mirroring a chart or turning a ring kept its count. With up to six symbols, the counts for each way to fill a free cell added up to it. A short list was the start of a longer one, and every listed row fitted.
- The number of designs of a repeating tube, against Burnside's formula, under 228 elementary rules. Also `steady_rings` against `shifting_rings`, and still rings against a repeating chart of one row, under 255.
- The README's table of charts at its narrower widths too (up to 24 cells), repeating or not. All were counted rightly.
- JavaScript and WebAssembly builds of a caller, whose answers matched a native build's under all 256 elementary rules. Also 32 tasks that share one rule, the README's three programs, and `stet prove deps`.
- Rows of two million flags or joined emoji, an alphabet of 300 characters, and refusals as a caller prints them.
- About 60 searches of odd shapes, many of them at or past the end of the default budget. None took over 0.7 s. Four took 380 to 450 MB, such as `can_reach` for 190,000 cells under a rule of width 9, where README.md says "usually" under 200 MB.

### Gaps for the owner to decide
In both, the search says that it ran out, so neither gives a wrong answer.

1. **Should a rule and its mirror image be equally within reach of `shortest_unreachable`?** Take four steps of rule 30 as one rule of width 9. Every pattern can arise under it. The search runs out of the default budget, and needs a larger one to say so. For the same rule with its window reversed, a budget of 1,000 is enough. Random rules where the leftmost cell always changes the result did the same, at 2 symbols and a width of 7, or 6 symbols and a width of 3. README.md says that this job can take exponential time, but not that mirroring the rule may help.
2. **Should a chart be out of reach when the same chart with more rows isn't?** Under rule 110, take a ring of 96 free cells. `can_fit` and a list of ten both run out of the default budget at 9 and at 24 rows, and `can_fit` does at every height between. At 25 and 30 rows, both answer at once. With a border of 0, `can_fit` runs out from 9 to 28 rows, and answers from 29 to 40. Any row fits these charts. README.md only gives the sizes that can be counted, so a user can't tell what to expect of the other two calls.
