# Reviews

## 2027-01-09, at 16a9712

I found no wrong count, list or verdict, and no panic. There's one small bug, in how far a search is said to reach.

### What I tried
All of it went through a separate project that imports the package.

- About 54,000 calls, against a new model that tries every row. They covered every search, `step`, `count_predecessors` and `from_function`, for 4,000 random rules of 2 to 5 symbols and widths of 1 to 5. They had every kind of edges, off-center windows, rings shorter than the window, extreme shifts, limits, repeats and distinct designs. All agreed.
- About 15,000 counts and lists of ten rows or designs, for cuffs and puzzles under all 256 elementary rules, with clues taken from a known row. None ran out of budget, and every listed row fitted.
- Each size in the README's table of charts, which all held. Steady rings of 16 to 35 cells under the elementary rules. Charts up to a million cells wide or tall, rings of 2^56 cells, and absurd widths.
- Text with emoji, accents, spaces as symbols, Windows line breaks, blank lines and a byte order mark.

### Bugs
1. **Steady rings run out of budget well short of the size that README.md gives.** It says "The default budget covers an elementary rule's steady rings up to about 34 cells."
   - Input: `Rule.elementary(184).steady_rings(29)`, `Rule.elementary(232).steady_rings(30)`, `Rule.elementary(200).steady_rings(26)` or `Rule.elementary(204).steady_rings(22)`.
   - Right answer, by that sentence: the list. With ten times the budget, the last three give 62,076, 86,247 and 190,746 rings, each in about a second or less.
   - What it did: each failed with `OutOfBudget`. Of the 256 rules, 61 have run out by 30 cells, and 99 by 34. All of them managed 21.
   - It's minor, since the failure is honest. But `steady_rings` takes no limit, so a caller can't ask for fewer. The owner also settled that the searches reach far enough when the notes gave only the figure of 35 cells, as they still do.

### Gaps for the owner to decide
1. **Should a chart's clues bring it within reach?** README.md says that they do little. Under rule 110, take a ring of 20 cells by six rows, whose top row is a 1 and 19 zeros and whose other rows are free. That's one row to check, but `can_fit` and the count both run out of the default budget. So a puzzle setter can't check a known solution to a chart that size, except by calling `step`.
2. **Is a design's first rotation that fits the right one to show?** This is NOTES.md's open question. A design is shown by its first rotation that fits, so one design can be shown as different rows for two charts, and their lists can't be compared row by row. The program does as the notes say, and I'd keep it.
3. **Should counting a tiny ring be quick under a wide rule?** Counting predecessors has no budget, as the owner settled. Take a rule of two symbols that leaves each cell as it is, and the ring 0000, which has only 16 rows to try. The count took 1 s at a width of 13 and 14 s at 15, and I stopped it after 200 s at 17. Likewise, with 8 symbols and a width of 5, listing the predecessors of a ring of two cells runs out of the default budget.
4. **Should an alphabet be refused if its characters can join up?** With the alphabet `"🏽👍👍🏽"` (a skin tone, a thumb and a toned thumb), the row 1, 0, 2 is written as text that reads back as 2, 2, with no warning. It takes an alphabet as odd as that, and the others that I tried were refused or read back properly.
