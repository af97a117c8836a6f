# Notes

## Open questions
- SPEC.md doesn't say what lies past the ends of a row. The caller chooses: unknown cells, the row's other end, or a border of one symbol. A *pattern* always has unknown cells around it, so an unreachable one can't appear anywhere in any row.
- "Merely shift" is taken to mean after one step. Rings that come back only after several steps aren't looked for.
- "Can never arise" is taken to mean as the result of a step. A designer can still start from such a pattern.
- SPEC.md gives the budget no unit. It's counted in steps of work and not in time, so a search ends the same way on every machine.
- Should counting have a budget? It isn't taken to be a search, so it always runs to the end, which took 24 s for a ring of four cells under a two-symbol rule of width 15. With a budget, it could fail with `OutOfBudget`.
- How large is a "small" rule, and how long a ring? The default budget runs out on steady rings of 35 cells under an elementary rule, and on the still rings of any size with 8 symbols and a width of 5. It can also run out before finding that every pattern can arise, under a rule of width 7 whose mirror image takes microseconds. Reaching further needs other algorithms.

## Rules that must always hold
1. Every row that I'm given as a predecessor steps to my target exactly.
2. The count equals the length of the full list, which leaves out no predecessor and has none twice.
3. A pattern is called unreachable only when no row leads to it.
4. No unreachable pattern is shorter than those called shortest, and I'm told that there are none only when every pattern can arise. None of the shortest is left out, unless the list reaches my limit.
5. A ring that's said to stay still, or to shift by some amount, does just that. No such ring is left out, unless the list reaches my limit.
6. A search that runs out of budget says so, and gives me no answer, not even part of one.
7. A search's work is paid for from my budget, so that the budget limits it. Only checking my target and sorting the answer are free.

## Other rules
- A ring can be shorter than the window, which then goes round it more than once.
- With open edges, `step` refuses a row that's shorter than the window, since the next row would have no cells.
- A shift can be any number, and whole turns of the ring make no difference. So a ring that's all one symbol and stays still is listed for every shift.
- The default alphabet is 0 to 9 and then a to z, so a rule with more than 36 symbols needs its own.
- An alphabet can repeat a character, to draw two symbols alike. `parse_row` then refuses that character, since it could mean either.
