# Notes

## Rules that must always hold
1. Every row that I'm given as a predecessor steps to my target exactly.
2. The count equals the length of the full list, which leaves out no predecessor and has none twice.
3. A pattern is called unreachable only when no row leads to it.
4. No unreachable pattern is shorter than those called shortest, and I'm told that there are none only when every pattern can arise. None of the shortest is left out, unless the list reaches my limit.
5. A ring that's said to stay still, or to shift by some amount, does just that. No such ring is left out, unless the list reaches my limit.
6. A search that runs out of budget says so, and gives me no answer, not even part of one.
7. A search's work is paid for from my budget, so that the budget limits it. Only checking my target or my chart, and sorting the answer, are free.
8. Every row that I'm given fits my chart when I step it forward myself.
9. A chart's count equals the length of its full list (without `distinct_designs`), which leaves out no row that fits and has none twice. I'm told that nothing fits only when nothing does.
10. Counting a chart's starting rows is a search, as listing them and asking whether any fits are, so rules 6 and 7 hold for all three.
11. With `distinct_designs`, no two rows in my list are rotations of each other.
12. With `distinct_designs`, every row of the full list is a rotation of one in my list, unless my list reaches my limit.
13. Text that's written for me never reads back as another row or chart.
14. The default budget covers all that README.md says it does.

## Other rules
- The caller chooses what lies past the ends of a row: unknown cells, the row's other end, or a border of one symbol. A *pattern* always has unknown cells around it, so an unreachable one can't appear anywhere in any row.
- "Merely shift" means after one step. The ring searches don't look for rings that come back only after several steps.
- "Can never arise" means as the result of one step. A designer can still start from such a pattern.
- A budget is counted in steps of work and not in time, so a search ends the same way on every machine.
- Counting a single target's predecessors has no budget, and always runs to the end.
- The searches for predecessors, rings and unreachable patterns reach far enough as they are. The default budget covers steady rings of up to 21 cells under every elementary rule, and some rules reach further.
- If there are at most 1,024 possible rows of a ring's length, its count takes under a second, however wide the rule. The default budget covers its predecessors, whether it has any, and the still, shifting and steady rings of that length.
- A ring can be shorter than the window, which then goes round it more than once.
- With open edges, `step` refuses a row that's shorter than the window, since the next row would have no cells.
- A shift can be any number, and whole turns of the ring make no difference. So a ring that's all one symbol and stays still is listed for every shift.
- The default alphabet is 0 to 9 and then a to z, so a rule with more than 36 symbols needs its own.
- An alphabet can repeat a character, to draw two symbols alike. `parse_row` then refuses that character, since it could mean either.
- A starting row fits a chart if it agrees with every symbol given in the top row, its step with the second row, and so on. The edges apply at every step, so with open edges each row is `width - 1` cells shorter than the one above.
- If a chart repeats, the row after its last has to be the starting row again, unshifted. It may also come back sooner. A chart with open edges can't repeat.
- A chart is refused, whatever the budget, if it has no rows, an empty row, a row of the wrong length, or a symbol or a border that the rule lacks. The refusal names the row and the cell, counting from 0.
- Under any elementary rule, the default budget covers the count, a list of ten and whether any fits, for a cuff (96 cells by five rows, or by four if it repeats, with any edges) and for a puzzle (12 cells by up to 30 rows, with a ring or a border, repeating or not). On a ring, it covers ten designs for those too.
- A *candidate* is a row that agrees with a chart's top row. Under any rule of width 3, for any chart of up to 96 cells by 40 rows, with any edges, repeating or not, the default budget covers the count, the list, whether any fits and a ring's designs, if there are at most 1,024 candidates.
- For those rules and charts, it also covers whether any fits, if one of the first 1,024 candidates in dictionary order does, and a list of rows or designs whose limit is reached among those.
- A list with a limit of up to 1,024, or `can_fit`, tries those first candidates before a costly sweep. If they don't settle it, that work is still paid for, and adds at most a 32nd to the price of a sweep that's beyond the default budget.
- Two rings are the same design if one is a rotation of the other. A mirror image is another design, unless it's also a rotation.
- `starting_rows` lists each design once if it's given `distinct_designs`, which is off by default. It shows the first of the design's rotations, in dictionary order, that fits the chart. The list is in dictionary order of the rows shown, and a limit counts designs from its start.
- `distinct_designs` works whether or not the chart repeats. With a border or open edges it's refused, whatever the budget. If the chart is also at fault, the refusal names that.
- A chart's text has a line for each row. A final line break is optional, and Windows line breaks are read too. The free mark has to be one character that isn't in the alphabet.
- `format_chart` writes no line break after the last row.
- `parse_chart` and `format_chart` refuse a chart with no rows or an empty row, so a blank line is refused. They don't check the rows' lengths, which depend on the rule and the edges.
- A line feed or a carriage return can't be the free mark, and `format_chart` refuses a cell whose character is one, since it could be read back as the end of a row.
- `format_row` and `format_chart` refuse a cell whose character would join the one before it, even if that's the free mark. They name the first cell that's at fault for any reason. The alphabet itself isn't refused, so its other rows can still be written.
