# Notes

## Rules that must always hold
1. Every row that I'm given does what I asked when I step it myself. A predecessor steps to my target exactly, a starting row fits my chart, and a ring that's said to stay still, or to shift by some amount, does just that.
2. A list has nothing twice, and leaves out nothing that I asked for unless it reaches my limit. A count equals the length of the full list, without `distinct_designs`.
3. A row or a pattern is called unreachable only when no row leads to it, and I'm told that nothing fits a chart only when nothing does.
4. No unreachable pattern is shorter than those called shortest, and I'm told that there are none only when every pattern can arise.
5. With `distinct_designs`, no two rows in my list are rotations of each other. Every row of the full list is a rotation of one in my list, unless my list reaches my limit.
6. A search pays for its work from my budget, and if that runs out, it says so and gives me no answer, not even part of one. Only checking my target or my chart, and sorting the answer, are free. Counting a chart's starting rows is a search, as listing them and asking whether any fits are.
7. The default budget covers all that README.md says it does.
8. Text that's written for me never reads back as another row or chart.

## Other rules
These are the ones that neither SPEC.md nor README.md gives.

### Rows and rings
- "Can never arise" and "merely shift" are both about one step. A designer can still start from an unreachable pattern, and the ring searches don't look for rings that come back only after several steps.
- A *pattern* always has unknown cells around it, so an unreachable one can't appear anywhere in a row that has been stepped.
- A ring can be shorter than the window, which then goes round it more than once.
- With open edges, `step` refuses a row that's shorter than the window, since the next row would have no cells.
- A shift can be any number, and whole turns of the ring make no difference. So a ring that's all one symbol and stays still is listed for every shift.

### Charts
- A chart makes no sense if it has no rows, an empty row, a row of the wrong length, or a symbol or a border that the rule lacks. If it's also asked for `distinct_designs` without a ring, the refusal names the chart's own fault.

### Budgets
- A budget counts work and not time, so a search ends the same way on every machine.
- A chart's list with a limit of up to 1,024, or `can_fit`, tries the first 1,024 candidates before a costly sweep. If they don't settle it, that work is still paid for, and adds at most a 32nd to the price of a sweep that's beyond the default budget.

### Text
- The default alphabet is 0 to 9 and then a to z, so a rule with more than 36 symbols needs its own.
- An alphabet can repeat a character, to draw two symbols alike. `parse_row` then refuses that character, since it could mean either.
- `format_row` and `format_chart` name the first cell that's at fault for any reason. An alphabet whose characters can join isn't itself refused, so its other rows can still be written. A free mark that would join the cell before it is refused as any other cell is.
- `parse_chart` reads Windows line breaks too, and a final line break is optional. `format_chart` writes none after the last row.
- `parse_chart` and `format_chart` refuse a chart with no rows or an empty row, so a blank line is refused. They don't check the rows' lengths, which depend on the rule and the edges.
- The free mark has to be one character that isn't in the alphabet. A line feed or a carriage return can't be the free mark, and `format_chart` refuses a cell whose character is one, since it could be read back as the end of a row.
