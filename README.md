# rowrules

This Stet package finds out what a small one-dimensional cellular rule can produce, before you use it for a textile or a puzzle. A *rule* is a table that gives each cell of a row its next symbol, from a short window of cells around it. Applying it to a whole row is a *step*, and a row's *predecessors* are the rows that step to it.

The package counts and lists a row's predecessors, and finds the shortest patterns that can never arise. It also finds the rings that stay still or merely shift, and the starting rows that fit a chart of several rows. It does this by linking windows that overlap and following those links, so it seldom has to go through every row.

## Getting started

Add the package to your project with `stet add PATH/TO/THIS/FOLDER local/rowrules`. This program then asks which rings lead to 011111 under rule 110, what that rule can never make, and which rings of 14 cells keep their shape. Its comments show what it prints.

```stet
import local/rowrules { Rule, format_row, parse_row }

fn main() {
  rule = Rule.elementary(110)
  target = parse_row("011111")

  Console.print("{rule.count_predecessors(target, :ring)}")  // 3
  for row in rule.predecessors(target, :ring) {
    Console.print(format_row(row))  // 001011, 001101, 110101
  }

  for pattern in rule.shortest_unreachable() {
    Console.print(format_row(pattern))  // 01010
  }

  for ring in rule.steady_rings(14) {
    Console.print("{format_row(ring.cells)} {ring.shift}")  // 00000000000000 0, 00010011011111 -4
  }
}
```

demo/main.stet is a longer program, which draws swatches and handles a search that runs out of budget. Try it with `stet run demo/main.stet`.

## Rules and rows

A rule has 2 to 256 symbols, numbered from 0. A row is a list of one or more symbols. `parse_row` and `format_row` convert rows from and to text, with digits or with an alphabet of your own, such as `".#"`. Each character that a person sees, such as an emoji, stands for one symbol. If a cell's character would join the one before it, as a skin tone joins a thumb, the text would read back wrong, so `format_row` and `format_chart` refuse that cell.

| To make a rule from | Write |
|-|-|
| Its table, with the windows in dictionary order (00, 01, 10, 11) | `Rule.new(symbols: 2, width: 2, table: [0, 1, 1, 0])` |
| A function of the window | `Rule.from_function(3, 3, cells => (cells[0] + cells[2]) % 3)` |
| A Wolfram number | `Rule.elementary(30)` |

A window is centered on its cell, and an even one has its extra cell on the right. To move it, pass `left`, the number of cells on the left.

A call about a row also takes its *edges*, which say what lies beyond its ends:

| Edges | Beyond the ends | A predecessor has |
|-|-|-|
| `:open` | Unknown cells. Use this for a pattern inside a longer row | `width - 1` more cells than its target |
| `:ring` | The row's other end | The same number |
| `:border(0)` | That symbol, on both sides | The same number |

A rule or a row that makes no sense fails with `BadRule` or `BadRow`. A limit below 1, or a negative size or budget, panics in your own code, so check one that comes from a user.

## What you can ask a rule

| Call | What it returns |
|-|-|
| `step(row, edges)` | The next row |
| `count_predecessors(target, edges)` | How many rows step to the target, as an exact `big.Nat` |
| `predecessors(target, edges)` | Those rows |
| `can_reach(target, edges)` | Whether there are any |
| `shortest_unreachable()` | All the shortest patterns that have no predecessor. If the list is empty, every pattern of any length can arise |
| `still_rings(size)` | The rings that a step leaves unchanged |
| `shifting_rings(size, shift)` | The rings that a step moves that far to the right, or to the left if it's negative |
| `steady_rings(size)` | The rings that stay still or shift by any amount, each with its smallest shift and its period |
| `count_starting_rows(chart, edges)` | How many starting rows fit a chart, as an exact `big.Nat` |
| `starting_rows(chart, edges)` | Those rows, or with `distinct_designs: true`, one for each design of ring |
| `can_fit(chart, edges)` | Whether there are any |

Lists of rows are in dictionary order. Each rotation of a ring counts as another row, except in `steady_rings`, which gives only the first, and when you ask for [distinct designs](#each-design-once).

If you only want a few rows, pass a limit, as in `rule.predecessors(target, :ring, limit: 2)`. Every call that returns a list takes one, except `steady_rings`. You get the same rows each time, though only `starting_rows` promises that they're the first in dictionary order.

All the calls in the table but `step` and `count_predecessors` are *searches*, and take a `budget` that limits their work. A search that needs more fails with `OutOfBudget`, and gives no answer at all. [How far a search reaches](#how-far-a-search-reaches) says what the default budget covers. `Rule.from_function` has a budget too, for filling in its table.

## Charts

A chart is one or more rows, from the top down, and each cell is a symbol or is free. A starting row *fits* if it agrees with every symbol given in the top row, its step agrees with the second row, and so on.

```stet
import local/rowrules { Rule, format_row, parse_chart }

fn main() {
  rule = Rule.elementary(110)
  chart = parse_chart("""
    ???.??
    .###??
    """, ".#")

  Console.print("{rule.count_starting_rows(chart, :ring)}")  // 2
  for row in rule.starting_rows(chart, :ring) {
    Console.print(format_row(row, ".#"))  // ..#.#., ..#.##
  }

  Console.print("{rule.can_fit(chart, :ring, repeats: true)}")  // false
}
```

- **Edges** apply at every step. With a ring or a border, all rows are equally long. With open edges, each is `width - 1` cells shorter than the one above.
- **With `repeats: true`,** the row after the chart's last has to be the starting row again, unshifted. It may also come back sooner. A chart with open edges can't repeat.
- **As text,** a chart has a line for each row. `parse_chart` and `format_chart` take an alphabet, and a mark for free cells, which is `?` unless you pass another, as in `free: "*"`. In code, a `Chart` is a list of rows with `none` for a free cell, as in `[[1, none, 0]]`.
- **A chart that makes no sense** fails with `BadChart`, whatever the budget. That names the row and the cell at fault, if there is one, counting from 0.

### Each design once

A tube looks the same wherever its round begins, so two rings are the same *design* if one is a rotation of the other. A mirror image is another design, unless it's also a rotation. Pass `distinct_designs: true` to list each design once:

```stet
import local/rowrules { Rule, format_row, parse_chart }

fn main() {
  rule = Rule.elementary(54)
  chart = parse_chart("????????????\n".repeat(4))

  Console.print("{rule.count_starting_rows(chart, :ring, repeats: true)}")  // 85
  designs = rule.starting_rows(chart, :ring, repeats: true, distinct_designs: true)
  Console.print("{designs.size}")  // 12

  for row in rule.starting_rows(chart, :ring, repeats: true, limit: 3, distinct_designs: true) {
    Console.print(format_row(row))  // 000000000000, 000001000001, 000001000101
  }
}
```

- **A design is shown by its first rotation that fits the chart,** in dictionary order. That's its very first rotation unless your clues rule that one out. The ring `1?0` gives 100 and 110, since 001 and 011 don't fit it.
- **The list is in dictionary order** of the rows shown, and a limit counts designs from its start.
- **It's only for rings,** whether or not they repeat. With a border or open edges, it fails with `BadChart`, whatever the budget.

## How far a search reaches

A budget is a number of steps of work, each of which is roughly one link followed or one cell written. The default is 100 million, which usually lasts under a second and takes under 200 MB. Ordinary searches can pass 200 MB, though. `can_reach` took nearly 400 MB for 190,000 cells under a rule of width 9, and a search on a row of 49 million cells took 2 s and 1.9 GB.

### Predecessors

Counting or listing predecessors makes one pass over the rule's table for each cell of the target, and doesn't go through every row. A ring repeats that `symbols ^ (width - 1)` times. So with 16 symbols and a width of 3, the default budget only covers rings of up to 95 cells.

Counting predecessors has no budget, and can be slow. It took 17 s for a ring of 40 cells with 8 symbols and a width of 5. A huge count also takes longer to add, so that twice the cells take four times as long: 400,000 blanks under rule 0 took 14 s.

### Rings

A short ring is within reach however wide the rule, since the package steps every ring of that size when that's less work. If there are at most 1,024 possible rows of its length, as with ten cells of two symbols, its count takes under a second. The default budget then covers its predecessors, `can_reach`, and the still, shifting and steady rings of that length.

Finding rings that shift further than the window reaches can take exponential time. The default budget covers every elementary rule's steady rings of up to 21 cells, and some rules reach further.

### Unreachable patterns

`shortest_unreachable` can take exponential time too, and can cost far more for a rule than for its mirror image. Four steps of rule 30, taken as one rule, run out of the default budget, though a budget of 300 million is enough. The mirror image needs no more than 1,000 steps. So if a rule runs out, you can ask about its mirror image, and reverse each pattern that you get.

### Starting rows

Under any elementary rule, the default budget covers the count, a list of ten, `can_fit` and a ring's first ten designs for these two kinds of chart:

- A cuff has 96 cells by five rows, or by four if it repeats, with any edges. It takes up to 0.2 s.
- A puzzle has 12 cells by up to 30 rows, with a ring or a border, repeating or not. It takes 0.01 s.

A *candidate* is a row that agrees with the chart's top row. Under any rule of width 3, and for any chart of up to 96 cells by 40 rows, with any edges, repeating or not, the default budget also covers these cases:

- If there are at most 1,024 candidates, it covers the count, the full list, `can_fit` and all of a ring's designs.
- If one of the first 1,024 candidates in dictionary order fits, it covers `can_fit`.
- If a list of rows or of designs reaches its limit among those first 1,024, it covers that list.

Otherwise, height costs far more than width. These are about the widest charts that the default budget can count, under a rule of width 3, when every cell is free. A chart that repeats counts as one row taller.

| Rows | 2 symbols, ring | 2 symbols, other edges | 3 symbols, ring | 3 symbols, other edges |
|-|-|-|-|-|
| 2 | 19,000 | 39,000 | 5,000 | 16,000 |
| 3 | 4,800 | 19,000 | 570 | 5,000 |
| 4 | 1,100 | 9,000 | 11 | 1,600 |
| 5 | 200 | 4,500 | 11 | 400 |
| 6 | 17 | 2,000 | 11 | 36 |
| 8 | 17 | 200 | 11 | 11, with a border |
| 30 | 15 | 15, with a border | 10 | 10, with a border |

A chart is either swept from left to right or has each candidate tried, whichever is cheaper, and a short list tries the first candidates before a costly sweep. So clues in the top row can bring a taller chart within reach, but those in other rows do little.

Past its first 1,024 candidates, a chart can run out where a taller one doesn't. Take the rule that changes nothing, and a ring of 96 cells whose only clue is a 1 in its last row, twelfth from the right. `can_fit` runs out on a sweep at 9 rows, but answers at 25 rows, which are too many to sweep.

A search for distinct designs still goes through the rows that it leaves out, up to the last design that you want, and pays five more steps for each cell of each row. So all of a chart's designs cost more than all of its rows.

### Some times

These times are from the benchmark.

| Job | Time |
|-|-|
| Count the predecessors of 100,000 cells, under rule 110 | 0.01 s |
| List ten predecessors of a ring of a million cells | 0.13 s |
| List two million predecessors of 21 cells | 0.3 s |
| Find rule 30's steady rings of 32 cells | 0.09 s |
| The same, of 64 cells | Out of budget, after 0.2 s |

## What's proved

These hold for every rule and every kind of edges, whenever the call returns an answer. A list that has reached your limit may leave rows out.

- Every listed predecessor steps to the target exactly. The full list has them all, and the count equals its length.
- `can_reach` is false exactly when the target has no predecessor.
- `shortest_unreachable` lists all the shortest patterns that have no predecessor, and no others. Its list is empty only if every pattern can arise.
- `still_rings` and `shifting_rings` list all the rings of that size that stay still or shift that far, and no others.
- `steady_rings` lists all the rings of that size that stay still or shift by any amount, and no others. Each is there once, as its first rotation, with its smallest shift and its period, which is the length of the motif that it repeats. They're in order of shift (0, 1, -1, 2 and so on), and then in dictionary order.
- Every listed starting row fits the chart when you `step` it. Without `distinct_designs`, the full list has them all, the count equals its length, and a limit gives you the first ones.
- With `distinct_designs`, no two listed rows are rotations of each other, and each is the first of its rotations that fits. The full list has a rotation of every row that fits, and a limit gives you the first ones.
- `can_fit` is false, and the count is 0, exactly when no row fits.
- Every list but that of `steady_rings` is in dictionary order, with no row twice and no more rows than your limit.

When a ring shifts further than the window reaches, "no others" holds because each ring that the search guesses is checked on every call.

These hold whether or not there's an answer:

- Every search ends. It has just the budget that you gave it, and fails with `OutOfBudget` exactly when that runs out.
- A search's list never has more cells than its budget.
- A search is charged for its main work: passes over the table, comparisons with a border, predecessors built, rings guessed or stepped, and sets of patterns extended. For a chart, that's rows stepped, columns compared, links followed, counts added and designs worked out.
- A chart search refuses exactly the charts that make no sense, and `distinct_designs` on anything but a ring, whatever its budget.
- `Rule.new` accepts exactly the rules that make sense, and places the window as described. `Rule.elementary` makes the table that the number stands for.
- No call panics, if your limit is at least 1 and your size and budget aren't negative, though one can run out of memory. That isn't proved of `Rule.from_function`, which runs your code.

The charges are proved only in the functions that do each kind of work. It isn't proved that a search does no unpaid work elsewhere, so the proofs don't limit its total time or memory. Checking the target or the chart and sorting the answer aren't charged for.

## What's only tested

- The default budget covers what this page says it does. The proofs would let a search charge too much, so scripts try the most costly cuffs and puzzles, a sample of charts with 1,024 candidates or more, and short rings under wide rules, whose counts are timed too. Another script reads the sizes of rings, the table of charts and the two examples of running out from this page, and runs them. The other times, and the amounts of memory, were measured by hand.
- A small budget keeps a search short, however large the rule.
- `Rule.from_function` makes the right table, places its window as described and keeps to its budget.
- Rows and charts convert to and from text, which never reads back as another row or chart. A refusal names the right reason, row and cell.
- The proofs mean the same by a step, a shift and a rotation as this page does. For that, the tests compare the package with a separate model that tries every row, for all 256 elementary rules and for random rules of up to three symbols and a width of four.

## Where things are

- rowrules.stet lists the parts in src/ by topic, and each part begins by saying what it does. src/overlap.stet is the one to read first, and src/plan.stet chooses how a chart is solved.
- proved.stet restates the main rules in terms of the calls themselves, such as `step`. The lemmas are in src/lemmas/.
- tests/ has the tests and their model, test/ has the scripts that check how far a search reaches, and bench/main.stet is the benchmark.
- NOTES.md has the rules that must always hold, and the smaller ones that this page leaves out.
