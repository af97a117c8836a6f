// Finds out what a small one-dimensional cellular rule can produce: the rows that lead to a target,
// the rings that stay still or merely shift, the shortest patterns that can never arise, and the
// starting rows that fit a chart.
//
//     rule = Rule.elementary(110)
//     rows = rule.predecessors(parse_row("011111"), :ring)
//     patterns = rule.shortest_unreachable()
//     starts = rule.starting_rows(parse_chart("???0??\n0111??"), :ring)
//
// A search that needs more than its budget fails with OutOfBudget.

pub module

part src/rule, src/edges, src/text, src/overlap, src/walks
part src/count, src/predecessors, src/unreachable, src/rings, src/short_rings, src/catalog
part src/chart, src/starting_rows, src/plan, src/prices, src/candidates, src/sweep, src/listing
part src/rotation
part src/lemmas/walks, src/lemmas/strips, src/lemmas/ranks, src/lemmas/starts, src/lemmas/shifts
part src/lemmas/seeds, src/lemmas/turns, src/lemmas/scan, src/lemmas/catalog, src/lemmas/paths
part src/lemmas/trails, src/lemmas/columns, src/lemmas/fitting, src/lemmas/cones
part src/lemmas/candidates, src/lemmas/sweeps, src/lemmas/rotations, src/lemmas/listings
part src/lemmas/tries

import big
import unicode
import ./src/budget as budgets { Meter }
import ./src/node_set { NodeSet }
import ./src/numbering { are_digits, digits, digits_of, number_of, value }
import ./src/trellis as trellises { Trellis }

// A row of cells, from left to right. A rule with n symbols calls them 0 to n - 1.
pub type Row = List<u8>

// The most results that a search should return. It can't be 0, so that an empty list always means
// that there's nothing to find.
pub type Limit = Size where it >= 1

// More results than a list can hold.
pub const no_limit: Limit = 1 << 56

// How a search fails if it needs more steps than its budget. It then gives no answer at all.
pub type OutOfBudget = budgets.OutOfBudget

// In steps, each of which is roughly one link followed or one cell written.
pub const default_budget = 100_000_000

// Whether rows are in dictionary order, with none twice and no more than the limit.
pub spec fn is_listing(rows: [Row], limit: Int) -> Bool {
  rows.size <= limit and every at, later in rows {
    every earlier in rows[..at] { earlier.less(later) }
  }
}
