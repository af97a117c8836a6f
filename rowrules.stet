// Finds out what a small one-dimensional cellular rule can produce: the rows that lead to a target,
// the rings that stay still or merely shift, the shortest patterns that can never arise, and the
// starting rows that fit a chart.
//
//     rule = Rule.elementary(110)
//     rows = rule.predecessors(parse_row("011111"), :ring)
//     patterns = rule.shortest_unreachable()
//     starts = rule.starting_rows(parse_chart("???0??\n0111??"), :ring)
//
// A search that needs more than its budget fails with OutOfBudget.

pub module

// Rules, rows and the overlap graph.
part src/rule, src/edges, src/text, src/overlap, src/walks
part src/lemmas/walks, src/lemmas/strips, src/lemmas/ranks

// Predecessors, and patterns that have none.
part src/count, src/predecessors, src/unreachable
part src/lemmas/starts, src/lemmas/paths, src/lemmas/trails

// Rotation.
part src/rotation
part src/lemmas/turns, src/lemmas/designs, src/lemmas/first_rotation, src/lemmas/scan

// Rings that are short, or that stay still or shift.
part src/short_rings, src/rings, src/catalog
part src/lemmas/short_rings, src/lemmas/shifts, src/lemmas/seeds, src/lemmas/catalog

// Charts.
part src/chart, src/starting_rows, src/plan, src/prices, src/candidates, src/sweep, src/listing
part src/lemmas/columns, src/lemmas/fitting, src/lemmas/cones, src/lemmas/candidates
part src/lemmas/sweeps

import big
import unicode
import ./src/budget as budgets { Meter }
import ./src/node_set { NodeSet }
import ./src/numbering { are_digits, digits, digits_of, number_of, value }
import ./src/trellis as trellises { Trellis }

// A row of cells, from left to right. A rule with n symbols calls them 0 to n - 1.
pub type Row = List<u8>

// The most results that a search should return. It can't be 0, so that an empty list always means
// that there's nothing to find.
pub type Limit = Size where it >= 1

// More results than a list can hold.
pub const no_limit: Limit = 1 << 56

// How a search fails if it needs more steps than its budget. It then gives no answer at all.
pub type OutOfBudget = budgets.OutOfBudget

// In steps, each of which is roughly one link followed or one cell written.
pub const default_budget = 100_000_000

// Whether rows are in dictionary order, with none twice and no more than the limit.
pub spec fn is_listing(rows: [Row], limit: Int) -> Bool {
  rows.size <= limit and every at, later in rows {
    every earlier in rows[..at] { earlier.less(later) }
  }
}
