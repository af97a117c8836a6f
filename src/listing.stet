// Collects a chart's list from the rows that fit, which a search offers in dictionary order.

part of rowrules

type Listing {
  limit: Limit,
  distinct_designs: Bool,
  rows: List<Row> = [],
  // If designs are distinct, this has the first rotation of each row.
  designs: Set<Row> = Set(),
  offered: ProofOnly<List<Row>> = proof_only([]),
}
  claim @rows.size <= @limit
  claim @rows == if @distinct_designs { first_of_each(@offered) } else { @offered }
  claim if @distinct_designs {
    every design: Row { @designs.has(design) == has_design(@rows, design) }
  }

fn Listing.is_full(self) -> Bool { @rows.size == @limit }

// Keeps a row, unless designs are distinct and one of its rotations was offered earlier.
//
// The row is kept as it is, since its first rotation may not fit the chart. A design has at most
// one rotation for each cell, which limits how many rows it takes to fill the list.
fn Listing.offer(edit self, take row: Row, edit meter: Meter) fails OutOfBudget {
  proved require row.size > 0, not @is_full()
  claim if succeeds { @offered == old @offered + [old row] }
  claim @limit == old @limit and @distinct_designs == old @distinct_designs
  claim meter.paid_since(old meter) == first_rotation.calls.size * 5 * (old row).size
  claim fails == (Meter.spend failed _)

  // Each cell takes up to three comparisons, and is then written and looked up.
  if @distinct_designs { meter.spend(5, times: row.size) }

  @offered = proof_only(@offered + [row])
  if @distinct_designs and not @designs.add(first_rotation(row)) { return }

  @rows.push(row)
}
