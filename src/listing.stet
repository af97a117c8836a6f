// Collects a chart's list from the rows that fit, which a search offers in dictionary order.

part of rowrules

type Listing {
  limit: Limit,
  distinct_designs: Bool,
  rows: List<Row> = [],
  // If designs are distinct, this has the first rotation of each row.
  designs: Set<Row> = Set(),
  offered: ProofOnly<List<Row>> = proof_only([]),
}

fn Listing.is_full(self) -> Bool { @rows.size == @limit }

// Keeps a row, unless designs are distinct and one of its rotations was offered earlier.
//
// The row is kept as it is, since its first rotation may not fit the chart. A design has at most
// one rotation for each cell, which limits how many rows it takes to fill the list.
fn Listing.offer(edit self, take row: Row, edit meter: Meter) fails OutOfBudget {
  require row.size > 0

  @offered = proof_only(@offered + [row])
  if @distinct_designs {
    // Each cell takes up to three comparisons, and is then written and looked up.
    meter.spend(5, times: row.size)
    if not @designs.add(first_rotation(row)) { return }
  }

  @rows.push(row)
}
