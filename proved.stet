// The laws that relate several calls. This file is only here for its proofs.
import big
import ./rowrules { ChartRow, Edges, Limit, Row, Rule, is_rotation_of }

pub fn count_and_list(
  rule: Rule,
  target: [u8],
  edges: Edges,
  budget: Size,
) -> (big.Nat, List<Row>) {
  // The count equals the length of the full list.
  claim if succeeds { result.0.value() == result.1.size }

  // Stepping any row in the list works, and gives the target.
  claim if succeeds {
    every row in result.1 { rule.step(row, edges) == target }
  }

  // Any row that steps to the target is in the list.
  claim if succeeds {
    every row: Row {
      if rule.step(row, edges) returns next and next == target { result.1.has(row) }
    }
  }

  (rule.count_predecessors(target, edges), rule.predecessors(target, edges, budget: budget))
}

pub fn shortest_and_reach(rule: Rule, pattern: Row, budget: Size) -> (List<Row>, Bool) {
  // A pattern that some row leads to is never called unreachable.
  claim if succeeds and result.1 { not result.0.has(pattern) }

  // If no row leads to a pattern, then it's in the list, or the list has shorter ones.
  claim if succeeds and not result.1 {
    result.0.has(pattern) or any listed in result.0 { listed.size < pattern.size }
  }

  // Either way, nothing in the list is longer than it.
  claim if succeeds and not result.1 {
    every listed in result.0 { listed.size <= pattern.size }
  }

  (rule.shortest_unreachable(budget: budget), rule.can_reach(pattern, :open, budget))
}

pub fn rings_and_step(rule: Rule, ring: Row, shift: Int, budget: Size) -> (List<Row>, Row) {
  // A ring is in the list exactly when stepping it moves each of its cells that far to the right.
  claim if succeeds {
    result.0.has(ring)
      == every at in 0..ring.size { result.1[at] == ring[(at - shift).floor_mod(ring.size)] }
  }

  (rule.shifting_rings(ring.size, shift, budget: budget), rule.step(ring, :ring))
}

pub fn count_and_list_for_chart(
  rule: Rule,
  chart: [ChartRow],
  edges: Edges,
  repeats: Bool,
  budget: Size,
) -> (big.Nat, List<Row>, Bool) {
  // The count equals the length of the full list, which has no row twice.
  claim if succeeds {
    result.0.value() == result.1.size and result.1.all_distinct(row => row)
  }

  // I'm told that nothing fits exactly when that list is empty.
  claim if succeeds { result.2 == (result.1.size > 0) }

  (
    rule.count_starting_rows(chart, edges, repeats, budget),
    rule.starting_rows(chart, edges, repeats, budget: budget),
    rule.can_fit(chart, edges, repeats, budget),
  )
}

pub fn designs_and_full_list(
  rule: Rule,
  chart: [ChartRow],
  repeats: Bool,
  limit: Limit,
  budget: Size,
) -> (List<Row>, List<Row>) {
  // I'm never given a row for a design that the full list lacks, such as a rotation that won't fit.
  claim if succeeds {
    every design in result.0 { result.1.has(design) }
  }

  // No two rows in my list are rotations of each other.
  claim if succeeds { rowrules.are_distinct_designs(result.0) }

  // Every row of the full list is a rotation of one in my list, unless my list reaches my limit.
  claim if succeeds and result.0.size < limit {
    every row in result.1 {
      any design in result.0 { is_rotation_of(row, design) }
    }
  }

  (
    rule.starting_rows(chart, :ring, repeats, limit, budget, distinct_designs: true),
    rule.starting_rows(chart, :ring, repeats, budget: budget),
  )
}

pub fn chart_and_steps(
  rule: Rule,
  start: Row,
  chart: [ChartRow],
  edges: Edges,
  repeats: Bool,
  budget: Size,
) -> (List<Row>, Bool) {
  // A row is in the full list exactly when it fits the chart as I step it forward myself.
  claim if succeeds { result.0.has(start) == result.1 }

  (
    rule.starting_rows(chart, edges, repeats, budget: budget),
    fits_when_stepped(rule, start, chart, edges, repeats),
  )
}

fn fits_when_stepped(
  rule: Rule,
  start: Row,
  chart: [ChartRow],
  edges: Edges,
  repeats: Bool,
) -> Bool {
  claim if succeeds and rule.accepts_chart(chart, edges, repeats) {
    result == rule.fits(start, chart, edges, repeats)
  }

  if start.any(cell => cell >= rule.symbols) { return false }

  var row = start
  for down, given in chart {
    invariant row == rule.after(start, edges, max(down - 1, 0))
    invariant every above in 0..down {
      rowrules.agrees(rule.after(start, edges, above), chart[above])
    }

    if down > 0 { row = rule.step(row, edges) }
    if row.size != given.size { return false }
    for at, cell in given {
      if cell is some(symbol) and row[at] != symbol { return false }
    }
  }

  not repeats or rule.step(row, edges) == start
}
