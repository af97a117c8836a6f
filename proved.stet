// The laws that relate several calls. This file is only here for its proofs.
import big
import ./rowrules { Edges, Row, Rule }

pub fn count_and_list(
  rule: Rule,
  target: [u8],
  edges: Edges,
  budget: Size,
) -> (big.Nat, List<Row>) {
  // The count equals the length of the full list.
  claim if succeeds { result.0.value() == result.1.size }

  // Stepping any row in the list works, and gives the target.
  claim if succeeds {
    every row in result.1 { rule.step(row, edges) == target }
  }

  // Any row that steps to the target is in the list.
  claim if succeeds {
    every row: Row {
      if rule.step(row, edges) returns next and next == target { result.1.has(row) }
    }
  }

  (rule.count_predecessors(target, edges), rule.predecessors(target, edges, budget: budget))
}

pub fn shortest_and_reach(rule: Rule, pattern: Row, budget: Size) -> (List<Row>, Bool) {
  // A pattern that some row leads to is never called unreachable.
  claim if succeeds and result.1 { not result.0.has(pattern) }

  // If no row leads to a pattern, then it's in the list, or the list has shorter ones.
  claim if succeeds and not result.1 {
    result.0.has(pattern) or any listed in result.0 { listed.size < pattern.size }
  }

  // Either way, nothing in the list is longer than it.
  claim if succeeds and not result.1 {
    every listed in result.0 { listed.size <= pattern.size }
  }

  (rule.shortest_unreachable(budget: budget), rule.can_reach(pattern, :open, budget))
}

pub fn rings_and_step(rule: Rule, ring: Row, shift: Int, budget: Size) -> (List<Row>, Row) {
  // A ring is in the list exactly when stepping it moves each of its cells that far to the right.
  claim if succeeds {
    result.0.has(ring)
      == every at in 0..ring.size { result.1[at] == ring[(at - shift).floor_mod(ring.size)] }
  }

  (rule.shifting_rings(ring.size, shift, budget: budget), rule.step(ring, :ring))
}
