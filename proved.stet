// The laws that relate several calls. This file is only here for its proofs.
import big
import ./rowrules { Edges, Row, Rule }

pub fn count_and_list(
  rule: Rule,
  target: [u8],
  edges: Edges,
  budget: Size,
) -> (big.Nat, List<Row>) {
  // The count equals the length of the full list.
  claim if succeeds { result.0.value() == result.1.size }

  // Stepping any row in the list works, and gives the target.
  claim if succeeds {
    every row in result.1 { rule.step(row, edges) == target }
  }

  // Any row that steps to the target is in the list.
  claim if succeeds {
    every row: Row {
      if rule.step(row, edges) returns next and next == target { result.1.has(row) }
    }
  }

  (rule.count_predecessors(target, edges), rule.predecessors(target, edges, budget: budget))
}
