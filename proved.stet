// The laws that relate several calls. This file is only here for its proofs.
import big
import ./rowrules { Edges, Rule }

pub fn count_and_list(
  rule: Rule,
  target: [u8],
  edges: Edges,
  budget: Size,
) -> (big.Nat, List<rowrules.Row>) {
  // The count equals the length of the full list.
  claim if succeeds { result.0.value() == result.1.size }

  (rule.count_predecessors(target, edges), rule.predecessors(target, edges, budget: budget))
}
