import big
import rowrules { Rule }
import ./helpers { Sketch }
import ./model

test "every short row's count agrees with the model" (sketch: Sketch) {
  rule = sketch.rule()
  for edges in helpers.all_edges {
    for size in 1..=3 {
      for target, rows in model.predecessors_by_target(rule, size, edges) {
        expect rule.count_predecessors(target, edges).to_u64() == u64(rows.size)
      }
    }
  }
}

test "under rule 30, any pattern has exactly four predecessors" (cells: List<Bool>) {
  pattern = cells.map(is_set => u8(if is_set { 1 } else { 0 })) + [1]
  expect Rule.elementary(30).count_predecessors(pattern, :open).to_u64() == 4
}

test "a count that needs more than 64 bits is exact" {
  blank = List.filled(200, u8(0))
  two = big.Nat.from_u64(2)
  expect Rule.elementary(0).count_predecessors(blank, :open) == two.pow(202)
  expect Rule.elementary(0).count_predecessors(blank, each(:ring, :border(1))) == two.pow(200)
}

test "a target that makes no sense is refused, and not counted as unreachable" {
  rule = Rule.elementary(30)
  expect rule.count_predecessors([], :ring) fails :too_short
  expect rule.count_predecessors([0, 2], :open) fails :unknown_symbol_at(1)
  expect rule.count_predecessors([0], :border(2)) fails :unknown_border
}
