import random
import rowrules { OutOfBudget, Rule }
import ./helpers { Sketch, parse_rows }
import ./model

test "every short row's predecessors agree with the model" (sketch: Sketch) {
  for size in 1..=3 { expect_as_in_model(sketch.rule(), size) }
}

test "every elementary rule's predecessors agree with the model" {
  for number in 0..256 { expect_as_in_model(Rule.elementary(u8(number)), 6) }
}

fn expect_as_in_model(rule: Rule, size: Int) {
  for edges in helpers.all_edges {
    for target, rows in model.predecessors_by_target(rule, size, edges) {
      expect rule.predecessors(target, edges) == rows
      expect rule.can_reach(target, edges) == (rows.size > 0)
      expect helpers.is_selection(rule.predecessors(target, edges, limit: 3), rows, 3)
    }
  }
}

test "a limit always picks the same predecessors" {
  rule = Rule.elementary(0)
  expect rule.predecessors([0; 4], :ring, limit: 3) == parse_rows("0000 0010 0100")
  expect rule.predecessors([0; 4], :border(0), limit: 3) == parse_rows("0000 0001 0010")
}

test "a few predecessors of a long row are found, though there are far too many to list" {
  rule = Rule.elementary(110)
  edges = each(helpers.all_edges)
  var rng = random.new(1)
  target = rule.step(List.filled_by(20_000, _ => u8(rng.below(2))), edges)

  rows = rule.predecessors(target, edges, limit: 5)
  expect Set.of(rows).size == 5
  expect rows.all(row => model.step(rule, row, edges) == target)
  expect rule.predecessors(target, edges) fails OutOfBudget { budget: rowrules.default_budget }
}

test "a row that only goes wrong at its end costs no more than any other" {
  // Rule 4 never puts two ones side by side, but has countless ways to make the zeros before them.
  target = List.filled(1000, u8(0)) + [1, 1]
  expect Rule.elementary(4).predecessors(target, :open, budget: 8 * target.size) == []
}

test "all 256 symbols can be used" {
  rule = Rule.new(256, 1, List.filled_by(256, symbol => u8(255 - symbol)))
  expect rule.predecessors([0, 255], :border(255)) == [[255, 0]]
}

test "any budget gives the whole list or none of it" {
  rule = Rule.elementary(110)
  edges = each(helpers.all_edges)
  helpers.expect_all_or_nothing(budget => rule.predecessors([1, 1, 1, 1], edges, budget: budget))
}

test "the rows that are written count against the budget" {
  rule = Rule.elementary(0)
  expect rule.predecessors([0; 12], :ring).size == 4096
  expect rule.predecessors([0; 12], :ring, limit: 10, budget: 40_000).size == 10
  expect rule.predecessors([0; 12], :ring, budget: 40_000) fails OutOfBudget { budget: 40_000 }
}

test "comparing a row's ends with its border counts against the budget" {
  // A pass over this table takes 4,096 steps. But each of its 2,048 nodes has 11 cells, which are
  // spelled out for each end of the row.
  rule = Rule.new(2, 12, List.filled(4096, u8(0)), left: 11)
  expect rule.can_reach([0], :open, budget: 5000)
  expect rule.can_reach([0], :border(1), budget: 40_000) fails OutOfBudget { budget: 40_000 }
  expect rule.can_reach([0], :border(1), budget: 60_000)
}

test "a row isn't called unreachable for lack of budget, or because it makes no sense" {
  rule = Rule.elementary(110)
  expect rule.can_reach([0, 1, 0, 1, 0], :open, budget: 3) fails OutOfBudget { budget: 3 }
  expect rule.can_reach([0, 2], :open) fails rowrules.BadRow.unknown_symbol_at(1)
}
