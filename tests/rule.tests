import rowrules { BadRule, OutOfBudget, Rule }
import ./helpers { Sketch }
import ./model

test "a Wolfram number's lowest bit is for the window 000" {
  expect Rule.elementary(110).table == [0, 1, 1, 1, 0, 1, 1, 0]
}

test "rule 30 grows its known triangle" {
  rule = Rule.elementary(30)
  expect rule.step([0, 0, 0, 1, 0, 0, 0], :ring) == [0, 0, 1, 1, 1, 0, 0]
  expect rule.step([0, 0, 1, 1, 1, 0, 0], :open) == [1, 1, 0, 0, 1]
  expect rule.step([0, 1, 1, 0, 0, 1, 0], :border(0)) == [1, 1, 0, 1, 1, 1, 1]
}

test "an even window has its extra cell on the right, unless the caller moves it" {
  last_cell: List<u8> = [0, 1, 0, 1]
  expect Rule.new(2, 2, last_cell).step([0, 1, 0], :ring) == [1, 0, 0]
  expect Rule.new(2, 2, last_cell, left: 1).step([0, 1, 0], :ring) == [0, 1, 0]
}

test "a step agrees with the model, even on rows that are shorter than the window" (
  sketch: Sketch,
) {
  rule = sketch.rule()
  for edges in helpers.all_edges {
    for size in (if edges is :open { rule.width } else { 1 })..=5 {
      for row in model.all_rows(rule.symbols, size) {
        expect rule.step(row, edges) == model.step(rule, row, edges)
      }
    }
  }
}

test "a rule that makes no sense is refused" {
  expect Rule.new(1, 1, [0]) fails :symbol_count(1)
  expect Rule.new(257, 1, [0]) fails :symbol_count(257)
  expect Rule.new(2, 0, [0]) fails :width(0)
  expect Rule.new(2, 2, [0, 1, 0]) fails :table_size(3)
  expect Rule.new(2, Int.max_value(), []) fails :table_size(0)
  expect Rule.new(2, 1, [0, 2]) fails :table_entry(1)
  expect Rule.new(2, 1, [0, 1], left: each(-1, 1)) fails :cell_outside_window
}

fn refusal(symbols: Int, width: Int, table: [u8], left: Int? = none) -> Text? {
  _ = Rule.new(symbols, width, table, left) catch e { return "{e}" }
  none
}

test "a refused rule prints its reason" {
  expect refusal(1, 1, [0]) == "a rule has 2 to 256 symbols, not 1"
  expect refusal(2, 0, [0]) == "a window has at least one cell, not 0"
  expect refusal(2, 2, [0, 1, 0]) == "the table has 3 entries, which isn't one for each window"
  expect refusal(2, 1, [0, 2]) == "entry 1 of the table isn't one of the rule's symbols"
  expect refusal(2, 1, [0, 1], left: 1) == "a window has to include the cell that it decides"
}

test "a row that the rule can't step is refused" {
  rule = Rule.elementary(30)
  expect rule.step([], each(helpers.all_edges)) fails :too_short
  expect rule.step([0, 1], :open) fails :too_short
  expect rule.step([0, 1, 2], :ring) fails :unknown_symbol_at(2)
  expect rule.step([0, 1, 1], :border(2)) fails :unknown_border
}

test "a rule can be given as a function of its window" {
  expect Rule.from_function(2, 3, cells => cells[0] ^ (cells[1] | cells[2])) == Rule.elementary(30)
  expect Rule.from_function(3, 2, cells => cells[0], left: 1)
    == Rule.new(3, 2, [0, 0, 0, 1, 1, 1, 2, 2, 2], left: 1)
}

test "a function's table takes a step for each cell of each window" {
  expect Rule.from_function(2, 3, _ => 0, budget: 24) == Rule.elementary(0)
  expect Rule.from_function(2, 3, _ => 0, budget: 23) fails OutOfBudget { budget: 23 }
}

test "a function that makes no rule, or too large a one, is refused" {
  expect Rule.from_function(0, 3, _ => 0) fails BadRule.symbol_count(0)
  expect Rule.from_function(2, 0, _ => 0) fails BadRule.width(0)
  expect Rule.from_function(2, 3, _ => 2) fails BadRule.table_entry(0)
  expect Rule.from_function(2, each(40, 62, Int.max_value()), _ => 0) fails OutOfBudget { .. }
}
