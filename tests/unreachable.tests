import random
import rowrules { OutOfBudget, Rule }
import ./helpers { Sketch, parse_rows }
import ./model

test "rule 110 can never make 01010" {
  expect Rule.elementary(110).shortest_unreachable() == [[0, 1, 0, 1, 0]]
}

test "a limit always picks the same patterns" {
  rule = Rule.elementary(22)
  expect rule.shortest_unreachable() == parse_rows("10010101 10101001")
  expect rule.shortest_unreachable(limit: 1) == parse_rows("10101001")
}

// These are known as the surjective elementary rules.
const rules_that_reach_everything: List<u8> = [
  15, 30, 45, 51, 60, 75, 85, 86, 89, 90, 101, 102, 105, 106, 120,
  135, 149, 150, 153, 154, 165, 166, 169, 170, 180, 195, 204, 210, 225, 240,
]

test "every elementary rule's shortest unreachable patterns agree with the model" {
  for number in 0..256 {
    rule = Rule.elementary(u8(number))
    expect rule.shortest_unreachable().is_empty() == rules_that_reach_everything.has(u8(number))
    expect_as_in_model(rule, up_to: 9)
  }
}

test "any small rule's shortest unreachable patterns agree with the model" (sketch: Sketch) {
  expect_as_in_model(sketch.rule(), up_to: if sketch.symbols == 2 { 9 } else { 5 })
}

test "none of the shortest patterns is left out when they're long" {
  rule = Rule.new(2, 4, rowrules.parse_row("1000010111101010"))
  expect rule.shortest_unreachable().map(pattern => pattern.size) == [11, 11, 11]
  expect_as_in_model(rule, up_to: 11)
}

// The model can only try patterns up to some size, so longer ones are checked by counting.
fn expect_as_in_model(rule: Rule, up_to: Int) {
  patterns = rule.shortest_unreachable()
  expect patterns.filter(pattern => pattern.size <= up_to)
    == model.shortest_unreachable(rule, up_to)
  expect patterns.all(pattern => rule.count_predecessors(pattern, :open).is_zero())
  expect helpers.is_selection(rule.shortest_unreachable(limit: 2), patterns, 2)
}

test "cells that a rule ignores change nothing, though its graph then has 256 nodes" {
  narrow = Rule.elementary(each(30, 37, 110))
  wide = Rule.new(2, 9, List.filled_by(512, window => narrow.table[(window >> 3) & 7]))
  expect wide.shortest_unreachable() == narrow.shortest_unreachable()
}

test "a symbol that the table never gives is unreachable by itself" {
  expect Rule.new(4, 1, [0, 0, 2, 2]).shortest_unreachable() == [[1], [3]]
}

test "any budget gives the whole answer or none, whether or not everything can be reached" {
  rule = Rule.elementary(each(30, 37, 110))
  helpers.expect_all_or_nothing(budget => rule.shortest_unreachable(budget: budget))
}

test "a rule that's too hard for the budget gets no verdict" {
  var rng = random.new(1)
  rule = Rule.new(2, 9, List.filled_by(512, _ => u8(rng.below(2))))
  expect rule.shortest_unreachable(budget: 1_000_000) fails OutOfBudget { budget: 1_000_000 }
}

test "the patterns that are written count against the budget" {
  // Each cell is one of rule 110's in any of eight colors. The colors just drift, so the search is
  // as short as rule 110's, but it ends with 01010 in every coloring.
  plain = Rule.elementary(110)
  colored = Rule.from_function(16, 3, cells => {
    plain.table[cells[0] / 8 * 4 + cells[1] / 8 * 2 + cells[2] / 8] * 8 + cells[2] % 8
  })

  expect colored.shortest_unreachable().size == 8 * 8 * 8 * 8 * 8
  expect colored.shortest_unreachable(limit: 10, budget: 100_000).size == 10
  expect colored.shortest_unreachable(budget: 100_000) fails OutOfBudget { budget: 100_000 }
}
