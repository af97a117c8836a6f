// Holds each way of searching to the budget that it needs, since callers choose theirs by that.
import rowrules { OutOfBudget, Rule, parse_row }
import ./helpers { chart, parse_rows }
import ./samples { free_chart }

// Expects a search to give this answer with this budget, and to run out with one step fewer.
fn expect_cost<T: Equal, E>(steps: Size, answer: T, search: fn(Size) -> T fails E | OutOfBudget) {
  expect search(steps) == answer
  expect search(steps - 1) fails OutOfBudget { .. }
}

test "the cost of a ring's predecessors, by the graph and when it's short" {
  (target, rows, steps) = each(("011111", "001011 001101 110101", 237), ("11", "01 10", 32))
  expect_cost(steps, parse_rows(rows), budget => {
    Rule.elementary(110).predecessors(parse_row(target), :ring, budget: budget)
  })
}

test "the cost of a chart's count, by a sweep and by trying its candidates" {
  (given, steps) = each(("???0??/0111??", 752), ("001?1?/0111??", 180))
  expect_cost(steps, "2", budget => {
    "{Rule.elementary(110).count_starting_rows(chart(given), :ring, budget: budget)}"
  })
}

test "the cost of a chart's designs" {
  (rule, given) = (Rule.elementary(110), chart("??????/111111"))
  expect_cost(920, parse_rows("010101 011011"), budget => {
    rule.starting_rows(given, :ring, budget: budget, distinct_designs: true)
  })
}

test "the cost of a short list that's filled before a sweep" {
  expect_cost(3384, parse_rows("0".repeat(96)), budget => {
    Rule.elementary(110).starting_rows(free_chart(96, 9), :ring, limit: 1, budget: budget)
  })
}
