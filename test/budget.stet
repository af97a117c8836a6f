// Checks that a small budget keeps every search short, however large the rule. This times the
// searches, and so also catches work that no claim has put a price on.
import rowrules { Edges, OutOfBudget, Rule }
import /tests/samples { free_chart }

// At two rows, this is wide enough to be swept under each of the rules.
const chart_size = 50

type Search =
  | predecessors(Edges)
  | shortest_unreachable
  | shifting_rings(Int)
  | steady_rings
  | count_starting_rows(Edges, height: Size)
  | starting_rows(Edges, height: Size)
  | designs(height: Size)

const searches: List<Search> = [
  :predecessors(:open),
  :predecessors(:ring),
  :predecessors(:border(0)),
  :predecessors(:border(1)),
  :shortest_unreachable,
  :shifting_rings(0),
  :shifting_rings(50),
  :steady_rings,
  :count_starting_rows(:ring, 1),
  :count_starting_rows(:ring, 2),
  :count_starting_rows(:border(0), 2),
  :count_starting_rows(:border(0), 10),
  :starting_rows(:ring, 1),
  :starting_rows(:ring, 2),
  :starting_rows(:border(0), 2),
  :starting_rows(:border(0), 10),
  :designs(1),
  :designs(2),
]

fn main() -> u8 {
  // The yardstick is a budget that's 500 times larger, so the machine's speed makes no difference.
  allowed = best_time(Rule.elementary(30), :steady_rings, 50_000)

  var is_in_time = true
  for (symbols, width) in [(2, 22), (4, 11), (16, 5), (256, 2)] {
    for left in [0, width / 2, width - 1] {
      rule = Rule.new(symbols, width, List.filled(symbols.pow(width), u8(0)), left)
      for search in searches {
        time = best_time(rule, search, 100)
        if time > allowed {
          Log.line("{search} took {time} with {symbols} symbols, width {width} and left {left}")
          is_in_time = false
        }
      }
    }
  }

  if is_in_time { 0 } else { 1 }
}

// Takes the quickest of several runs, since a busy machine can hold up any one of them.
fn best_time(rule: Rule, search: Search, budget: Size) -> Duration {
  var best = 1h
  for _ in 0..10 {
    start = Clock.monotonic()
    run(rule, search, budget) catch OutOfBudget(_) {}
    best = min(best, Clock.monotonic() - start)
  }

  best
}

fn run(rule: Rule, search: Search, budget: Size) {
  match search {
    :predecessors(edges) => _ = rule.predecessors([0], edges, budget: budget)
    :shortest_unreachable => _ = rule.shortest_unreachable(budget: budget)
    :shifting_rings(shift) => _ = rule.shifting_rings(100, shift, budget: budget)
    :steady_rings => _ = rule.steady_rings(100, budget)
    :count_starting_rows(edges, height) => {
      _ = rule.count_starting_rows(free_chart(chart_size, height), edges, budget: budget)
    }
    :starting_rows(edges, height) =>
      _ = rule.starting_rows(free_chart(chart_size, height), edges, budget: budget)
    :designs(height) => _ = rule.starting_rows(
      free_chart(chart_size, height),
      :ring,
      budget: budget,
      distinct_designs: true,
    )
  }
}
