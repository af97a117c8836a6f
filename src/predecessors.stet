// Lists a row's predecessors.
//
// It first counts the walks that lead on from each node at each cell. Those counts then say which
// link the nth walk takes at every turn, so listing never enters a dead end.

part of rowrules

// Returns the rows that step to `target`, in dictionary order. With open edges, each has
// `width - 1` more cells than the target.
pub fn Rule.predecessors(
  self,
  target: [u8],
  edges: Edges,
  limit: Limit = no_limit,
  budget: Size = default_budget,
) -> List<Row> fails BadRow | OutOfBudget {
  @check_row(target, edges)
  var meter = Meter.new(budget)
  var rows = @list_predecessors(target, edges, limit, edit meter)
  rows.sort()
  rows
}

// Returns whether any row steps to `target`.
pub fn Rule.can_reach(self, target: [u8], edges: Edges, budget: Size = default_budget) -> Bool
    fails BadRow | OutOfBudget {
  not @predecessors(target, edges, limit: 1, budget: budget).is_empty()
}

fn Rule.list_predecessors(
  self,
  target: [u8],
  edges: Edges,
  limit: Limit,
  edit meter: Meter,
) -> List<Row> fails OutOfBudget {
  var rows = List<Row>(), counts = List<List<Size>>(), counted_for: Goal? = none
  for start in 0..@links.size {
    if rows.size == limit { break }

    goal = @goal_from(start, edges) else continue
    if counted_for != goal {
      meter.spend(@table.size, times: target.size)
      counts = @capped_counts(target, goal, limit)
      counted_for = goal
    }

    wanted = min(counts[target.size][start], limit - rows.size)
    meter.spend(target.size * @symbols + @width, times: wanted)
    for position in 0..wanted {
      rows.push(@trim(@nth_walk(start, position, target, counts), edges))
    }
  }

  rows
}

// Counts the walks from every node, up to `cap`. Entry n of the result is for the last n labels.
// The cap keeps the counts small, and makes no difference to the first `cap` walks.
fn Rule.capped_counts(self, labels: [u8], goal: Goal, cap: Limit) -> List<List<Size>> {
  var counts = List<List<Size>>()
  counts.push(List.filled_by(@links.size, node => if @can_finish_at(node, goal) { 1 } else { 0 }))
  for at, label in reverse labels {
    counts.push(@counts_before(counts[labels.size - 1 - at], label, cap))
  }

  counts
}

// Given the capped counts for some labels, returns those for one more label in front of them.
fn Rule.counts_before(self, later: [Size], label: u8, cap: Limit) -> List<Size> {
  var counts = List<Size>()
  counts.reserve(@links.size)
  for links in @links {
    var count: Size = 0
    for link in links {
      if link.label == label { count = min(count + later[link.to], cap) }
    }

    counts.push(count)
  }

  counts
}

// Returns the strip at `position`, in dictionary order, among the counted walks from `start`.
fn Rule.nth_walk(
  self,
  start: Size,
  position: Size,
  labels: [u8],
  counts: [List<Size>],
) -> List<u8> {
  var strip = digits_of(start, @symbols, @width - 1), node = start, to_skip = position
  for at, label in labels {
    symbol = choose_link(@links[node], label, counts[labels.size - 1 - at], edit to_skip)
    strip.push(symbol)
    node = @links[node][symbol].to
  }

  strip
}

// Returns the symbol that a walk adds next, if `to_skip` walks from the same node come before it.
// It leaves `to_skip` as the number of those that take the same link.
fn choose_link(links: [Link], label: u8, later: [Size], edit to_skip: Size) -> u8 {
  for symbol, link in links {
    if link.label != label { continue }
    if to_skip < later[link.to] { return u8(symbol) }
    to_skip -= later[link.to]
  }

  panic("a walk's position is less than the count of walks")
}
