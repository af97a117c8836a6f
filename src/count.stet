// Counts a row's predecessors without listing them.

part of rowrules

// Returns exactly how many rows step to `target`. For each of the target's cells, this makes at
// most one addition for each entry of the table. A ring repeats that `symbols ^ (width - 1)` times,
// unless it's less work to step every ring of that size.
pub fn Rule.count_predecessors(self, target: [u8], edges: Edges) -> big.Nat fails BadRow {
  claim never panics
  claim succeeds == @accepts(target, edges)
  claim if succeeds { result.value() == @predecessor_count(target, edges) }
  claim if succeeds and result.value() == 0 { @has_no_predecessor(target, edges) }

  @check_row(target, edges)
  proof @zero_means_none(target, edges)
  if edges is :ring and @is_short_ring(target.size) {
    big.Nat.from_u64(u64(@count_by_enumerating(target)))
  } else {
    @count_by_graph(target, edges)
  }
}

fn Rule.count_by_graph(self, target: [u8], edges: Edges) -> big.Nat {
  claim result.value() == @predecessor_count(target, edges)

  var total = big.Nat.zero(), counts = List<big.Nat>(), counted_for: Goal? = none
  for start in 0..@links.size {
    invariant if counted_for is some(known) { @are_counts(counts, target, known) }

    goal = @goal_from(start, edges) else continue
    if counted_for != goal {
      counts = @count_walks(target, goal)
      counted_for = goal
    }

    total = total.add(counts[start])
  }

  total
}

// How many walks spell `target` and suit its edges.
pub spec fn Rule.predecessor_count(self, target: [u8], edges: Edges) -> Int {
  @walks_before(@links.size, target, edges)
}

// How many of those start at a node that's less than `bound`.
spec fn Rule.walks_before(self, bound: Size, target: [u8], edges: Edges) -> Int {
  claim result >= 0

  if bound == 0 { return 0 }

  start = bound - 1
  own = if @goal(start, edges) is some(goal) { @walks(start, target, goal) } else { 0 }
  @walks_before(start, target, edges) + own
}
