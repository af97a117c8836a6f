// Counts a row's predecessors without listing them.

part of rowrules

// Returns exactly how many rows step to `target`. For each of the target's cells, this makes at
// most one addition for each entry of the table. A ring repeats that `symbols ^ (width - 1)` times,
// unless it's less work to try every row.
pub fn Rule.count_predecessors(self, target: [u8], edges: Edges) -> big.Nat fails BadRow {
  claim never panics
  claim succeeds == @accepts(target, edges)
  claim if succeeds { result.value() == @predecessor_count(target, edges) }
  claim if succeeds and result.value() == 0 { @has_no_predecessor(target, edges) }

  @check_row(target, edges)
  proof @zero_means_none(target, edges)
  if edges is :ring and @rings_to_try(target.size) is some(rings) {
    return big.Nat.from_u64(u64(@count_by_trying(target, rings)))
  }

  var total = big.Nat.zero(), counts = List<big.Nat>(), counted_for: Goal? = none
  for start in 0..@links.size {
    invariant if counted_for is some(known) { @are_counts(counts, target, known) }

    goal = @goal_from(start, edges) else continue
    if counted_for != goal {
      counts = @count_walks(target, goal)
      counted_for = goal
    }

    total = total.add(counts[start])
  }

  total
}

// Counts the walks from every node, working back from the last label.
fn Rule.count_walks(self, labels: [u8], goal: Goal) -> List<big.Nat> {
  claim @are_counts(result, labels, goal)

  var counts = List.filled_by(@links.size, node => {
    big.Nat.from_u64(if @can_finish_at(node, goal) { 1 } else { 0 })
  })

  for at, label in reverse labels {
    invariant @are_counts(counts, labels[at..], goal)

    var earlier = List<big.Nat>()
    for node, links in @links {
      invariant earlier.size == node
      invariant every done in 0..node { earlier[done].value() == @walks(done, labels[at..], goal) }

      var count = big.Nat.zero()
      for symbol, link in links {
        invariant count.value() == @walks_below(node, symbol, labels[at..], goal)

        if link.label == label { count = count.add(counts[link.to]) }
      }

      earlier.push(count)
    }

    counts = earlier
  }

  counts
}

// How many walks spell `target` and suit its edges.
pub spec fn Rule.predecessor_count(self, target: [u8], edges: Edges) -> Int {
  @walks_before(@links.size, target, edges)
}

// How many of those start at a node that's less than `bound`.
spec fn Rule.walks_before(self, bound: Size, target: [u8], edges: Edges) -> Int {
  claim result >= 0

  if bound == 0 { return 0 }

  start = bound - 1
  own = if @goal(start, edges) is some(goal) { @walks(start, target, goal) } else { 0 }
  @walks_before(start, target, edges) + own
}

spec fn Rule.are_counts(self, counts: [big.Nat], labels: [u8], goal: Goal) -> Bool {
  counts.size == @links.size
    and every node in 0..counts.size { counts[node].value() == @walks(node, labels, goal) }
}
