// Lists a row's predecessors.

part of rowrules

// Returns the rows that step to `target`, in dictionary order. With open edges, each has
// `width - 1` more cells than the target.
pub fn Rule.predecessors(
  self,
  target: [u8],
  edges: Edges,
  limit: Limit = no_limit,
  budget: Size = default_budget,
) -> List<Row> fails BadRow | OutOfBudget {
  claim never panics
  claim terminates
  claim (fails BadRow) == not @accepts(target, edges)
  claim if succeeds {
    every row in result { @leads_to(row, target, edges) }
  }

  claim if succeeds { result.size == min(@predecessor_count(target, edges), limit) }
  claim if succeeds {
    result.all_distinct(row => row) and is_listing(result, limit)
  }

  claim if succeeds and result.size < limit {
    every row: Row {
      if @leads_to(row, target, edges) { result.has(row) }
    }
  }

  claim before Meter.new(given) { given == budget and Meter.new never called }
  claim (fails OutOfBudget) == (Meter.spend failed _)
  claim if succeeds { result.size * (target.size + @width) <= budget }

  @check_row(target, edges)
  var meter = Meter.new(budget)
  var rows = @predecessors_by_cheaper_way(target, edges, limit, edit meter)
  rows.sort()
  rows
}

// Returns whether any row steps to `target`.
pub fn Rule.can_reach(self, target: [u8], edges: Edges, budget: Size = default_budget) -> Bool
    fails BadRow | OutOfBudget {
  claim never panics
  claim terminates
  claim if succeeds {
    result == any row: Row { @leads_to(row, target, edges) }
  }

  claim if succeeds { result == (@predecessor_count(target, edges) > 0) }
  claim (fails BadRow) == not @accepts(target, edges)

  claim before Meter.new(given) { given == budget and Meter.new never called }
  claim (fails OutOfBudget) == (Meter.spend failed _)

  rows = @predecessors(target, edges, limit: 1, budget: budget)
  not rows.is_empty()
}

// Enumerates a short ring, and otherwise follows the graph. Either way picks the same rows.
fn Rule.predecessors_by_cheaper_way(
  self,
  target: [u8],
  edges: Edges,
  limit: Limit,
  edit meter: Meter,
) -> List<Row> fails OutOfBudget {
  proved require @accepts(target, edges)
  claim if succeeds { result.size == min(@predecessor_count(target, edges), limit) }
  claim if succeeds {
    result.all_distinct(row => row) and every row in result { @leads_to(row, target, edges) }
  }

  claim if succeeds and result.size < limit { @has_all_predecessors(result, target, edges) }
  claim if succeeds {
    meter.paid_since(old meter) >= result.size * (target.size + @width)
  }

  if edges is :ring and @is_short_ring(target.size) {
    rings = @enumerate_rings(target.size, :steps_to(target), limit, edit meter)
    proof @count_is_length(rings, target)
    return rings
  }

  rows = @predecessors_by_graph(target, edges, limit, edit meter)
  prove every row: Row {
    if @leads_to(row, target, edges) and rows.size < limit { rows.has(row) }
  } by {
    @none_is_missing(rows, row, target, edges)
  }

  rows
}

// This first counts the walks that lead on from each node at each cell. Those counts then say which
// link the nth walk takes at every turn, so listing never enters a dead end.
fn Rule.predecessors_by_graph(
  self,
  target: [u8],
  edges: Edges,
  limit: Limit,
  edit meter: Meter,
) -> List<Row> fails OutOfBudget {
  proved require @accepts(target, edges)
  claim if succeeds { result.size == min(@predecessor_count(target, edges), limit) }
  claim if succeeds { @are_in_position(result, target, edges) }

  spec per_node = if edges is :border(_) { @width } else { 0 }
  spec per_count = @table.size * target.size + @links.size * per_node
  spec per_row = target.size * @symbols + @width

  claim meter.paid_since(old meter)
    >= Rule.goal_from.calls.size * per_node
      + Rule.capped_counts.calls.size * per_count
      + Rule.nth_walk.calls.size * per_row
  claim if succeeds {
    meter.paid_since(old meter) >= result.size * (target.size + @width)
  }

  claim fails == (Meter.spend failed _)

  // A node is compared with a border by spelling out its cells. Other edges only need its number.
  steps_per_node: Size = if edges is :border(_) { @width } else { 0 }

  var rows = List<Row>(), counts = WalkCounts { labels: target, goal: :anywhere, cap: limit }
  for start in 0..@links.size {
    // Each row is at its own position, which is why none is missed or repeated.
    invariant @are_in_position(rows, target, edges)
    invariant rows.size == min(@walks_before(start, target, edges), limit)
    invariant counts.labels == target and counts.cap == limit
    invariant counts.layers.size == 0 or @is_complete(counts)
    invariant meter.paid_since(old meter)
      == Rule.goal_from.calls.size * per_node
        + Rule.capped_counts.calls.size * per_count
        + rows.size * per_row
    invariant Rule.nth_walk.calls.size == rows.size

    if rows.size == limit { break }

    meter.spend(steps_per_node)
    goal = @goal_from(start, edges) else continue

    // Only a ring's goal depends on its start, so other edges are counted once.
    if counts.layers.is_empty() or counts.goal != goal {
      meter.spend(steps_per_node, times: @links.size)
      meter.spend(@table.size, times: target.size)
      counts = @capped_counts(target, goal, limit)
    }

    wanted = min(counts.layers[target.size][start], limit - rows.size)
    meter.spend(target.size * @symbols, times: wanted)
    meter.spend(@width, times: wanted)
    for rank in 0..wanted {
      strip = @nth_walk(start, rank, counts)
      proof @walk_is_predecessor(strip, target, edges)
      rows.push(@trim(strip, edges))
    }
  }

  rows
}
