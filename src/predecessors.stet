// Lists a row's predecessors.
//
// It first counts the walks that lead on from each node at each cell. Those counts then say which
// link the nth walk takes at every turn, so listing never enters a dead end.

part of rowrules

// Returns the rows that step to `target`, in dictionary order. With open edges, each has
// `width - 1` more cells than the target.
pub fn Rule.predecessors(
  self,
  target: [u8],
  edges: Edges,
  limit: Limit = no_limit,
  budget: Size = default_budget,
) -> List<Row> fails BadRow | OutOfBudget {
  claim never panics
  claim terminates
  claim (fails BadRow) == not @accepts(target, edges)
  claim if succeeds {
    every row in result { @leads_to(row, target, edges) }
  }

  claim if succeeds { result.size == min(@predecessor_count(target, edges), limit) }
  claim if succeeds {
    result.all_distinct(row => row) and is_listing(result, limit)
  }

  claim if succeeds and result.size < limit {
    every row: Row {
      if @leads_to(row, target, edges) { result.has(row) }
    }
  }

  claim before Meter.new(given) { given == budget and Meter.new never called }
  claim (fails OutOfBudget) == (Meter.spend failed _)
  claim if succeeds { result.size * (target.size + @width) <= budget }

  @check_row(target, edges)
  var meter = Meter.new(budget)
  var rows = @find_predecessors(target, edges, limit, edit meter)
  rows.sort()
  rows
}

// Returns whether any row steps to `target`.
pub fn Rule.can_reach(self, target: [u8], edges: Edges, budget: Size = default_budget) -> Bool
    fails BadRow | OutOfBudget {
  claim never panics
  claim terminates
  claim if succeeds {
    result == any row: Row { @leads_to(row, target, edges) }
  }

  claim if succeeds { result == (@predecessor_count(target, edges) > 0) }
  claim (fails BadRow) == not @accepts(target, edges)

  claim before Meter.new(given) { given == budget and Meter.new never called }
  claim (fails OutOfBudget) == (Meter.spend failed _)

  rows = @predecessors(target, edges, limit: 1, budget: budget)
  not rows.is_empty()
}

fn Rule.find_predecessors(
  self,
  target: [u8],
  edges: Edges,
  limit: Limit,
  edit meter: Meter,
) -> List<Row> fails OutOfBudget {
  proved require @accepts(target, edges)
  claim if succeeds { result.size == min(@predecessor_count(target, edges), limit) }
  claim if succeeds {
    result.all_distinct(row => row) and every row in result { @leads_to(row, target, edges) }
  }

  claim if succeeds and result.size < limit { @has_all_predecessors(result, target, edges) }
  claim if succeeds {
    meter.paid_since(old meter) >= result.size * (target.size + @width)
  }

  if edges is :ring and @rings_to_try(target.size) is some(count) {
    rings = @try_rings(target.size, count, :steps_to(target), limit, edit meter)
    proof @count_is_length(rings, target)
    return rings
  }

  rows = @list_predecessors(target, edges, limit, edit meter)
  prove every row: Row {
    if @leads_to(row, target, edges) and rows.size < limit { rows.has(row) }
  } by {
    @none_is_missing(rows, row, target, edges)
  }

  rows
}

fn Rule.list_predecessors(
  self,
  target: [u8],
  edges: Edges,
  limit: Limit,
  edit meter: Meter,
) -> List<Row> fails OutOfBudget {
  proved require @accepts(target, edges)
  claim if succeeds { result.size == min(@predecessor_count(target, edges), limit) }
  claim if succeeds { @are_in_position(result, target, edges) }

  spec per_node = if edges is :border(_) { @width } else { 0 }
  spec per_count = @table.size * target.size + @links.size * per_node
  spec per_row = target.size * @symbols + @width

  claim meter.paid_since(old meter)
    >= Rule.goal_from.calls.size * per_node
      + Rule.capped_counts.calls.size * per_count
      + Rule.nth_walk.calls.size * per_row
  claim if succeeds {
    meter.paid_since(old meter) >= result.size * (target.size + @width)
  }

  claim fails == (Meter.spend failed _)

  // A node is compared with a border by spelling out its cells. Other edges only need its number.
  steps_per_node: Size = if edges is :border(_) { @width } else { 0 }

  var rows = List<Row>(), counts = WalkCounts { labels: target, goal: :anywhere, cap: limit }
  for start in 0..@links.size {
    // Each row is at its own position, which is why none is missed or repeated.
    invariant @are_in_position(rows, target, edges)
    invariant rows.size == min(@walks_before(start, target, edges), limit)
    invariant counts.labels == target and counts.cap == limit
    invariant counts.layers.size == 0 or @is_complete(counts)
    invariant meter.paid_since(old meter)
      == Rule.goal_from.calls.size * per_node
        + Rule.capped_counts.calls.size * per_count
        + rows.size * per_row
    invariant Rule.nth_walk.calls.size == rows.size

    if rows.size == limit { break }

    meter.spend(steps_per_node)
    goal = @goal_from(start, edges) else continue

    // Only a ring's goal depends on its start, so other edges are counted once.
    if counts.layers.is_empty() or counts.goal != goal {
      meter.spend(steps_per_node, times: @links.size)
      meter.spend(@table.size, times: target.size)
      counts = @capped_counts(target, goal, limit)
    }

    wanted = min(counts.layers[target.size][start], limit - rows.size)
    meter.spend(target.size * @symbols, times: wanted)
    meter.spend(@width, times: wanted)
    for rank in 0..wanted {
      strip = @nth_walk(start, rank, counts)
      proof @walk_is_predecessor(strip, target, edges)
      rows.push(@trim(strip, edges))
    }
  }

  rows
}

// How many walks lead from each node to the goal. Layer n is for those that spell the last n
// labels. The cap keeps the counts small, and makes no difference to the first `cap` walks.
type WalkCounts { labels: [u8], goal: Goal, cap: Limit, layers: List<List<Size>> = [] }

fn Rule.capped_counts(self, labels: [u8], goal: Goal, cap: Limit) -> WalkCounts {
  claim result.labels == labels and result.goal == goal and result.cap == cap
  claim @is_complete(result)

  var layers = List<List<Size>>()
  layers.push(List.filled_by(@links.size, node => if @can_finish_at(node, goal) { 1 } else { 0 }))
  for at, label in reverse labels {
    invariant layers.size == labels.size - at + 1
    invariant every n in 0..layers.size {
      @is_layer(layers[n], labels[labels.size - n..], goal, cap)
    }

    later = layers[layers.size - 1]
    var layer = List<Size>.filled(@links.size, 0)
    for node, links in @links {
      invariant every done in 0..node { layer[done] == min(@walks(done, labels[at..], goal), cap) }

      var count: Size = 0
      for symbol, link in links {
        invariant count == min(@walks_below(node, symbol, labels[at..], goal), cap)

        if link.label == label { count = min(count + later[link.to], cap) }
      }

      layer[node] = count
    }

    layers.push(layer)
  }

  WalkCounts { labels, goal, cap, layers }
}

// Returns the strip of the walk that has `rank` others from `start` before it, in dictionary order.
fn Rule.nth_walk(self, start: Size, rank: Size, counts: WalkCounts) -> List<u8> {
  proved require @is_complete(counts), start < @links.size
  proved require rank < min(@walks(start, counts.labels, counts.goal), counts.cap)
  claim @yields(result, counts.labels) and are_digits(result, @symbols)
  claim @first_node(result) == start and @meets(@last_node(result), counts.goal)
  claim @rank(result, counts.labels, counts.goal) == rank

  labels = counts.labels
  var strip = digits_of(start, @symbols, @width - 1), node = start, to_skip = rank
  proof numbering.value_of_digits(start, @symbols, @width - 1)
  for at in 0..labels.size {
    // The walk so far spells the labels so far.
    invariant @yields(strip, labels[..at]) and are_digits(strip, @symbols)
    invariant @first_node(strip) == start and @last_node(strip) == node and node < @links.size
    invariant @rank(strip, labels, counts.goal) + to_skip == rank
    invariant to_skip < min(@walks(node, labels[at..], counts.goal), counts.cap)

    symbol = @choose_link(node, at, counts, edit to_skip)
    proof @link_extends_walk(strip, labels[..at], symbol)
    strip.push(symbol)
    node = @links[node][symbol].to
  }

  strip
}

// Returns the symbol that a walk adds for the label at `at`, if `to_skip` walks from the same node
// come before it. It leaves `to_skip` as the number of those that take the same link.
fn Rule.choose_link(self, node: Size, at: Size, counts: WalkCounts, edit to_skip: Size) -> u8 {
  proved require @is_complete(counts), node < @links.size, at < counts.labels.size
  proved require to_skip < min(@walks(node, counts.labels[at..], counts.goal), counts.cap)
  claim result < @symbols and @links[node][result].label == counts.labels[at]
  claim to_skip == old to_skip - @walks_below(node, result, counts.labels[at..], counts.goal)
  claim to_skip < @walks(@links[node][result].to, counts.labels[at + 1..], counts.goal)

  later = counts.layers[counts.labels.size - 1 - at]
  for symbol, link in @links[node] {
    invariant to_skip == old to_skip - @walks_below(node, symbol, counts.labels[at..], counts.goal)

    if link.label != counts.labels[at] { continue }
    if to_skip < later[link.to] { return u8(symbol) }
    to_skip -= later[link.to]
  }

  panic("a walk's rank is less than the count of walks")
}

spec fn Rule.is_complete(self, counts: WalkCounts) -> Bool {
  labels = counts.labels
  counts.layers.size == labels.size + 1 and every n in 0..counts.layers.size {
    @is_layer(counts.layers[n], labels[labels.size - n..], counts.goal, counts.cap)
  }
}

spec fn Rule.is_layer(self, layer: [Size], labels: [u8], goal: Goal, cap: Int) -> Bool {
  layer.size == @links.size
    and every node in 0..layer.size { layer[node] == min(@walks(node, labels, goal), cap) }
}
