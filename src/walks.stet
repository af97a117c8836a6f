// Counts and ranks the walks through the overlap graph that spell a row.
//
// trellis.stet does the same for a chart's crossings, and the two are kept apart on purpose:
// - A link here is allowed where its label is the row's cell, which needs no table. A chart's
//   column can allow any set of windows, so a trellis stores a mark for each window at each place.
//   Building one for a row would take memory and budget that a walk doesn't need.
// - Counting walks has no budget, while counting crossings pays for each addition.
// - One generic version of both, which asked its graph for each link, listed predecessors about a
//   tenth slower.

part of rowrules

// Counts the walks from every node, working back from the last label.
fn Rule.count_walks(self, labels: [u8], goal: Goal) -> List<big.Nat> {
  claim @are_counts(result, labels, goal)

  var counts = List.filled_by(@links.size, node => {
    big.Nat.from_u64(if @can_finish_at(node, goal) { 1 } else { 0 })
  })

  for at, label in reverse labels {
    invariant @are_counts(counts, labels[at..], goal)

    var earlier = List<big.Nat>()
    for node, links in @links {
      invariant earlier.size == node
      invariant every done in 0..node { earlier[done].value() == @walks(done, labels[at..], goal) }

      var count = big.Nat.zero()
      for symbol, link in links {
        invariant count.value() == @walks_below(node, symbol, labels[at..], goal)

        if link.label == label { count = count.add(counts[link.to]) }
      }

      earlier.push(count)
    }

    counts = earlier
  }

  counts
}

// How many walks lead from each node to the goal. Layer n is for those that spell the last n
// labels. The cap keeps the counts small, and makes no difference to the first `cap` walks.
type WalkCounts { labels: [u8], goal: Goal, cap: Limit, layers: List<List<Size>> = [] }

fn Rule.capped_counts(self, labels: [u8], goal: Goal, cap: Limit) -> WalkCounts {
  claim result.labels == labels and result.goal == goal and result.cap == cap
  claim @is_complete(result)

  var layers = List<List<Size>>()
  layers.push(List.filled_by(@links.size, node => if @can_finish_at(node, goal) { 1 } else { 0 }))
  for at, label in reverse labels {
    invariant layers.size == labels.size - at + 1
    invariant every n in 0..layers.size {
      @is_layer(layers[n], labels[labels.size - n..], goal, cap)
    }

    later = layers[layers.size - 1]
    var layer = List<Size>.filled(@links.size, 0)
    for node, links in @links {
      invariant every done in 0..node { layer[done] == min(@walks(done, labels[at..], goal), cap) }

      var count: Size = 0
      for symbol, link in links {
        invariant count == min(@walks_below(node, symbol, labels[at..], goal), cap)

        if link.label == label { count = min(count + later[link.to], cap) }
      }

      layer[node] = count
    }

    layers.push(layer)
  }

  WalkCounts { labels, goal, cap, layers }
}

// Returns the strip of the walk that has `rank` others from `start` before it, in dictionary order.
fn Rule.nth_walk(self, start: Size, rank: Size, counts: WalkCounts) -> List<u8> {
  proved require @is_complete(counts), start < @links.size
  proved require rank < min(@walks(start, counts.labels, counts.goal), counts.cap)
  claim @yields(result, counts.labels) and are_digits(result, @symbols)
  claim @first_node(result) == start and @meets(@last_node(result), counts.goal)
  claim @rank(result, counts.labels, counts.goal) == rank

  labels = counts.labels
  var strip = digits_of(start, @symbols, @width - 1), node = start, to_skip = rank
  proof numbering.value_of_digits(start, @symbols, @width - 1)
  for at in 0..labels.size {
    // The walk so far spells the labels so far.
    invariant @yields(strip, labels[..at]) and are_digits(strip, @symbols)
    invariant @first_node(strip) == start and @last_node(strip) == node and node < @links.size
    invariant @rank(strip, labels, counts.goal) + to_skip == rank
    invariant to_skip < min(@walks(node, labels[at..], counts.goal), counts.cap)

    symbol = @choose_link(node, at, counts, edit to_skip)
    proof @link_extends_walk(strip, labels[..at], symbol)
    strip.push(symbol)
    node = @links[node][symbol].to
  }

  strip
}

// Returns the symbol that a walk adds for the label at `at`, if `to_skip` walks from the same node
// come before it. It leaves `to_skip` as the number of those that take the same link.
fn Rule.choose_link(self, node: Size, at: Size, counts: WalkCounts, edit to_skip: Size) -> u8 {
  proved require @is_complete(counts), node < @links.size, at < counts.labels.size
  proved require to_skip < min(@walks(node, counts.labels[at..], counts.goal), counts.cap)
  claim result < @symbols and @links[node][result].label == counts.labels[at]
  claim to_skip == old to_skip - @walks_below(node, result, counts.labels[at..], counts.goal)
  claim to_skip < @walks(@links[node][result].to, counts.labels[at + 1..], counts.goal)

  later = counts.layers[counts.labels.size - 1 - at]
  for symbol, link in @links[node] {
    invariant to_skip == old to_skip - @walks_below(node, symbol, counts.labels[at..], counts.goal)

    if link.label != counts.labels[at] { continue }
    if to_skip < later[link.to] { return u8(symbol) }
    to_skip -= later[link.to]
  }

  panic("a walk's rank is less than the count of walks")
}

spec fn Rule.are_counts(self, counts: [big.Nat], labels: [u8], goal: Goal) -> Bool {
  counts.size == @links.size
    and every node in 0..counts.size { counts[node].value() == @walks(node, labels, goal) }
}

spec fn Rule.is_complete(self, counts: WalkCounts) -> Bool {
  labels = counts.labels
  counts.layers.size == labels.size + 1 and every n in 0..counts.layers.size {
    @is_layer(counts.layers[n], labels[labels.size - n..], counts.goal, counts.cap)
  }
}

spec fn Rule.is_layer(self, layer: [Size], labels: [u8], goal: Goal, cap: Int) -> Bool {
  layer.size == @links.size
    and every node in 0..layer.size { layer[node] == min(@walks(node, labels, goal), cap) }
}
