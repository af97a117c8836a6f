// An overlap graph that's laid out along a row, so that each place can allow different links.
//
// Nodes and windows are numbered as in overlap.stet. A *crossing* takes one link at each place, and
// only counts if it finishes at one of the nodes that the caller marks as `ends`.
//
// Crossings are counted and ranked much as a rule's walks are. walks.stet says why both exist.

import big
import ./budget { Meter, OutOfBudget }
import ./numbering { Base }

pub type Trellis {
  pub readonly symbols: Base,
  pub readonly nodes: Size,
  pub readonly places: Size,
  // For each window, whether it's allowed at each place.
  allowed: List<List<Bool>>,
}
  claim @allowed.size == @nodes * @symbols and every marks in @allowed { marks.size == @places }

pub fn Trellis.new(
  symbols: Base,
  nodes: Size,
  places: Size,
  take allowed: List<List<Bool>>,
) -> Trellis {
  proved require allowed.size == nodes * symbols, every marks in allowed { marks.size == places }
  claim result.symbols == symbols and result.nodes == nodes and result.places == places
  claim every window in 0..allowed.size {
    every at in 0..places { result.allows(window, at) == allowed[window][at] }
  }

  Trellis { symbols, nodes, places, allowed }
}

// Returns the node that adding a symbol leads to, or none if this place doesn't allow that.
fn Trellis.follow(self, node: Size, symbol: Size, at: Size) -> Size? {
  proved require node < @nodes, symbol < @symbols, at < @places
  claim (result is not none) == @allows(node * @symbols + symbol, at)
  claim if result is some(to) { to < @nodes and to == (node * @symbols + symbol) % @nodes }

  window = node * @symbols + symbol
  if @allowed[window][at] { window % @nodes } else { none }
}

// Counts the crossings from every node, working back from the last place.
pub fn Trellis.count_crossings(self, ends: [Bool], edit meter: Meter) -> List<big.Nat>
    fails OutOfBudget {
  proved require ends.size == @nodes
  claim if succeeds { @are_crossing_counts(result, 0, ends) }
  claim meter.paid_since(old meter) >= Trellis.follow.calls.size
  claim fails == (Meter.spend failed _)

  meter.spend(@allowed.size, times: @places)

  var counts = List.filled_by(@nodes, node => big.Nat.from_u64(if ends[node] { 1 } else { 0 }))
  for at in reverse 0..@places {
    invariant @are_crossing_counts(counts, at, ends)
    invariant meter.paid_since(old meter) >= @allowed.size * @places
    invariant Trellis.follow.calls.size == (@places - at) * @allowed.size

    var earlier = List<big.Nat>()
    for node in 0..@nodes {
      invariant earlier.size == node
      invariant every done in 0..node { earlier[done].value() == @crossings(done, at, ends) }

      var count = big.Nat.zero()
      for symbol in 0..@symbols {
        invariant Trellis.follow.calls.size
          == (@places - at - 1) * @allowed.size + node * @symbols + symbol
        invariant count.value() == @crossings_below(node, symbol, at, ends)

        if @follow(node, symbol, at) is some(to) {
          count = add_counts(count, counts[to], edit meter)
        }
      }

      earlier.push(count)
    }

    counts = earlier
  }

  counts
}

// A count can be as long as the row, so adding costs a step for each 64 bits.
pub fn add_counts(a: big.Nat, b: big.Nat, edit meter: Meter) -> big.Nat fails OutOfBudget {
  claim if succeeds { result.value() == a.value() + b.value() }
  claim meter.paid_since(old meter) == big.Nat.add.calls.size * max(a.limbs.size, b.limbs.size)

  meter.spend(max(a.limbs.size, b.limbs.size))
  a.add(b)
}

// How many crossings lead on from each node. Layer n is for those that have n places to go. The cap
// keeps the counts small, and makes no difference to the first `cap` crossings.
pub data CrossingCounts { ends: List<Bool>, cap: Size, layers: List<List<Size>> }

pub fn Trellis.capped_crossings(
  self,
  take ends: List<Bool>,
  cap: Size,
  edit meter: Meter,
) -> CrossingCounts fails OutOfBudget {
  proved require ends.size == @nodes, cap >= 1
  claim if succeeds {
    result.ends == ends and result.cap == cap and @has_all_crossings(result)
  }

  claim meter.paid_since(old meter) >= Trellis.follow.calls.size

  meter.spend(@allowed.size, times: @places)

  var layers = List<List<Size>>()
  layers.push(List.filled_by(@nodes, node => if ends[node] { 1 } else { 0 }))
  for at in reverse 0..@places {
    invariant Trellis.follow.calls.size == (@places - at) * @allowed.size
    invariant layers.size == @places - at + 1
    invariant every n in 0..layers.size { @is_crossing_layer(layers[n], @places - n, ends, cap) }

    later = layers[layers.size - 1]
    var layer = List<Size>.filled(@nodes, 0)
    for node in 0..@nodes {
      invariant Trellis.follow.calls.size == (@places - at - 1) * @allowed.size + node * @symbols
      invariant every done in 0..node { layer[done] == min(@crossings(done, at, ends), cap) }

      var count: Size = 0
      for symbol in 0..@symbols {
        invariant count == min(@crossings_below(node, symbol, at, ends), cap)

        if @follow(node, symbol, at) is some(to) { count = min(count + later[to], cap) }
      }

      layer[node] = count
    }

    layers.push(layer)
  }

  CrossingCounts { ends, cap, layers }
}

// Returns the symbol that a crossing adds at `at`, if `to_skip` crossings from the same node come
// before it. It leaves `to_skip` as the number of those that add that symbol too.
pub fn Trellis.choose_crossing_link(
  self,
  node: Size,
  at: Size,
  counts: CrossingCounts,
  edit to_skip: Size,
) -> u8 {
  proved require @has_all_crossings(counts), node < @nodes, at < @places
  proved require to_skip < min(@crossings(node, at, counts.ends), counts.cap)
  claim result < @symbols and @allows(node * @symbols + result, at)
  claim to_skip == old to_skip - @crossings_below(node, result, at, counts.ends)
  claim to_skip < @crossings((node * @symbols + result) % @nodes, at + 1, counts.ends)

  later = counts.layers[@places - 1 - at]
  for symbol in 0..@symbols {
    invariant to_skip == old to_skip - @crossings_below(node, symbol, at, counts.ends)

    to = @follow(node, symbol, at) else continue
    if to_skip < later[to] { return u8(symbol) }
    to_skip -= later[to]
  }

  panic("a crossing's rank is less than the count of crossings")
}

pub spec fn Trellis.allows(self, window: Int, at: Int) -> Bool {
  0 <= window < @allowed.size and 0 <= at < @places and @allowed[window][at]
}

// How many crossings lead from a node at place `at` to one of the ends.
pub spec fn Trellis.crossings(self, node: Int, at: Int, ends: [Bool]) -> Int {
  decreases (max(@places - at, 0), @symbols + 1)
  claim result >= 0

  if at >= @places {
    return if ends.get(node) == true { 1 } else { 0 }
  }

  @crossings_below(node, @symbols, at, ends)
}

// How many of those begin by adding a symbol that's less than `bound`.
pub spec fn Trellis.crossings_below(self, node: Int, bound: Int, at: Int, ends: [Bool]) -> Int {
  decreases (max(@places - at, 0), bound)
  claim result >= 0

  if bound <= 0 or at >= @places { return 0 }

  window = node * @symbols + bound - 1
  onward = if @allows(window, at) { @crossings(window % @nodes, at + 1, ends) } else { 0 }
  @crossings_below(node, bound - 1, at, ends) + onward
}

pub spec fn Trellis.are_crossing_counts(self, counts: [big.Nat], at: Int, ends: [Bool]) -> Bool {
  counts.size == @nodes
    and every node in 0..counts.size { counts[node].value() == @crossings(node, at, ends) }
}

pub spec fn Trellis.has_all_crossings(self, counts: CrossingCounts) -> Bool {
  counts.layers.size == @places + 1 and every n in 0..counts.layers.size {
    @is_crossing_layer(counts.layers[n], @places - n, counts.ends, counts.cap)
  }
}

spec fn Trellis.is_crossing_layer(self, layer: [Size], at: Int, ends: [Bool], cap: Int) -> Bool {
  layer.size == @nodes
    and every node in 0..layer.size { layer[node] == min(@crossings(node, at, ends), cap) }
}
