// An overlap graph that's laid out along a row, so that each place can allow different links.
//
// Nodes and windows are numbered as in overlap.stet. A walk takes one link at each place, and only
// counts if it finishes at one of the nodes that the caller marks as `ends`.

import big
import ./budget { Meter, OutOfBudget }
import ./numbering { Base }

pub data Trellis {
  symbols: Base,
  nodes: Size,
  places: Size,
  // For each window, whether it's allowed at each place.
  allowed: List<List<Bool>>,
}

// Returns the node that adding a symbol leads to, or none if this place doesn't allow that.
fn Trellis.follow(self, node: Size, symbol: Size, at: Size) -> Size? {
  window = node * @symbols + symbol
  if @allowed[window][at] { window % @nodes } else { none }
}

// Counts the walks from every node, working back from the last place.
pub fn Trellis.count_walks(self, ends: [Bool], edit meter: Meter) -> List<big.Nat>
    fails OutOfBudget {
  meter.spend(@allowed.size, times: @places)

  var counts = List.filled_by(@nodes, node => big.Nat.from_u64(if ends[node] { 1 } else { 0 }))
  for at in reverse 0..@places {
    var earlier = List<big.Nat>()
    for node in 0..@nodes {
      var count = big.Nat.zero()
      for symbol in 0..@symbols {
        if @follow(node, symbol, at) is some(to) {
          count = add_counts(count, counts[to], edit meter)
        }
      }

      earlier.push(count)
    }

    counts = earlier
  }

  counts
}

// A count can be as long as the row, so adding costs a step for each 64 bits.
pub fn add_counts(a: big.Nat, b: big.Nat, edit meter: Meter) -> big.Nat fails OutOfBudget {
  meter.spend(max(a.limbs.size, b.limbs.size))
  a.add(b)
}

// How many walks lead on from each node. Layer n is for those that have n places to go. The cap
// keeps the counts small, and makes no difference to the first `cap` walks.
pub fn Trellis.capped_counts(self, ends: [Bool], cap: Size, edit meter: Meter) -> List<List<Size>>
    fails OutOfBudget {
  meter.spend(@allowed.size, times: @places)

  var layers = List<List<Size>>()
  layers.push(List.filled_by(@nodes, node => if ends[node] { 1 } else { 0 }))
  for at in reverse 0..@places {
    later = layers[layers.size - 1]
    var layer = List<Size>.filled(@nodes, 0)
    for node in 0..@nodes {
      var count: Size = 0
      for symbol in 0..@symbols {
        if @follow(node, symbol, at) is some(to) { count = min(count + later[to], cap) }
      }

      layer[node] = count
    }

    layers.push(layer)
  }

  layers
}

// Returns the symbol that a walk adds at `at` and the node that it reaches, if `to_skip` walks from
// the same node come before it. It leaves `to_skip` as the number of those that add that symbol
// too.
pub fn Trellis.choose_link(
  self,
  node: Size,
  at: Size,
  later: [Size],
  edit to_skip: Size,
) -> (u8, Size) {
  for symbol in 0..@symbols {
    to = @follow(node, symbol, at) else continue
    if to_skip < later[to] { return (u8(symbol), to) }
    to_skip -= later[to]
  }

  panic("a walk's rank is less than the count of walks")
}
