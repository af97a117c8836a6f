// An overlap graph that's laid out along a row, so that each place can allow different links.
//
// Nodes and windows are numbered as in overlap.stet. A walk takes one link at each place, and only
// counts if it finishes at one of the nodes that the caller marks as `ends`.

import big
import ./budget { Meter, OutOfBudget }
import ./numbering { Base }

pub data Trellis {
  symbols: Base,
  nodes: Size,
  places: Size,
  // For each window, whether it's allowed at each place.
  allowed: List<List<Bool>>,
}

// Returns the node that adding a symbol leads to, or none if this place doesn't allow that.
fn Trellis.follow(self, node: Size, symbol: Size, at: Size) -> Size? {
  window = node * @symbols + symbol
  if @allowed[window][at] { window % @nodes } else { none }
}

// Counts the walks from every node, working back from the last place.
pub fn Trellis.count_walks(self, ends: [Bool], edit meter: Meter) -> List<big.Nat>
    fails OutOfBudget {
  meter.spend(@allowed.size, times: @places)

  var counts = List.filled_by(@nodes, node => big.Nat.from_u64(if ends[node] { 1 } else { 0 }))
  for at in reverse 0..@places {
    var earlier = List<big.Nat>()
    for node in 0..@nodes {
      var count = big.Nat.zero()
      for symbol in 0..@symbols {
        if @follow(node, symbol, at) is some(to) {
          count = add_counts(count, counts[to], edit meter)
        }
      }

      earlier.push(count)
    }

    counts = earlier
  }

  counts
}

// A count can be as long as the row, so adding costs a step for each 64 bits.
pub fn add_counts(a: big.Nat, b: big.Nat, edit meter: Meter) -> big.Nat fails OutOfBudget {
  meter.spend(max(a.limbs.size, b.limbs.size))
  a.add(b)
}
