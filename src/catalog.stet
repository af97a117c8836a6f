// Lists every design of ring that keeps its shape, for a caller who has no one shift in mind.

part of rowrules

// A ring that a step leaves still or merely shifts.
pub data SteadyRing {
  // The rotation that comes first in dictionary order.
  cells: Row,
  // The smallest move that matches a step. It's positive to the right, which wins a tie.
  shift: Int,
  // The size of the motif that the ring repeats.
  period: Size,
}

// Returns every ring of `size` cells that stays still or merely shifts, without its rotations.
// They're in order of shift (0, 1, -1, 2 and so on), and then in dictionary order.
pub fn Rule.steady_rings(self, size: Size, budget: Size = default_budget) -> List<SteadyRing>
    fails BadRow | OutOfBudget {
  claim if succeeds {
    every ring in result { ring.cells.size == size and @shifts(ring.cells, ring.shift) }
  }

  if size == 0 { fail BadRow.too_short }

  var meter = Meter.new(budget), found = List<SteadyRing>()
  for turn in 0..size {
    shift = if turn % 2 == 1 { (turn + 1) / 2 } else { -(turn / 2) }
    for cells in take @list_rings(size, shift, no_limit, edit meter) {
      period = period_of_first_rotation(cells) else continue

      // A ring turns up again at every shift that's a whole number of periods from its smallest.
      if -period < 2 * shift <= period { found.push(SteadyRing { cells, shift, period }) }
    }
  }

  found
}

// Returns a ring's period, or none if another of its rotations comes before it in dictionary order.
// This is the scan from Duval's algorithm.
fn period_of_first_rotation(ring: [u8]) -> Size? {
  var period: Size = 1
  for at in 1..ring.size {
    if ring[at] < ring[at - period] { return none }
    if ring[at] > ring[at - period] { period = at + 1 }
  }

  if ring.size % period == 0 { period } else { none }
}
