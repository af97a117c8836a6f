// Lists every design of ring that keeps its shape, for a caller who has no one shift in mind.

part of rowrules

// A ring that a step leaves still or merely shifts.
pub data SteadyRing {
  // The rotation that comes first in dictionary order.
  cells: Row,
  // The smallest move that matches a step. It's positive to the right, which wins a tie.
  shift: Int,
  // The size of the motif that the ring repeats.
  period: Size,
}

// Returns every ring of `size` cells that stays still or merely shifts, without its rotations.
// They're in order of shift (0, 1, -1, 2 and so on), and then in dictionary order.
pub fn Rule.steady_rings(self, size: Size, budget: Size = default_budget) -> List<SteadyRing>
    fails BadRow | OutOfBudget {
  claim never panics
  claim terminates
  claim (fails BadRow) == (size == 0)
  claim if succeeds {
    every ring in result { ring.cells.size == size and @describes(ring) }
  }

  // Whatever a ring's shift, it or one of its rotations is listed, and only once.
  claim if succeeds {
    every ring: Row {
      every shift: Int {
        if ring.size == size and @shifts(ring, shift) { has_rotation_of(result, ring) }
      }
    }
  }

  claim if succeeds {
    result.all_distinct(ring => ring.cells) and are_in_order(result)
  }

  claim before Meter.new(given) { given == budget and Meter.new never called }
  claim (fails OutOfBudget) == (Meter.spend failed _)
  claim if succeeds { max(result.size, size) * size <= budget }

  if size == 0 { fail BadRow.too_short }

  var meter = Meter.new(budget), found = List<SteadyRing>()
  for turn in 0..size {
    invariant @is_catalog(found, size, turn, [])
    invariant max(found.size, turn) * size <= budget - meter.steps_left

    shift = if turn % 2 == 1 { (turn + 1) / 2 } else { -(turn / 2) }
    rings = @list_rings(size, shift, no_limit, edit meter)
    spec listed = rings
    spec found_before = found.size
    for at, cells in take rings {
      invariant @is_catalog(found, size, turn, listed[..at]) and found.size <= found_before + at

      period = period_of_first_rotation(cells) else continue

      // A ring turns up again at every shift that's a whole number of periods from its smallest.
      proof @smallest_is_within_half(cells, shift, period)
      if -period < 2 * shift <= period { found.push(SteadyRing { cells, shift, period }) }
    }
  }

  prove every ring: Row {
    every shift: Int {
      if ring.size == size and @shifts(ring, shift) { has_rotation_of(found, ring) }
    }
  } by {
    @catalog_is_whole(found, ring, shift)
  }

  found
}

// Whether a SteadyRing's fields are all that their comments say.
pub spec fn Rule.describes(self, ring: SteadyRing) -> Bool {
  is_first_rotation(ring.cells)
    and @has_smallest_shift(ring.cells, ring.shift)
    and has_period(ring.cells, ring.period)
}

pub spec fn Rule.has_smallest_shift(self, ring: [u8], shift: Int) -> Bool {
  @shifts(ring, shift) and every other in -shift.abs()..=shift.abs() {
    if @shifts(ring, other) { shift_rank(other) >= shift_rank(shift) }
  }
}

// A shift's place in the order 0, 1, -1, 2 and so on.
spec fn shift_rank(shift: Int) -> Int {
  if shift > 0 { 2 * shift - 1 } else { -2 * shift }
}

pub spec fn has_rotation_of(rings: [SteadyRing], ring: [u8]) -> Bool {
  any listed in rings {
    any turn in 0..ring.size { listed.cells == turned(ring, turn) }
  }
}

pub spec fn are_in_order(rings: [SteadyRing]) -> Bool {
  every at, later in rings {
    every earlier in rings[..at] {
      shift_rank(earlier.shift) < shift_rank(later.shift)
        or (earlier.shift == later.shift and earlier.cells.less(later.cells))
    }
  }
}
