// Shows that `steady_rings` keeps each steady ring once: as its first rotation, at its smallest
// shift.

part of rowrules

// Whether `found` has just the rings whose smallest shift has a rank below `rank`, and those of
// that rank that are among `done`.
spec fn Rule.is_catalog(self, found: [SteadyRing], size: Int, rank: Int, done: [Row]) -> Bool {
  are_in_order(found)
    and (every ring in found {
      ring.cells.size == size
        and @describes(ring)
        and is_reached(ring.cells, ring.shift, rank, done)
    })
    and every cells: Row {
      every shift in -size..=size {
        if cells.size == size
            and is_first_rotation(cells)
            and @has_smallest_shift(cells, shift)
            and is_reached(cells, shift, rank, done) {
          any ring in found { ring.cells == cells }
        }
      }
    }
}

spec fn is_reached(cells: [u8], shift: Int, rank: Int, done: [Row]) -> Bool {
  shift_rank(shift) < rank or (shift_rank(shift) == rank and any other in done { other == cells })
}

// A ring has two shifts exactly when their difference is a turn that leaves it as it was.
proof fn Rule.shifts_differ_by_repeats(self, ring: [u8], shift: Int, other: Int) {
  require @shifts(ring, shift)
  claim @shifts(ring, other) == (turned(ring, other - shift) == ring)

  turns_add(ring, other, -shift)
  turns_add(ring, shift, -shift)
  turns_add(ring, other - shift, shift)
}

proof fn Rule.smallest_is_within_half(self, ring: [u8], shift: Int, period: Int) {
  require @shifts(ring, shift), has_period(ring, period)
  claim @has_smallest_shift(ring, shift) == (-period < 2 * shift <= period)

  if not (-period < 2 * shift <= period) {
    nearer = if shift > 0 { shift - period } else { shift + period }
    turn_undoes(ring, period)
    @shifts_differ_by_repeats(ring, shift, nearer)
  }
}

// Whether a ring has a smallest shift among those that the search goes through.
spec fn Rule.has_a_smallest_shift(self, ring: [u8]) -> Bool {
  any shift in -ring.size..=ring.size {
    @has_smallest_shift(ring, shift) and shift_rank(shift) < ring.size
  }
}

proof fn Rule.some_shift_is_smallest(self, ring: [u8], shift: Int) {
  require @shifts(ring, shift)
  decreases shift_rank(shift)
  claim @has_a_smallest_shift(ring)

  if shift_rank(shift) >= ring.size {
    nearer = if shift > 0 { shift - ring.size } else { shift + ring.size }
    turn_undoes(ring, ring.size)
    @shifts_differ_by_repeats(ring, shift, nearer)
    @some_shift_is_smallest(ring, nearer)
    return
  }

  prove every other in -shift.abs()..=shift.abs() {
    if @shifts(ring, other) and shift_rank(other) < shift_rank(shift) {
      @has_a_smallest_shift(ring)
    }
  } by {
    @some_shift_is_smallest(ring, other)
  }
}

// A rule treats all places on a ring alike, so a ring's rotations shift as it does.
proof fn Rule.rotation_shifts(self, ring: [u8], shift: Int, turn: Int) {
  require @shifts(ring, shift)
  claim @shifts(turned(ring, turn), shift)

  rotation = turned(ring, turn)
  turns_add(ring, shift, turn)
  prove every at in 0..ring.size {
    @table.get(value(@strip(rotation, :ring)[at..at + @width], @symbols))
      == turned(turned(ring, shift), turn)[at]
  } by {
    @window_turns(ring, turn, at)
  }
}

proof fn Rule.window_turns(self, ring: [u8], turn: Int, at: Int) {
  require 0 <= at < ring.size

  spec from = (at - turn).floor_mod(ring.size)

  claim @strip(turned(ring, turn), :ring)[at..at + @width]
    == @strip(ring, :ring)[from..from + @width]

  prove every place in 0..@width {
    @strip(turned(ring, turn), :ring)[at + place] == @strip(ring, :ring)[from + place]
  } by {
    wraps_once(at + place - @left, -turn, ring.size)
    wraps_once(at - turn, place - @left, ring.size)
  }
}

proof fn Rule.catalog_is_whole(self, found: [SteadyRing], ring: Row, shift: Int) {
  require @is_catalog(found, ring.size, ring.size, []), @shifts(ring, shift)
  claim has_rotation_of(found, ring)

  turn = earliest_turn(ring, ring.size)
  earliest_is_first(ring)
  @rotation_shifts(ring, shift, turn)
  @some_shift_is_smallest(turned(ring, turn), shift)
}
