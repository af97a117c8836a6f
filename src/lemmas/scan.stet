// Shows that the scan from Duval's algorithm knows a ring's first rotation, and finds its period.

part of rowrules

// Whether the cells in `from..to` are the same as those that the ring begins with.
spec fn echoes(ring: [u8], from: Int, to: Int) -> Bool {
  0 <= from <= to <= ring.size and ring[from..to] == ring[..to - from]
}

// What the scan knows of the cells before `end`. They first repeat after `period` cells, and
// wherever an echo stops among them, it's at a greater cell than the one that it would have echoed.
spec fn is_scanned(ring: [u8], end: Int, period: Int) -> Bool {
  0 < period <= end <= ring.size
    and echoes(ring, period, end)
    and (every from in 1..period { not echoes(ring, from, end) })
    and every to in 0..end {
      every from in 0..=to {
        if echoes(ring, from, to) { ring[to] >= ring[to - from] }
      }
    }
}

// Where a rotation first differs from the ring decides which comes first.
proof fn echo_decides(ring: [u8], from: Int, to: Int) {
  require echoes(ring, from, to), to < ring.size, ring[to] != ring[to - from]
  claim turned(ring, ring.size - from).less(ring) == (ring[to] < ring[to - from])
}

proof fn scan_goes_on(ring: [u8], at: Int, period: Int) {
  require is_scanned(ring, at, period), at < ring.size
  claim if ring[at] < ring[at - period] { not is_first_rotation(ring) }
  claim if ring[at] == ring[at - period] { is_scanned(ring, at + 1, period) }
  claim if ring[at] > ring[at - period] { is_scanned(ring, at + 1, at + 1) }

  if ring[at] < ring[at - period] {
    echo_decides(ring, period, at)
    return
  }

  // Of the echoes that have lasted this far, the longest asks the most of the next cell.
  prove every from in 1..=at {
    if echoes(ring, from, at) { ring[at - period] >= ring[at - from] }
  }
}

// The cells from `from` on either echo to the ring's end, or stop at a greater cell.
proof fn echo_ends_higher(ring: [u8], period: Int, from: Int, to: Int) {
  require is_scanned(ring, ring.size, period), echoes(ring, from, to)
  decreases ring.size - to
  claim echoes(ring, from, ring.size) or ring[..ring.size - from].less(ring[from..])

  if to == ring.size { return }
  if ring[to] == ring[to - from] {
    echo_ends_higher(ring, period, from, to + 1)
  } else {
    less_past(ring[..ring.size - from], ring[from..], to - from)
  }
}

// A scanned ring that its period leaves as it was is the first of its rotations.
proof fn repeating_ring_is_first(ring: [u8], period: Int, turn: Int) {
  require is_scanned(ring, ring.size, period), turned(ring, period) == ring
  claim not turned(ring, turn).less(ring)

  from = (-turn).floor_mod(period)
  prove (-from).floor_mod(period) == turn.floor_mod(period)

  turn_repeats(ring, period, turn)
  turn_repeats(ring, period, -from)
  turning_cuts(ring, from)
  if from > 0 {
    echo_ends_higher(ring, period, from, from)
    less_before(ring, ring[from..] + ring[..from], ring.size - from)
  }
}

// Cells that repeat a whole number of times end as they begin.
proof fn whole_repeats_echo(ring: [u8], period: Int, times: Int) {
  require period > 0, echoes(ring, period, ring.size), times >= 0, times * period <= ring.size
  decreases times
  claim echoes(ring, times * period, ring.size)

  if times > 0 { whole_repeats_echo(ring, period, times - 1) }
}

proof fn scan_ends(ring: [u8], period: Int) {
  require is_scanned(ring, ring.size, period)
  claim is_first_rotation(ring) == (ring.size % period == 0)
  claim if is_first_rotation(ring) { has_period(ring, period) }

  size = ring.size
  rest = size - period

  // No smaller turn leaves the ring as it was, since that would be an echo.
  prove every turn in 1..period { turned(ring, turn) != ring } by { turn_undoes(ring, turn) }

  // A turn by the period only changes the ring if its last cells aren't the same as its first, and
  // then it gives an earlier rotation.
  turning_cuts(ring, period)
  if echoes(ring, rest, size) {
    prove every turn in 0..size { not turned(ring, turn).less(ring) } by {
      repeating_ring_is_first(ring, period, turn)
    }

    turn_repeats(ring, period, size)
  } else {
    echo_ends_higher(ring, period, rest, rest)
    less_past(ring[period..] + ring[..period], ring, rest)
    whole_repeats_echo(ring, period, size / period - 1)
  }
}
