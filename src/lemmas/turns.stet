// Facts about turning a ring.

part of rowrules

// Going all the way round, any number of times, comes back to the same cell.
proof fn full_turns(at: Int, turns: Int, size: Int) {
  require size > 0
  claim (at + turns * size).floor_mod(size) == at.floor_mod(size)
}

// A position that has already been wrapped round the ring moves as it would have before.
proof fn wraps_once(at: Int, move: Int, size: Int) {
  require size > 0
  claim (at.floor_mod(size) + move).floor_mod(size) == (at + move).floor_mod(size)
}

proof fn turns_add(ring: [u8], a: Int, b: Int) {
  claim turned(turned(ring, a), b) == turned(ring, a + b)

  size = ring.size
  prove every at in 0..size {
    ((at - b).floor_mod(size) - a).floor_mod(size) == (at - a - b).floor_mod(size)
  }
}

// A turn to the left moves a ring's first cells to its end.
proof fn turning_cuts(ring: [u8], cut: Int) {
  require 0 <= cut <= ring.size
  claim turned(ring, -cut) == ring[cut..] + ring[..cut]
  claim turned(ring, ring.size - cut) == ring[cut..] + ring[..cut]
}

// If one turn leaves a ring as it was, then only what's left over from that matters in any other.
proof fn turn_repeats(ring: [u8], period: Int, turn: Int) {
  require period > 0, turned(ring, period) == ring
  decreases if turn < 0 { period - turn } else { max(turn - period + 1, 0) }
  claim turned(ring, turn) == turned(ring, turn.floor_mod(period))

  if turn < 0 {
    turns_add(ring, period, turn)
    if turn + period < 0 { turn_repeats(ring, period, turn + period) }
  } else if turn >= period {
    turns_add(ring, period, turn - period)
    turn_repeats(ring, period, turn - period)
  }
}

proof fn turn_undoes(ring: [u8], turn: Int) {
  claim (turned(ring, turn) == ring) == (turned(ring, -turn) == ring)

  turns_add(ring, turn, -turn)
  turns_add(ring, -turn, turn)
  turning_cuts(ring, 0)
}
