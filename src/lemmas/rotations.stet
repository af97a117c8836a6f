// Shows that `first_rotation` finds a ring's first rotation, which two rings share exactly when one
// is a rotation of the other.

part of rowrules

spec fn design_of(ring: [u8]) -> [u8] { turned(ring, earliest_turn(ring, ring.size)) }

proof fn design_is_earliest(ring: [u8], turn: Int) {
  require ring.size > 0
  claim not turned(ring, turn).less(design_of(ring))

  turn_repeats(ring, ring.size, turn)
}

proof fn turn_keeps_design(ring: [u8], turn: Int) {
  require ring.size > 0
  claim design_of(turned(ring, turn)) == design_of(ring)

  other = turned(ring, turn)
  (own_turn, other_turn) = (earliest_turn(ring, ring.size), earliest_turn(other, ring.size))

  // Each one's first rotation is also a rotation of the other, so neither can be earlier.
  turns_add(ring, turn, other_turn)
  design_is_earliest(ring, turn + other_turn)
  turns_add(ring, turn, own_turn - turn)

  // This is the same argument, from the other ring's side.
  design_is_earliest(other, own_turn - turn)
}

proof fn rotations_share_design(a: [u8], b: [u8]) {
  require a.size > 0, b.size > 0
  claim is_rotation_of(a, b) == (design_of(a) == design_of(b))

  prove every turn in 0..b.size { design_of(turned(b, turn)) == design_of(b) } by {
    turn_keeps_design(b, turn)
  }

  if design_of(a) == design_of(b) {
    (turn_a, turn_b) = (earliest_turn(a, a.size), earliest_turn(b, b.size))
    turns_add(a, turn_a, -turn_a)
    turning_cuts(a, 0)
    turns_add(b, turn_b, -turn_a)
    turning_cuts(b, 0)
    turn_repeats(b, b.size, turn_b - turn_a)

    // Turning b to the shared design, and then undoing a's turn, gives a.
    prove a == turned(b, (turn_b - turn_a).floor_mod(b.size))
  }
}

// Whether the rotation that starts at this cell is the first.
spec fn starts_design(ring: [u8], start: Int) -> Bool { turned(ring, -start) == design_of(ring) }

// Whether the rotations that start at `a` and at `b` agree in their first `count` cells.
spec fn begin_alike(ring: [u8], a: Int, b: Int, count: Int) -> Bool {
  ring.size > 0 and every at in 0..count {
    ring[(a + at).floor_mod(ring.size)] == ring[(b + at).floor_mod(ring.size)]
  }
}

// Whether no cell before `rival` but `best` starts the first rotation.
spec fn is_only_contender(ring: [u8], best: Int, rival: Int) -> Bool {
  every start in 0..rival { start == best or not starts_design(ring, start) }
}

proof fn some_cell_starts_design(ring: [u8]) {
  require ring.size > 0
  claim any start in 0..ring.size { starts_design(ring, start) }

  turn = earliest_turn(ring, ring.size)
  turning_cuts(ring, ring.size - turn)
}

proof fn greater_cell_loses(ring: [u8], winner: Int, loser: Int, matched: Int) {
  require 0 <= matched < ring.size, begin_alike(ring, winner, loser, matched)
  require ring[(winner + matched).floor_mod(ring.size)]
    < ring[(loser + matched).floor_mod(ring.size)]
  claim not starts_design(ring, loser)

  less_past(turned(ring, -winner), turned(ring, -loser), matched)
  design_is_earliest(ring, -winner)
}

// A rotation that starts within the loser's matched cells loses at the same cell.
proof fn matched_cells_lose(ring: [u8], winner: Int, loser: Int, matched: Int) {
  require 0 <= matched < ring.size, begin_alike(ring, winner, loser, matched)
  require ring[(winner + matched).floor_mod(ring.size)]
    < ring[(loser + matched).floor_mod(ring.size)]
  decreases matched
  claim every start in loser..=loser + matched { not starts_design(ring, start) }

  greater_cell_loses(ring, winner, loser, matched)
  if matched > 0 { matched_cells_lose(ring, winner + 1, loser + 1, matched - 1) }
}

// If two rotations tie, the ring repeats the cells between them, so one of those starts the first.
proof fn tie_settles_design(ring: [u8], best: Int, rival: Int, start: Int) {
  require 0 <= best < rival, start >= 0, starts_design(ring, start)
  require is_only_contender(ring, best, rival), begin_alike(ring, best, rival, ring.size)
  decreases start
  claim starts_design(ring, best)

  if start >= rival {
    prove turned(ring, -best) == turned(ring, -rival)
    turns_add(ring, -best, rival - start)
    turns_add(ring, -rival, rival - start)
    tie_settles_design(ring, best, rival, start - rival + best)
  }
}

proof fn last_contender_wins(ring: [u8], best: Int, rival: Int) {
  require ring.size > 0, 0 <= best < rival, is_only_contender(ring, best, rival)
  require rival >= ring.size or begin_alike(ring, best, rival, ring.size)
  claim best < ring.size and ring[best..] + ring[..best] == design_of(ring)

  some_cell_starts_design(ring)
  prove every start in 0..ring.size {
    if starts_design(ring, start) { best < ring.size and starts_design(ring, best) }
  } by {
    if rival < ring.size { tie_settles_design(ring, best, rival, start) }
  }

  turning_cuts(ring, best)
}
