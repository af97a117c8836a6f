// Shows that `first_rotation` finds a ring's first rotation.

part of rowrules

// Whether the rotation that starts at this cell is the first.
spec fn starts_design(ring: [u8], start: Int) -> Bool { turned(ring, -start) == design_of(ring) }

// Whether the rotations that start at `a` and at `b` agree in their first `count` cells.
spec fn begin_alike(ring: [u8], a: Int, b: Int, count: Int) -> Bool {
  ring.size > 0 and every at in 0..count {
    ring[(a + at).floor_mod(ring.size)] == ring[(b + at).floor_mod(ring.size)]
  }
}

// Whether no cell before `rival` but `best` starts the first rotation.
spec fn is_only_contender(ring: [u8], best: Int, rival: Int) -> Bool {
  every start in 0..rival { start == best or not starts_design(ring, start) }
}

proof fn some_cell_starts_design(ring: [u8]) {
  require ring.size > 0
  claim any start in 0..ring.size { starts_design(ring, start) }

  turn = earliest_turn(ring, ring.size)
  turning_cuts(ring, ring.size - turn)
}

proof fn greater_cell_loses(ring: [u8], winner: Int, loser: Int, matched: Int) {
  require 0 <= matched < ring.size, begin_alike(ring, winner, loser, matched)
  require ring[(winner + matched).floor_mod(ring.size)]
    < ring[(loser + matched).floor_mod(ring.size)]
  claim not starts_design(ring, loser)

  less_past(turned(ring, -winner), turned(ring, -loser), matched)
  design_is_earliest(ring, -winner)
}

// A rotation that starts within the loser's matched cells loses at the same cell.
proof fn matched_cells_lose(ring: [u8], winner: Int, loser: Int, matched: Int) {
  require 0 <= matched < ring.size, begin_alike(ring, winner, loser, matched)
  require ring[(winner + matched).floor_mod(ring.size)]
    < ring[(loser + matched).floor_mod(ring.size)]
  decreases matched
  claim every start in loser..=loser + matched { not starts_design(ring, start) }

  greater_cell_loses(ring, winner, loser, matched)
  if matched > 0 { matched_cells_lose(ring, winner + 1, loser + 1, matched - 1) }
}

// If two rotations tie, the ring repeats the cells between them, so one of those starts the first.
proof fn tie_settles_design(ring: [u8], best: Int, rival: Int, start: Int) {
  require 0 <= best < rival, start >= 0, starts_design(ring, start)
  require is_only_contender(ring, best, rival), begin_alike(ring, best, rival, ring.size)
  decreases start
  claim starts_design(ring, best)

  if start >= rival {
    prove turned(ring, -best) == turned(ring, -rival)
    turns_add(ring, -best, rival - start)
    turns_add(ring, -rival, rival - start)
    tie_settles_design(ring, best, rival, start - rival + best)
  }
}

proof fn last_contender_wins(ring: [u8], best: Int, rival: Int) {
  require ring.size > 0, 0 <= best < rival, is_only_contender(ring, best, rival)
  require rival >= ring.size or begin_alike(ring, best, rival, ring.size)
  claim best < ring.size and ring[best..] + ring[..best] == design_of(ring)

  some_cell_starts_design(ring)
  prove every start in 0..ring.size {
    if starts_design(ring, start) { best < ring.size and starts_design(ring, best) }
  } by {
    if rival < ring.size { tie_settles_design(ring, best, rival, start) }
  }

  turning_cuts(ring, best)
}
