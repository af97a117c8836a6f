// Shows that two rings have the same design exactly when one is a rotation of the other, and that a
// listing of distinct designs has the first row that fits of each one.

part of rowrules

// The turn, below `bound`, that gives the earliest rotation.
spec fn earliest_turn(ring: [u8], bound: Int) -> Int {
  claim 0 <= result < max(bound, 1)
  claim every turn in 0..bound { not turned(ring, turn).less(turned(ring, result)) }

  if bound <= 1 { return 0 }

  best = earliest_turn(ring, bound - 1)
  if turned(ring, bound - 1).less(turned(ring, best)) { bound - 1 } else { best }
}

proof fn earliest_is_first(ring: [u8]) {
  claim is_first_rotation(turned(ring, earliest_turn(ring, ring.size)))

  best = earliest_turn(ring, ring.size)
  prove every turn in 0..ring.size {
    not turned(turned(ring, best), turn).less(turned(ring, best))
  } by {
    turns_add(ring, best, turn)
    turn_repeats(ring, ring.size, best + turn)
  }
}

spec fn design_of(ring: [u8]) -> [u8] { turned(ring, earliest_turn(ring, ring.size)) }

proof fn design_is_earliest(ring: [u8], turn: Int) {
  require ring.size > 0
  claim not turned(ring, turn).less(design_of(ring))

  turn_repeats(ring, ring.size, turn)
}

proof fn turn_keeps_design(ring: [u8], turn: Int) {
  require ring.size > 0
  claim design_of(turned(ring, turn)) == design_of(ring)

  other = turned(ring, turn)
  (own_turn, other_turn) = (earliest_turn(ring, ring.size), earliest_turn(other, ring.size))

  // Each one's first rotation is also a rotation of the other, so neither can be earlier.
  turns_add(ring, turn, other_turn)
  design_is_earliest(ring, turn + other_turn)
  turns_add(ring, turn, own_turn - turn)

  // This is the same argument, from the other ring's side.
  design_is_earliest(other, own_turn - turn)
}

proof fn rotations_share_design(a: [u8], b: [u8]) {
  require a.size > 0, b.size > 0
  claim is_rotation_of(a, b) == (design_of(a) == design_of(b))

  prove every turn in 0..b.size { design_of(turned(b, turn)) == design_of(b) } by {
    turn_keeps_design(b, turn)
  }

  if design_of(a) == design_of(b) {
    (turn_a, turn_b) = (earliest_turn(a, a.size), earliest_turn(b, b.size))
    turns_add(a, turn_a, -turn_a)
    turning_cuts(a, 0)
    turns_add(b, turn_b, -turn_a)
    turning_cuts(b, 0)
    turn_repeats(b, b.size, turn_b - turn_a)

    // Turning b to the shared design, and then undoing a's turn, gives a.
    prove a == turned(b, (turn_b - turn_a).floor_mod(b.size))
  }
}

// The rows that are no rotation of an earlier one.
spec fn first_of_each(rows: [Row]) -> [Row] {
  claim result.size <= rows.size and every row in result { rows.has(row) }

  last = rows.last() else return []
  earlier = first_of_each(rows[..rows.size - 1])
  if has_design(earlier, design_of(last)) { earlier } else { earlier + [last] }
}

spec fn has_design(rows: [Row], design: [u8]) -> Bool {
  any row in rows { design_of(row) == design }
}

// Whether the list has a row of this one's design that comes no later than it.
spec fn stands_for(rows: [Row], row: [u8]) -> Bool {
  any listed in rows { design_of(listed) == design_of(row) and not row.less(listed) }
}

proof fn first_of_each_stands_for_all(rows: [Row]) {
  require is_listing(rows, rows.size)
  decreases rows.size

  spec kept = first_of_each(rows)

  claim is_listing(kept, kept.size)
  claim every later in 0..kept.size {
    every earlier in 0..later { design_of(kept[earlier]) != design_of(kept[later]) }
  }

  claim every row in rows { stands_for(kept, row) }

  if rows.size > 0 { first_of_each_stands_for_all(rows[..rows.size - 1]) }
}

proof fn Query.designs_are_whole(self, listing: Listing) {
  require @has_filled(listing), listing.distinct_designs

  spec rows = listing.rows

  claim (every row in rows { @fits(row) }) and is_listing(rows, listing.limit)
  claim are_distinct_designs(rows)
  claim every row: Row {
    if @fits(row) and not has_rotation_up_to(rows, row) {
      listing.is_full() and every listed in rows { listed.less(row) }
    }
  }

  @offers_are_whole(listing)
  first_of_each_stands_for_all(listing.offered)
  prove every one in 0..rows.size {
    every other in 0..rows.size { one == other or not is_rotation_of(rows[one], rows[other]) }
  } by {
    rotations_share_design(rows[one], rows[other])
  }

  // The row that stands for an offered one shares its design, and so is one of its rotations.
  prove every row in listing.offered { has_rotation_up_to(rows, row) } by {
    prove every listed in rows {
      is_rotation_of(row, listed) == (design_of(row) == design_of(listed))
    } by {
      rotations_share_design(row, listed)
    }
  }
}

proof fn Query.designs_come_first(self, listing: Listing) {
  require @has_filled(listing), listing.distinct_designs
  claim every listed in listing.rows {
    every row: Row {
      if @fits(row) and is_rotation_of(row, listed) { not row.less(listed) }
    }
  }

  @offers_are_whole(listing)
  first_of_each_stands_for_all(listing.offered)
  prove every listed in listing.rows {
    every row: Row {
      if @fits(row) and is_rotation_of(row, listed) { not row.less(listed) }
    }
  } by {
    rotations_share_design(row, listed)
  }
}
