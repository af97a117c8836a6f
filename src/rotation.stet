// What it means to turn a ring. Rings that are rotations of each other are one *design*, which is
// named by the first of them in dictionary order.

part of rowrules

// Moves every cell `shift` places to the right.
spec fn turned(ring: [u8], shift: Int) -> [u8] {
  if ring.size == 0 { return [] }
  range_list(0, ring.size).map(at => ring[(at - shift).floor_mod(ring.size)])
}

// Whether two rings are the same design.
pub spec fn is_rotation_of(ring: [u8], other: [u8]) -> Bool {
  any turn in 0..other.size { ring == turned(other, turn) }
}

// Whether none of these rings is a rotation of another.
pub spec fn are_distinct_designs(rings: [Row]) -> Bool {
  every one in 0..rings.size {
    every other in 0..rings.size { one == other or not is_rotation_of(rings[one], rings[other]) }
  }
}

// Whether a list has this ring, or a rotation of it that comes before it in dictionary order.
pub spec fn has_rotation_up_to(rings: [Row], ring: [u8]) -> Bool {
  any listed in rings { is_rotation_of(ring, listed) and not ring.less(listed) }
}

// Whether none of a ring's rotations comes before it in dictionary order.
pub spec fn is_first_rotation(ring: [u8]) -> Bool {
  every turn in 0..ring.size { not turned(ring, turn).less(ring) }
}

// Whether this is the smallest turn that leaves a ring as it was.
pub spec fn has_period(ring: [u8], period: Int) -> Bool {
  0 < period <= ring.size
    and turned(ring, period) == ring
    and every turn in 1..period { turned(ring, turn) != ring }
}

// Returns a ring's first rotation, after at most three comparisons for each cell.
fn first_rotation(ring: [u8]) -> Row {
  require ring.size > 0
  claim result == design_of(ring)

  // The rotations that start at `best` and at `rival` agree in their first `matched` cells. Where
  // they differ, the greater one loses, and so does each one that starts within its matched cells.
  var best = 0, rival = 1, matched = 0
  while rival < ring.size and matched < ring.size {
    invariant 0 <= best < rival and 0 <= matched <= ring.size
    invariant begin_alike(ring, best, rival, matched) and is_only_contender(ring, best, rival)
    decreases 3 * ring.size - (best + rival + matched)

    ours = ring[(best + matched) % ring.size]
    theirs = ring[(rival + matched) % ring.size]
    if ours == theirs {
      matched += 1
    } else if ours < theirs {
      proof matched_cells_lose(ring, best, rival, matched)
      rival += matched + 1
      matched = 0
    } else {
      proof matched_cells_lose(ring, rival, best, matched)
      best = max(best + matched + 1, rival)
      rival = best + 1
      matched = 0
    }
  }

  proof last_contender_wins(ring, best, rival)
  ring[best..] + ring[..best]
}

// Returns a ring's period, or none if another of its rotations comes before it in dictionary order.
// This is the scan from Duval's algorithm.
fn period_of_first_rotation(ring: [u8]) -> Size? {
  require ring.size > 0
  claim (result is not none) == is_first_rotation(ring)
  claim if result is some(found) { has_period(ring, found) }

  var period: Size = 1
  for at in 1..ring.size {
    // The cells so far repeat with this period, and could still begin a first rotation.
    invariant is_scanned(ring, at, period)

    proof scan_goes_on(ring, at, period)
    if ring[at] < ring[at - period] { return none }
    if ring[at] > ring[at - period] { period = at + 1 }
  }

  proof scan_ends(ring, period)
  if ring.size % period == 0 { period } else { none }
}

expect first_rotation([1, 0, 1, 0, 0]) == [0, 0, 1, 0, 1]

test "every short ring's first rotation is the least of them all" {
  (symbols, longest) = each((2, 11), (3, 7))
  for size in 1..=longest {
    for number in 0..symbols.pow(size) {
      ring = digits_of(number, symbols, size)
      rotations = List.filled_by(size, cut => ring[cut..] + ring[..cut])
      expect first_rotation(ring) == rotations.sorted()[0]
    }
  }
}

test "a long ring whose rotations are nearly alike is quickly turned" {
  (common, rare) = each((u8(0), u8(1)), (1, 0))
  half = List.filled(500_000, common)
  first = if common < rare { half + half + [rare] } else { [rare] + half + half }
  expect first_rotation(half + [rare] + half) == first
}
