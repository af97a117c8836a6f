// Gives all the rotations of a ring one name, which is the first of them in dictionary order.

part of rowrules

// Whether two rings are the same design.
pub spec fn is_rotation_of(ring: [u8], other: [u8]) -> Bool {
  any turn in 0..other.size { ring == turned(other, turn) }
}

// Returns a ring's first rotation, after at most three comparisons for each cell.
fn first_rotation(ring: [u8]) -> Row {
  require ring.size > 0
  claim result == design_of(ring)

  // The rotations that start at `best` and at `rival` agree in their first `matched` cells. Where
  // they differ, the greater one loses, and so does each one that starts within its matched cells.
  var best = 0, rival = 1, matched = 0
  while rival < ring.size and matched < ring.size {
    invariant 0 <= best < rival and 0 <= matched <= ring.size
    invariant begin_alike(ring, best, rival, matched) and is_only_contender(ring, best, rival)
    decreases 3 * ring.size - (best + rival + matched)

    ours = ring[(best + matched) % ring.size]
    theirs = ring[(rival + matched) % ring.size]
    if ours == theirs {
      matched += 1
    } else if ours < theirs {
      proof matched_cells_lose(ring, best, rival, matched)
      rival += matched + 1
      matched = 0
    } else {
      proof matched_cells_lose(ring, rival, best, matched)
      best = max(best + matched + 1, rival)
      rival = best + 1
      matched = 0
    }
  }

  proof last_contender_wins(ring, best, rival)
  ring[best..] + ring[..best]
}

expect first_rotation([1, 0, 1, 0, 0]) == [0, 0, 1, 0, 1]

test "every short ring's first rotation is the least of them all" {
  (symbols, longest) = each((2, 11), (3, 7))
  for size in 1..=longest {
    for number in 0..symbols.pow(size) {
      ring = digits_of(number, symbols, size)
      rotations = List.filled_by(size, cut => ring[cut..] + ring[..cut])
      expect first_rotation(ring) == rotations.sorted()[0]
    }
  }
}

test "a long ring whose rotations are nearly alike is quickly turned" {
  (common, rare) = each((u8(0), u8(1)), (1, 0))
  half = List.filled(500_000, common)
  first = if common < rare { half + half + [rare] } else { [rare] + half + half }
  expect first_rotation(half + [rare] + half) == first
}
