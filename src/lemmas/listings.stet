// Shows that a listing of distinct designs has the first row that fits of each one.

part of rowrules

// The rows that are no rotation of an earlier one.
spec fn first_of_each(rows: [Row]) -> [Row] {
  claim result.size <= rows.size and every row in result { rows.has(row) }

  last = rows.last() else return []
  earlier = first_of_each(rows[..rows.size - 1])
  if has_design(earlier, design_of(last)) { earlier } else { earlier + [last] }
}

spec fn has_design(rows: [Row], design: [u8]) -> Bool {
  any row in rows { design_of(row) == design }
}

// Whether the list has a row of this one's design that comes no later than it.
spec fn stands_for(rows: [Row], row: [u8]) -> Bool {
  any listed in rows { design_of(listed) == design_of(row) and not row.less(listed) }
}

proof fn first_of_each_stands_for_all(rows: [Row]) {
  require is_listing(rows, rows.size)
  decreases rows.size

  spec kept = first_of_each(rows)

  claim is_listing(kept, kept.size)
  claim every later in 0..kept.size {
    every earlier in 0..later { design_of(kept[earlier]) != design_of(kept[later]) }
  }

  claim every row in rows { stands_for(kept, row) }

  if rows.size > 0 { first_of_each_stands_for_all(rows[..rows.size - 1]) }
}

// What's true of the rows that a listing was offered.
proof fn Query.offers_are_whole(self, listing: Listing) {
  require @has_filled(listing)

  spec offered = listing.offered

  claim offered.size <= @fit_count() and is_listing(offered, offered.size)
  claim every row: Row {
    if @fits(row) and not offered.has(row) {
      listing.is_full() and every earlier in offered { earlier.less(row) }
    }
  }

  if offered.last() is some(last) { @position_is_in_range(last) }
  @list_is_whole(offered, if listing.is_full() { offered.size } else { offered.size + 1 })
}

proof fn Query.designs_are_whole(self, listing: Listing) {
  require @has_filled(listing), listing.distinct_designs

  spec rows = listing.rows

  claim (every row in rows { @fits(row) }) and is_listing(rows, listing.limit)
  claim are_distinct_designs(rows)
  claim every row: Row {
    if @fits(row) and not has_rotation_up_to(rows, row) {
      listing.is_full() and every listed in rows { listed.less(row) }
    }
  }

  @offers_are_whole(listing)
  first_of_each_stands_for_all(listing.offered)
  prove every one in 0..rows.size {
    every other in 0..rows.size { one == other or not is_rotation_of(rows[one], rows[other]) }
  } by {
    rotations_share_design(rows[one], rows[other])
  }

  // The row that stands for an offered one shares its design, and so is one of its rotations.
  prove every row in listing.offered { has_rotation_up_to(rows, row) } by {
    prove every listed in rows {
      is_rotation_of(row, listed) == (design_of(row) == design_of(listed))
    } by {
      rotations_share_design(row, listed)
    }
  }
}

proof fn Query.designs_come_first(self, listing: Listing) {
  require @has_filled(listing), listing.distinct_designs
  claim every listed in listing.rows {
    every row: Row {
      if @fits(row) and is_rotation_of(row, listed) { not row.less(listed) }
    }
  }

  @offers_are_whole(listing)
  first_of_each_stands_for_all(listing.offered)
  prove every listed in listing.rows {
    every row: Row {
      if @fits(row) and is_rotation_of(row, listed) { not row.less(listed) }
    }
  } by {
    rotations_share_design(row, listed)
  }
}
