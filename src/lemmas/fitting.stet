// Gives each row that fits a chart its own position below the count, in dictionary order. A list
// with a row for each of those positions then has them all, and has none twice.

part of rowrules

spec fn Query.fit_count(self) -> Int { @rule.fit_count(@chart, @edges, @repeats) }

spec fn Query.fits_below(self, bound: Int) -> Int {
  @rule.fits_below(bound, @chart, @edges, @repeats)
}

spec fn Query.position(self, row: [u8]) -> Int { @fits_below(value(row, @rule.symbols)) }

// Whether these are the rows at positions 0, 1, 2 and so on.
spec fn Query.are_in_position(self, rows: [Row]) -> Bool {
  every at, row in rows { @fits(row) and @position(row) == at }
}

// Whether a listing was offered each row that fits, in turn, until it was full or they ran out.
spec fn Query.has_filled(self, listing: Listing) -> Bool {
  @are_in_position(listing.offered) and (listing.is_full() or listing.offered.size == @fit_count())
}

proof fn Query.fits_below_grows(self, low: Int, high: Int) {
  require 0 <= low <= high
  decreases high
  claim @fits_below(low) <= @fits_below(high)

  if low < high { @fits_below_grows(low, high - 1) }
}

proof fn Query.position_is_in_range(self, row: [u8]) {
  require @fits(row)
  claim row.size == @size() and @fits_below(value(row, @rule.symbols) + 1) == @position(row) + 1
  claim 0 <= @position(row) < @fit_count()

  numbering.digits_of_value(row, @rule.symbols)
}

proof fn Query.positions_are_in_order(self, a: [u8], b: [u8]) {
  require @fits(a), @fits(b), @position(a) <= @position(b)
  claim if @position(a) == @position(b) { a == b } else { a.less(b) }

  (number_a, number_b) = (value(a, @rule.symbols), value(b, @rule.symbols))

  // Each of them adds one to the count, so the lower number has the lower position.
  @position_is_in_range(a)
  @position_is_in_range(b)
  if number_a == number_b {
    numbering.digits_of_value(a, @rule.symbols)
    numbering.digits_of_value(b, @rule.symbols)
  } else {
    @fits_below_grows(min(number_a, number_b) + 1, max(number_a, number_b))
    numbering.numbers_are_in_dictionary_order(a, b, @rule.symbols)
  }
}

proof fn Query.list_is_whole(self, rows: [Row], limit: Int) {
  require @are_in_position(rows), rows.size == min(@fit_count(), limit)
  claim is_listing(rows, limit)
  claim every row: Row {
    if @fits(row) and not rows.has(row) {
      rows.size == limit and every listed in rows { listed.less(row) }
    }
  }

  // Positions are in dictionary order, and a row that's missing has one past the list's end.
  prove every later in 0..rows.size {
    every earlier in 0..later { rows[earlier].less(rows[later]) }
  } by {
    @positions_are_in_order(rows[earlier], rows[later])
  }

  prove every row: Row {
    if @fits(row) and not rows.has(row) {
      rows.size == limit and every listed in rows { listed.less(row) }
    }
  } by {
    @position_is_in_range(row)
    if rows.get(@position(row)) is some(listed) { @positions_are_in_order(listed, row) }
    prove every at in 0..rows.size { rows[at].less(row) } by {
      @positions_are_in_order(rows[at], row)
    }
  }
}

// What's true of the rows that a listing was offered.
proof fn Query.offers_are_whole(self, listing: Listing) {
  require @has_filled(listing)

  spec offered = listing.offered

  claim offered.size <= @fit_count() and is_listing(offered, offered.size)
  claim every row: Row {
    if @fits(row) and not offered.has(row) {
      listing.is_full() and every earlier in offered { earlier.less(row) }
    }
  }

  if offered.last() is some(last) { @position_is_in_range(last) }
  @list_is_whole(offered, if listing.is_full() { offered.size } else { offered.size + 1 })
}
