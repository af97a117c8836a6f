// Gives each row that fits a chart its own position below the count, in dictionary order. A list
// with a row for each of those positions then has them all, and has none twice.

part of rowrules

spec fn Query.fit_count(self) -> Int { @rule.fit_count(@chart, @edges, @repeats) }

spec fn Query.fits_below(self, bound: Int) -> Int {
  @rule.fits_below(bound, @chart, @edges, @repeats)
}

spec fn Query.position(self, row: [u8]) -> Int { @fits_below(value(row, @rule.symbols)) }

// Whether these are the rows at positions 0, 1, 2 and so on.
spec fn Query.are_in_position(self, rows: [Row]) -> Bool {
  every at, row in rows { @fits(row) and @position(row) == at }
}

proof fn Query.fits_below_grows(self, low: Int, high: Int) {
  require 0 <= low <= high
  decreases high
  claim @fits_below(low) <= @fits_below(high)

  if low < high { @fits_below_grows(low, high - 1) }
}
