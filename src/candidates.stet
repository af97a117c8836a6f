// Solves a chart by trying its *candidates*, which are the rows that agree with its top row.

part of rowrules

// Offers the candidates that fit, in dictionary order, until the listing is full, they run out or
// `at_most` have been tried.
fn Query.list_by_trying(self, edit listing: Listing, edit meter: Meter, at_most: Size? = none)
    fails OutOfBudget {
  proved require listing.offered.size == 0
  claim if succeeds and (at_most is none or listing.is_full()) { @has_filled(listing) }
  claim listing.limit == old listing.limit
    and listing.distinct_designs == old listing.distinct_designs
  claim if succeeds {
    listing.offered.size * @size() <= meter.paid_since(old meter)
  }

  claim fails == (Meter.spend failed _)

  // This is none if there are more than any budget could try.
  candidates = @rule.symbols.checked_pow(free_cells(@chart[0]))

  proof @none_fit_before_first(@candidate_value(0))
  var number: Size = 0
  while not listing.is_full() and candidates != number and at_most != number {
    // The rows so far are just those that fit and come before this candidate.
    invariant @are_in_position(listing.offered)
      and listing.offered.size == @fits_below(@candidate_value(number))
    invariant number < fillings(@chart[0], @rule.symbols)
      or (number == fillings(@chart[0], @rule.symbols) and listing.offered.size == @fit_count())
    invariant listing.offered.size <= number
    invariant number * @size() <= meter.paid_since(old meter)
    decreases meter.steps_left

    meter.spend(@size())
    row = fill_in(@chart[0], number, @rule.symbols)
    proof @candidate_is_next(number)
    proof @fits_by_columns(row)
    spec left_before = meter.steps_left
    if @do_ends_fit(row, row.size, 0, edit meter) { listing.offer(row, edit meter) }
    prove meter.steps_left <= left_before
    prove (number + 1) * @size() <= meter.paid_since(old meter)
    number += 1
  }
}

fn free_cells(given: [u8?]) -> Size { given.count(cell => cell is none) }

// Writes a number's digits in a row's free cells.
fn fill_in(given: [u8?], number: Size, symbols: SymbolCount) -> Row {
  claim result == filled_in(given, number, symbols)

  var row = List.filled(given.size, u8(0)), rest = number
  for at, cell in reverse given {
    invariant filled_in(given[..at], rest, symbols) + row[at..] == filled_in(given, number, symbols)

    if cell is some(symbol) {
      row[at] = symbol
    } else {
      row[at] = u8(rest % symbols)
      rest /= symbols
    }
  }

  row
}

expect fill_in([none, 2, none, none], 11, 3) == [1, 2, 0, 2]
