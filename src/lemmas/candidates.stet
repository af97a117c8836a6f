// Shows that going from one candidate to the next passes over no row that fits.

part of rowrules

spec fn filled_in(given: [u8?], number: Int, base: SymbolCount) -> [u8] {
  claim result.size == given.size

  last = given.last() else return []
  front = given[..given.size - 1]
  if last is some(symbol) {
    filled_in(front, number, base) + [symbol]
  } else {
    filled_in(front, number / base, base) + [u8(number.floor_mod(base))]
  }
}

// That row, read as a number. Digits that find no free cell are kept in front, so that the one
// after the last candidate is beyond every row.
spec fn filled_value(given: [u8?], number: Int, base: SymbolCount) -> Int {
  claim if number >= 0 { result >= 0 }

  last = given.last() else return number
  front = given[..given.size - 1]
  if last is some(symbol) {
    filled_value(front, number, base) * base + symbol
  } else {
    filled_value(front, number / base, base) * base + number % base
  }
}

spec fn has_only_digits(given: [u8?], base: Int) -> Bool {
  every cell in given { not (cell is some(symbol) and symbol >= base) }
}

spec fn fillings(given: [u8?], base: SymbolCount) -> Int {
  base.power(given.count(cell => cell is none))
}

proof fn filling_has_its_value(given: [u8?], number: Int, base: SymbolCount) {
  require has_only_digits(given, base), number >= 0
  decreases given.size
  claim are_digits(filled_in(given, number, base), base)
  claim if number < fillings(given, base) {
    value(filled_in(given, number, base), base) == filled_value(given, number, base)
  } else {
    filled_value(given, number, base) >= base.power(given.size)
  }

  last = given.last() else return
  front = given[..given.size - 1]
  prove fillings(given, base) == fillings(front, base) * if last is none { base } else { 1 }
  filling_has_its_value(front, if last is none { number / base } else { number }, base)
}

proof fn fillings_rise(given: [u8?], number: Int, base: SymbolCount) {
  require number >= 0
  decreases given.size
  claim filled_value(given, number, base) < filled_value(given, number + 1, base)

  last = given.last() else return
  fillings_rise(given[..given.size - 1], if last is none { number / base } else { number }, base)
}

// A row that agrees with the given cells is neither before the first filling nor between two.
proof fn fillings_miss_none(given: [u8?], row: Int, number: Int, base: SymbolCount) {
  require row >= 0, number >= 0, agrees(digits(row, base, given.size), given)
  decreases given.size
  claim filled_value(given, 0, base) <= row
  claim row <= filled_value(given, number, base) or filled_value(given, number + 1, base) <= row

  last = given.last() else return
  front = given[..given.size - 1]
  prove if last is some(symbol) { row % base == symbol }
  fillings_miss_none(front, row / base, if last is none { number / base } else { number }, base)
}

spec fn Query.candidate_value(self, number: Int) -> Int {
  filled_value(@chart[0], number, @rule.symbols)
}

proof fn Query.none_fit_before_first(self, bound: Int) {
  require 0 <= bound <= @candidate_value(0)
  decreases bound
  claim @fits_below(bound) == 0

  if bound == 0 { return }

  @none_fit_before_first(bound - 1)
  if @fits(digits(bound - 1, @rule.symbols, @size())) {
    fillings_miss_none(@chart[0], bound - 1, 0, @rule.symbols)
  }
}

proof fn Query.none_fit_between(self, number: Int, bound: Int) {
  require number >= 0, @candidate_value(number) < bound <= @candidate_value(number + 1)
  decreases bound
  claim @fits_below(bound) == @fits_below(@candidate_value(number) + 1)

  if bound == @candidate_value(number) + 1 { return }

  @none_fit_between(number, bound - 1)
  if @fits(digits(bound - 1, @rule.symbols, @size())) {
    fillings_miss_none(@chart[0], bound - 1, number, @rule.symbols)
  }
}

proof fn Query.candidate_is_next(self, number: Int) {
  require 0 <= number < fillings(@chart[0], @rule.symbols)

  spec row = filled_in(@chart[0], number, @rule.symbols)
  spec earlier = @fits_below(@candidate_value(number))
  spec so_far = @fits_below(@candidate_value(number + 1))

  claim are_digits(row, @rule.symbols) and @position(row) == earlier
  claim so_far == earlier + if @fits(row) { 1 } else { 0 }
  claim if number + 1 == fillings(@chart[0], @rule.symbols) { so_far == @fit_count() }

  filling_has_its_value(@chart[0], number, @rule.symbols)
  numbering.digits_of_value(row, @rule.symbols)
  fillings_rise(@chart[0], number, @rule.symbols)
  @none_fit_between(number, @candidate_value(number + 1))
  if number + 1 == fillings(@chart[0], @rule.symbols) {
    filling_has_its_value(@chart[0], number + 1, @rule.symbols)
    @none_fit_between(number, @rule.symbols.power(@size()))
  }
}
