// Numbers each run of cells by reading it as digits, with the leftmost as the most significant.

pub type Base = Int where 2 <= it <= 256

pub spec fn are_digits(cells: [u8], base: Int) -> Bool {
  every cell in cells { cell < base }
}

pub spec fn value(cells: [u8], base: Int) -> Int {
  claim if base >= 1 { result >= 0 }
  claim if base >= 1 and are_digits(cells, base) { result < base.power(cells.size) }

  last = cells.last() else return 0
  value(cells[..cells.size - 1], base) * base + last
}

pub fn number_of(cells: [u8], base: Base) -> Int {
  claim result == value(cells, base)

  var number = 0
  for at, cell in cells {
    invariant number == value(cells[..at], base)

    number = number * base + cell
  }

  number
}

expect number_of([1, 0, 2], 3) == 11
