// Numbers each run of cells by reading it as digits, with the leftmost as the most significant.

pub type Base = Int where 2 <= it <= 256

pub spec fn are_digits(cells: [u8], base: Int) -> Bool {
  every cell in cells { cell < base }
}

pub spec fn value(cells: [u8], base: Int) -> Int {
  claim if base >= 1 { result >= 0 }
  claim if base >= 1 and are_digits(cells, base) { result < base.power(cells.size) }

  last = cells.last() else return 0
  value(cells[..cells.size - 1], base) * base + last
}

// A number's last `size` digits.
pub spec fn digits(number: Int, base: Base, size: Int) -> [u8] {
  claim result.size == max(size, 0) and are_digits(result, base)

  if size <= 0 { return [] }
  digits(number / base, base, size - 1) + [u8(number.floor_mod(base))]
}

pub fn number_of(cells: [u8], base: Base) -> Int {
  proved require are_digits(cells, base), base.power(cells.size) <= Int.max_value()
  claim result == value(cells, base)

  var number = 0
  for at, cell in cells {
    proof power_grows_with_exponent(base, at + 1, cells.size)
    prove number * base + cell == value(cells[..at + 1], base)
    number = number * base + cell
  }

  number
}

pub fn digits_of(number: Size, base: Base, size: Size) -> List<u8> {
  claim result == digits(number, base, size)

  var cells = List.filled(size, u8(0)), rest = number
  for at in reverse 0..size {
    invariant digits(rest, base, at) + cells[at..] == digits(number, base, size)

    cells[at] = u8(rest % base)
    rest /= base
  }

  cells
}

pub proof fn power_exceeds_exponent(base: Base, size: Int) {
  require size >= 0
  claim base.power(size) > size

  if size > 0 { power_exceeds_exponent(base, size - 1) }
}

pub proof fn value_of_digits(number: Int, base: Base, size: Int) {
  require size >= 0, 0 <= number < base.power(size)
  decreases size
  claim value(digits(number, base, size), base) == number

  if size > 0 { value_of_digits(number / base, base, size - 1) }
}

pub proof fn digits_of_value(cells: [u8], base: Base) {
  require are_digits(cells, base)
  claim digits(value(cells, base), base, cells.size) == cells

  if cells.last() is some(last) {
    front = cells[..cells.size - 1]
    digits_of_value(front, base)
  }
}

pub proof fn remainder_drops_first_digit(cells: [u8], base: Base) {
  require cells.size > 0, are_digits(cells, base)
  claim value(cells, base) % base.power(cells.size - 1) == value(cells[1..], base)
}

pub proof fn numbers_are_in_dictionary_order(a: [u8], b: [u8], base: Base) {
  require a.size == b.size,
    are_digits(a, base),
    are_digits(b, base),
    value(a, base) < value(b, base)
  decreases a.size
  claim a.less(b)

  last = a.size - 1
  if value(a[..last], base) < value(b[..last], base) {
    numbers_are_in_dictionary_order(a[..last], b[..last], base)
    less_before(a, b, last)
  } else {
    // Only the last digits differ, so they decide.
    digits_of_value(a[..last], base)
    digits_of_value(b[..last], base)
    less_past(a, b, last)
  }
}

expect number_of([1, 0, 2], 3) == 11
expect digits_of(11, 3, 4) == [0, 1, 0, 2]
