// Shows that the crossings through a sweep's trellis are just the rows that fit its chart.

part of rowrules

spec fn Sweep.starts(self, head: [u8]) -> Bool {
  agrees(head, @query.chart[0][..@span()])
    and (@query.edges is :ring or @query.ends_fit(head, @left, 0))
}

spec fn Sweep.finishes(self, head: [u8], tail: [u8]) -> Bool {
  if @query.edges is :ring {
    @query.ends_fit(head + tail, @left, @right)
  } else {
    @query.ends_fit(tail, 0, @right)
  }
}

spec fn Sweep.are_tails(self, ends: [Bool], head: [u8]) -> Bool {
  ends.size == @trellis.nodes and every node in 0..ends.size {
    ends[node] == @finishes(head, digits(node, @query.rule.symbols, @span()))
  }
}

// Whether each of these cells' windows is allowed at its place.
spec fn Sweep.passes(self, cells: [u8]) -> Bool {
  every at in 0..cells.size - @span() {
    @trellis.allows(value(cells[at..at + @span() + 1], @query.rule.symbols), at)
  }
}

spec fn Sweep.last_node(self, cells: [u8]) -> Int {
  value(cells[max(cells.size - @span(), 0)..], @query.rule.symbols)
}

proof fn Sweep.window_decides_column(self, row: [u8], at: Int) {
  require row.size == @query.size(), are_digits(row, @query.rule.symbols), 0 <= at < @trellis.places

  spec window = row[at..at + @span() + 1]

  claim @trellis.allows(value(window, @query.rule.symbols), at)
    == @query.column_fits(row, at + @left, at + @left)

  numbering.digits_of_value(window, @query.rule.symbols)
  @query.column_is_local(window, row, @left, at + @left)
}

// At either end of a row, its head and tail look just as it does.
proof fn Sweep.ends_are_alike(self, row: [u8]) {
  require row.size == @query.size()

  spec span = @span()
  spec edges = @query.edges
  spec head = row[..span]
  spec tail = row[row.size - span..]

  claim if edges is :ring {
    are_alike(head + tail, row, edges, -span, span - 1, 0)
      and are_alike(head + tail, row, edges, span, 3 * span - 1, row.size - 2 * span)
  } else {
    are_alike(head, row, edges, -span, span - 1, 0)
      and are_alike(tail, row, edges, 0, 2 * span - 1, row.size - span)
  }

  if edges is :ring {
    prove every at in -span..span {
      cell_at(head + tail, at, edges) == cell_at(row, at, edges)
    } by {
      full_turns(at, 1, 2 * span)
    }
  }
}

proof fn Sweep.ends_decide_columns(self, row: [u8]) {
  require row.size == @query.size()

  spec head = row[..@span()]
  spec tail = row[row.size - @span()..]

  claim (@starts(head) and @finishes(head, tail))
    == (agrees(head, @query.chart[0][..@span()]) and @query.ends_fit(row, @left, @right))

  (first, last) = if @query.edges is :ring { (head + tail, head + tail) } else { (head, tail) }
  offset = row.size - last.size
  @ends_are_alike(row)
  prove every at in 0..@left {
    @query.column_fits(first, at, at) == @query.column_fits(row, at, at)
  } by {
    @query.column_is_local(first, row, at, at)
  }

  prove every at in last.size - @right..last.size {
    @query.column_fits(last, at, at + offset) == @query.column_fits(row, at + offset, at + offset)
  } by {
    @query.column_is_local(last, row, at, at + offset)
  }
}

proof fn Sweep.fitting_is_crossing(self, row: [u8]) {
  require row.size == @query.size(), are_digits(row, @query.rule.symbols)

  spec head = row[..@span()]
  spec tail = row[row.size - @span()..]

  claim @query.fits(row) == (@starts(head) and @passes(row) and @finishes(head, tail))

  @query.fits_by_columns(row)
  @ends_decide_columns(row)
  if @passes(row) {
    prove every at in @left..row.size - @right { @query.column_fits(row, at, at) } by {
      @window_decides_column(row, at - @left)
    }
  }

  if @query.fits(row) {
    prove every at in 0..@trellis.places {
      @trellis.allows(value(row[at..at + @span() + 1], @query.rule.symbols), at)
    } by {
      @window_decides_column(row, at)
    }
  }
}

// Adding a cell to a row is following a link.
proof fn Sweep.link_adds_cell(self, cells: [u8], symbol: u8) {
  require cells.size >= @span(),
    are_digits(cells, @query.rule.symbols),
    symbol < @query.rule.symbols

  spec symbols = @query.rule.symbols
  spec longer = cells + [symbol]
  spec window = @last_node(cells) * symbols + symbol

  claim @last_node(longer) == window % @trellis.nodes
  claim @passes(longer) == (@passes(cells) and @trellis.allows(window, cells.size - @span()))
  claim value(longer, symbols) == value(cells, symbols) * symbols + symbol
  claim longer[..@span()] == cells[..@span()] and are_digits(longer, symbols)

  start = cells.size - @span()
  numbering.remainder_drops_first_digit(longer[start..], symbols)
}

// How many rows fit whose first `size` cells, read as a number, are less than `bound`.
spec fn Query.fits_before(self, bound: Int, size: Int) -> Int {
  decreases max(@size() - size, 0)

  if size >= @size() { @fits_below(bound) } else { @fits_before(bound * @rule.symbols, size + 1) }
}

proof fn Query.fits_before_bounds(self, size: Int) {
  require 0 <= size <= @size()
  decreases @size() - size
  claim @fits_before(0, size) == 0
  claim @fits_before(@rule.symbols.power(size), size) == @fit_count()

  if size < @size() { @fits_before_bounds(size + 1) }
}

// Whether these cells could begin a row, and `ends` are the tails that their head allows.
spec fn Sweep.is_prefix(self, cells: [u8], ends: [Bool]) -> Bool {
  @span() <= cells.size <= @query.size()
    and are_digits(cells, @query.rule.symbols)
    and (not @starts(cells[..@span()]) or @are_tails(ends, cells[..@span()]))
}

spec fn Sweep.begins_crossing(self, cells: [u8]) -> Bool {
  cells.size >= @span() and @starts(cells[..@span()]) and @passes(cells)
}

// The rows that fit and begin with some cells are as many as the crossings that lead on from them.
proof fn Sweep.crossings_are_rows(self, cells: [u8], ends: [Bool]) {
  require @is_prefix(cells, ends)
  decreases (@query.size() - cells.size, @query.rule.symbols + 1)

  spec number = value(cells, @query.rule.symbols)
  spec crossings = @trellis.crossings(@last_node(cells), cells.size - @span(), ends)

  claim @query.fits_before(number + 1, cells.size)
    == @query.fits_before(number, cells.size) + if @begins_crossing(cells) { crossings } else { 0 }

  if cells.size < @query.size() {
    @crossings_below_are_rows(cells, @query.rule.symbols, ends)
  } else {
    @fitting_is_crossing(cells)
    numbering.digits_of_value(cells, @query.rule.symbols)
  }
}

// The same, of those whose next cell is less than `bound`.
proof fn Sweep.crossings_below_are_rows(self, cells: [u8], bound: Int, ends: [Bool]) {
  require @is_prefix(cells, ends), cells.size < @query.size(), 0 <= bound <= @query.rule.symbols
  decreases (@query.size() - cells.size, bound)

  spec number = value(cells, @query.rule.symbols)
  spec crossings = @trellis.crossings_below(@last_node(cells), bound, cells.size - @span(), ends)

  claim @query.fits_before(number * @query.rule.symbols + bound, cells.size + 1)
    == @query.fits_before(number, cells.size) + if @begins_crossing(cells) { crossings } else { 0 }

  if bound > 0 {
    @crossings_below_are_rows(cells, bound - 1, ends)
    @link_adds_cell(cells, u8(bound - 1))
    @crossings_are_rows(cells + [u8(bound - 1)], ends)
  }
}

proof fn Sweep.crossings_from_head(self, node: Int, ends: [Bool]) {
  spec head = digits(node, @query.rule.symbols, @span())

  require 0 <= node < @trellis.nodes, not @starts(head) or @are_tails(ends, head)

  claim @query.fits_before(node + 1, @span())
    == @query.fits_before(node, @span())
      + if @starts(head) { @trellis.crossings(node, 0, ends) } else { 0 }

  numbering.value_of_digits(node, @query.rule.symbols, @span())
  @crossings_are_rows(head, ends)
}
