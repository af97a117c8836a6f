// A rule's table, and what it does to a row in one step.

part of rowrules

// From 2 to 256, since a cell is one byte.
pub type SymbolCount = numbering.Base

// Gives each cell its next symbol from a window of `width` cells around it.
pub type Rule {
  pub readonly symbols: SymbolCount,
  pub readonly width: Size,
  // How many of the window's cells are to the left of the one that it decides.
  pub readonly left: Size,
  // The next symbol for each window, with the windows in dictionary order: 000, 001, 010 and so on.
  pub readonly table: List<u8>,
  // The overlap graph: each node's links, by the symbol that they add.
  links: List<List<Link>>,
} where left < width
  claim @table.size == @symbols.power(@width) and are_digits(@table, @symbols)
  claim @links.size == @symbols.power(@width - 1) and is_overlap_graph(@links, @symbols, @table)

pub Rule is Equal

// Why a rule was refused.
pub type BadRule =
  | symbol_count(Int)
  | width(Int)
  | cell_outside_window
  | table_size(Int)
  | table_entry(Size)

BadRule is Shown {
  fn text(self) -> Text {
    match self {
      :symbol_count(count) => "a rule has 2 to 256 symbols, not {count}"
      :width(width) => "a window has at least one cell, not {width}"
      :cell_outside_window => "a window has to include the cell that it decides"
      :table_size(size) => "the table has {size} entries, which isn't one for each window"
      :table_entry(at) => "entry {at} of the table isn't one of the rule's symbols"
    }
  }
}

// Why a row was refused.
pub type BadRow = too_short | unknown_symbol_at(Size) | unknown_border | joins_previous_at(Size)

BadRow is Shown {
  fn text(self) -> Text {
    match self {
      :too_short => "the row has too few cells"
      :unknown_symbol_at(at) => "cell {at} has an unknown symbol"
      :unknown_border => "the border isn't one of the rule's symbols"
      :joins_previous_at(at) => "cell {at} has a character that would join the one before it"
    }
  }
}

// Makes a rule from its table, which has an entry for each window in dictionary order. Unless
// `left` is given, the window is centered, and an even one has its extra cell on the right.
pub fn Rule.new(symbols: Int, width: Int, table: [u8], left: Int? = none) -> Rule fails BadRule {
  claim never panics
  claim if succeeds {
    result.symbols == symbols and result.width == width and result.table == table
  }

  claim if succeeds { result.left == (left else ((width - 1) / 2)) }
  claim succeeds
    == (2 <= symbols <= 256
      and width >= 1
      and table.size == symbols.power(width)
      and are_digits(table, symbols)
      and not (left is some(cells) and (cells < 0 or cells >= width)))

  base = SymbolCount.of(symbols) else fail :symbol_count(symbols)
  if width < 1 { fail :width(width) }
  if symbols.checked_pow(width) != table.size { fail :table_size(table.size) }
  if table.find_where(entry => entry >= symbols) is some(at) { fail :table_entry(at) }

  cells_on_left = left else ((width - 1) / 2)
  if not (0 <= cells_on_left < width) { fail :cell_outside_window }

  proof numbering.power_exceeds_exponent(base, width)
  Rule { symbols: base, width, left: cells_on_left, table, links: link_windows(base, table) }
}

// Makes a rule by asking `next` for each window's symbol. The budget stops a wide window from
// making a table that fills memory.
pub fn Rule.from_function(
  symbols: Int,
  width: Int,
  next: fn([u8]) -> u8,
  left: Int? = none,
  budget: Size = default_budget,
) -> Rule fails BadRule | OutOfBudget {
  claim if succeeds {
    result.symbols == symbols
      and result.width == width
      and result.left == (left else ((width - 1) / 2))
  }

  claim (fails OutOfBudget)
    == (2 <= symbols <= 256 and width >= 1 and symbols.power(width) * width > budget)

  base = SymbolCount.of(symbols) else fail BadRule.symbol_count(symbols)
  if width < 1 { fail BadRule.width(width) }

  windows = symbols.checked_pow(width) else fail OutOfBudget { budget }
  if windows > budget / width { fail OutOfBudget { budget } }

  table = List.filled_by(windows, window => next(digits_of(window, base, width)))
  Rule.new(symbols, width, table, left)
}

// Returns the rule of two symbols and three cells that has this Wolfram number, such as 30 or 110.
pub fn Rule.elementary(number: u8) -> Rule {
  claim never panics
  claim result.symbols == 2 and result.width == 3 and result.left == 1
  claim range_list(0, 8).sum(window => Int(result.table[window]) << window) == number

  table = List.filled_by(8, window => (number >> window) & 1)
  Rule.new(2, 3, table) catch _ { panic("any eight bits are a table") }
}

// Returns the next row. It's as long as this one, except that with open edges it only has the cells
// whose whole window is known, which is `width - 1` fewer.
pub fn Rule.step(self, row: [u8], edges: Edges) -> Row fails BadRow {
  claim never panics
  claim succeeds == (@accepts(row, edges) and (edges is not :open or row.size >= @width))
  claim if succeeds {
    @leads_to(row, result, edges) and result == @after(row, edges, 1)
  }

  @check_row(row, edges)
  next = @next_row(row, edges)
  if next.is_empty() { fail :too_short }
  next
}

// The same, except that a row that's too short gives an empty one.
fn Rule.next_row(self, row: [u8], edges: Edges) -> Row {
  proved require are_digits(row, @symbols), not (edges is :border(cell) and cell >= @symbols)
  claim result == @next(row, edges)

  if row.is_empty() { return [] }

  strip = @pad(row, edges)
  if strip.size < @width { return [] }

  List.filled_by(strip.size - @width + 1, at => @next_symbol(strip, at))
}

// Looks up the window that starts at `at`.
fn Rule.next_symbol(self, strip: [u8], at: Size) -> u8 {
  proved require at + @width <= strip.size, are_digits(strip, @symbols)

  @table[number_of(strip[at..at + @width], @symbols)]
}

// Whether `row` steps to `target`. This is what the claims mean by a predecessor.
pub spec fn Rule.leads_to(self, row: [u8], target: [u8], edges: Edges) -> Bool {
  @accepts(row, edges) and target.size > 0 and @yields(@strip(row, edges), target)
}

// The row that this many steps lead to.
pub spec fn Rule.after(self, row: [u8], edges: Edges, steps: Int) -> [u8] {
  claim if are_digits(row, @symbols) { are_digits(result, @symbols) }

  if steps <= 0 { row } else { @next(@after(row, edges, steps - 1), edges) }
}

spec fn Rule.next(self, row: [u8], edges: Edges) -> [u8] {
  claim are_digits(result, @symbols)
  claim result.size == if edges is :open { max(row.size - (@width - 1), 0) } else { row.size }

  strip = @strip(row, edges)
  places = range_list(0, max(strip.size - (@width - 1), 0))
  places.map(at => @table.get(value(strip[at..at + @width], @symbols)) else 0)
}

pub spec fn Rule.has_no_predecessor(self, target: [u8], edges: Edges) -> Bool {
  every row: Row { not @leads_to(row, target, edges) }
}

// Whether the table turns each of a strip's windows into the target's cell at that position.
spec fn Rule.yields(self, strip: [u8], target: [u8]) -> Bool {
  strip.size == target.size + @width - 1 and every at in 0..target.size {
    @table.get(value(strip[at..at + @width], @symbols)) == target[at]
  }
}

// Whether a row has cells, and it and its border use only the rule's symbols.
pub spec fn Rule.accepts(self, row: [u8], edges: Edges) -> Bool {
  row.size > 0 and are_digits(row, @symbols) and not (edges is :border(cell) and cell >= @symbols)
}

fn Rule.check_row(self, row: [u8], edges: Edges) fails BadRow {
  claim succeeds == @accepts(row, edges)

  if row.is_empty() { fail :too_short }
  if row.find_where(cell => cell >= @symbols) is some(at) { fail :unknown_symbol_at(at) }
  if edges is :border(cell) and cell >= @symbols { fail :unknown_border }
}
