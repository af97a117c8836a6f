// A chart gives some cells of a starting row and of the rows that follow from it.

part of rowrules

// One or more rows, from the top down. Each cell is a symbol, or none if it's free.
pub type Chart = List<ChartRow>
pub type ChartRow = List<u8?>

// Why a chart was refused. Rows and cells are counted from 0.
pub type BadChart =
  | no_rows
  | empty_row(Size)
  | wrong_length(Size)
  | unknown_symbol_at(row: Size, cell: Size)
  | unknown_border
  | repeats_with_open_edges
  | unusable_free_mark
  | free_mark_in_alphabet
  | designs_without_ring
  | joins_previous_at(row: Size, cell: Size)

BadChart is Shown {
  fn text(self) -> Text {
    match self {
      :no_rows => "the chart has no rows"
      :empty_row(row) => "row {row} has no cells"
      :wrong_length(row) => "row {row} isn't as long as a step makes the row above it"
      :unknown_symbol_at(row, cell) => "cell {cell} of row {row} has an unknown symbol"
      :unknown_border => "the border isn't one of the rule's symbols"
      :repeats_with_open_edges => "a chart with open edges can't repeat"
      :unusable_free_mark => "the free mark isn't one character that can stand in a row"
      :free_mark_in_alphabet => "the free mark is also in the alphabet"
      :designs_without_ring => "only a ring can be listed with distinct designs"
      :joins_previous_at(row, cell) =>
        "cell {cell} of row {row} has a character that would join the one before it"
    }
  }
}

// Whether a starting row fits a chart. This is what the claims mean by that.
pub spec fn Rule.fits(self, row: [u8], chart: [ChartRow], edges: Edges, repeats: Bool) -> Bool {
  @accepts(row, edges)
    and (not repeats or @after(row, edges, chart.size) == row)
    and every down in 0..chart.size { agrees(@after(row, edges, down), chart[down]) }
}

pub spec fn agrees(row: [u8], given: [u8?]) -> Bool {
  row.size == given.size and every at in 0..given.size {
    if given[at] is some(symbol) { row[at] == symbol }
  }
}

// Whether a chart makes sense for this rule and these edges.
pub spec fn Rule.accepts_chart(self, chart: [ChartRow], edges: Edges, repeats: Bool) -> Bool {
  chart.size > 0
    and not (edges is :border(cell) and cell >= @symbols)
    and not (repeats and edges is :open)
    and every down in 0..chart.size { @accepts_chart_row(chart, down, edges) }
}

spec fn Rule.accepts_chart_row(self, chart: [ChartRow], down: Int, edges: Edges) -> Bool {
  row = chart.get(down) else return false
  lost = if edges is :open { @width - 1 } else { 0 }
  row.size > 0
    and (down == 0 or row.size == chart[down - 1].size - lost)
    and every cell in row { not (cell is some(symbol) and symbol >= @symbols) }
}

// What a chart search was asked, once that's known to make sense.
type Query { rule: read Rule, chart: [ChartRow], edges: Edges, repeats: Bool }
  claim @rule.accepts_chart(@chart, @edges, @repeats)

fn Query.new(rule: Rule, chart: [ChartRow], edges: Edges, repeats: Bool) -> Query fails BadChart {
  claim succeeds == rule.accepts_chart(chart, edges, repeats)
  claim if succeeds {
    identical(result.rule, rule)
      and result.chart == chart
      and result.edges == edges
      and result.repeats == repeats
  }

  if chart.is_empty() { fail :no_rows }
  for down, row in chart {
    if row.is_empty() { fail :empty_row(down) }
    if down > 0 and row.size != chart[down - 1].size - rule.cells_lost(edges) {
      fail :wrong_length(down)
    }

    if row.find_where(cell => cell is some(symbol) and symbol >= rule.symbols) is some(at) {
      fail :unknown_symbol_at(down, at)
    }
  }

  if edges is :border(cell) and cell >= rule.symbols { fail :unknown_border }
  if repeats and edges is :open { fail :repeats_with_open_edges }

  Query { rule, chart, edges, repeats }
}

// How much shorter a step makes a row.
fn Rule.cells_lost(self, edges: Edges) -> Size {
  if edges is :open { @width - 1 } else { 0 }
}

// How many cells a starting row has.
fn Query.size(self) -> Size { @chart[0].size }

// How many times a starting row has to be stepped to find out whether it fits.
fn Query.steps(self) -> Size {
  if @repeats { @chart.size } else { @chart.size - 1 }
}

// Steps some cells as if they were the starting row, and compares their `first` and `last` few
// columns with the chart's.
fn Query.do_ends_fit(self, cells: [u8], first: Size, last: Size, edit meter: Meter) -> Bool
    fails OutOfBudget {
  proved require are_digits(cells, @rule.symbols), first + last <= cells.size <= @size()
  claim if succeeds { result == @ends_fit(cells, first, last) }
  claim meter.paid_since(old meter) >= Query.does_column_fit.calls.size * (@steps() + 1)
  claim fails == (Meter.spend failed _)

  meter.spend(cells.size)
  history = @history(cells, edit meter)
  meter.spend(history.size, times: first + last)
  for at in 0..first {
    invariant Query.does_column_fit.calls.size == at

    if not @does_column_fit(history, at, at) { return false }
  }

  for at in cells.size - last..cells.size {
    invariant Query.does_column_fit.calls.size == first + at - (cells.size - last)

    if not @does_column_fit(history, at, at + @size() - cells.size) { return false }
  }

  true
}

// Returns a row, and then each row that the chart's steps make from it.
fn Query.history(self, take row: Row, edit meter: Meter) -> List<Row> fails OutOfBudget {
  proved require are_digits(row, @rule.symbols)
  claim if succeeds { @is_history(result, old row) }
  claim meter.paid_since(old meter) >= Rule.next_row.calls.size * @rule.width * ((old row).size + 1)
  claim fails == (Meter.spend failed _)

  size = row.size
  var rows: List<Row> = [row]
  for down in 0..@steps() {
    invariant meter.paid_since(old meter) >= Rule.next_row.calls.size * @rule.width * (size + 1)
    invariant rows.size == down + 1
    invariant every done in 0..rows.size { rows[done] == @rule.after(old row, @edges, done) }

    meter.spend(@rule.width, times: size + 1)
    rows.push(@rule.next_row(rows[down], @edges))
  }

  rows
}

// Whether the cells at `at` in a history agree with one of the chart's columns.
fn Query.does_column_fit(self, history: [Row], at: Size, column: Size) -> Bool {
  proved require history.size > 0, @is_history(history, history[0])
  claim result == @column_fits(history[0], at, column)

  for down, row in @chart {
    if row.get(column) is some(some(symbol)) and history[down].get(at) != symbol { return false }
  }

  not @repeats or history[@chart.size].get(at) == history[0].get(at)
}

spec fn Query.fits(self, row: [u8]) -> Bool { @rule.fits(row, @chart, @edges, @repeats) }

spec fn Query.is_history(self, rows: [Row], start: [u8]) -> Bool {
  rows.size == @steps() + 1
    and every down in 0..rows.size { rows[down] == @rule.after(start, @edges, down) }
}

spec fn Query.column_fits(self, cells: [u8], at: Int, column: Int) -> Bool {
  (not @repeats or @rule.after(cells, @edges, @chart.size).get(at) == cells.get(at))
    and every down in 0..@chart.size {
      if @chart[down].get(column) is some(some(symbol)) {
        @rule.after(cells, @edges, down).get(at) == symbol
      }
    }
}

spec fn Query.ends_fit(self, cells: [u8], first: Int, last: Int) -> Bool {
  (every at in 0..first { @column_fits(cells, at, at) })
    and every at in cells.size - last..cells.size {
      @column_fits(cells, at, at + @size() - cells.size)
    }
}
