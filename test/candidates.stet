// Checks that the default budget covers a chart's first 1,024 candidates, under any rule of width 3
// and for any chart of up to 96 cells by 40 rows. It also checks that trying those leaves enough of
// the budget for a sweep.
import random
import rowrules { Chart, ChartRow, Edges, OutOfBudget, Row, Rule, parse_row }
import /tests/samples { free_chart, late_clue, unchanging }

const few = 1024

data Shape { size: Size, height: Size, edges: Edges, repeats: Bool }

fn main() -> u8 {
  var is_right = check_sample()
  for height in 1..=40 {
    is_right = check_first_rows(height, :ring) and check_first_rows(height, :border(0)) and is_right
  }

  // Sweeping these takes much of the budget, so there's little to spare for trying rows first.
  is_right = check_late_row(19_000, 2, :ring) and check_late_row(20, 9, :border(0)) and is_right

  if is_right { 0 } else { 1 }
}

// The rule leaves each cell as it is, so every candidate fits unless a later row rules it out. The
// given cells have the last symbol, which puts the candidates as late as they can be.
fn check_sample() -> Bool {
  var rng = random.new(1), is_right = true

  // The heights are those at which a sweep goes from cheap to out of reach, and the greatest.
  for (symbols, low, high) in [
    (2, 5, 10),
    (3, 4, 7),
    (4, 3, 5),
    (6, 3, 4),
    (12, 2, 3),
    (32, 1, 2),
    (69, 1, 2),
    (256, 1, 2),
  ] {
    rule = unchanging(symbols)
    for height in List.filled_by(high - low + 1, n => low + n) + [11 + rng.below(29), 40] {
      for edges in [Edges.ring, :border(1), :open] {
        for size in [96, 1 + rng.below(96)] {
          // With open edges, it's the bottom row that has that many cells.
          top_size = if edges is :open { size + 2 * (height - 1) } else { size }
          repeats = edges is not :open and rng.below(2) == 0
          shape = Shape { size: top_size, height, edges, repeats }
          is_right = check(rule, shape, edit rng) and is_right
        }
      }
    }
  }

  is_right
}

fn check(rule: Rule, shape: Shape, edit rng: random.Rng) -> Bool {
  var free_cells = 0
  while rule.symbols.pow(free_cells + 1) <= few { free_cells += 1 }

  top = top_row(rule, shape.size, free_cells, edit rng)
  more = if rng.below(2) == 0 { 1 + rng.below(4) } else { shape.size }
  freer_top = top_row(rule, shape.size, free_cells + more, edit rng)
  is_right = (answers_all(rule, shape, top)
      and finds_first(rule, shape, freer_top)) catch OutOfBudget(_) {
    false
  }

  if not is_right {
    Log.line("wrong or out of budget for {rule.symbols} symbols and {shape}")
  }

  is_right
}

// Asks every question of a chart that has few candidates.
fn answers_all(rule: Rule, shape: Shape, top: ChartRow) -> Bool {
  (edges, repeats) = (shape.edges, shape.repeats)
  rows = first_candidates(rule, top)
  chart = shape.chart(top)

  rule.count_starting_rows(chart, edges, repeats).to_u64() == u64(rows.size)
    and rule.starting_rows(chart, edges, repeats) == rows
    and rule.can_fit(shape.chart(top, bottom: rows[rows.size - 1]), edges, repeats)
    and (edges is not :ring
      or rule.starting_rows(chart, edges, repeats, distinct_designs: true)
        == rule.starting_rows([top], edges, distinct_designs: true))
}

// Asks for all that the first few candidates can give, of a chart that has more.
fn finds_first(rule: Rule, shape: Shape, top: ChartRow) -> Bool {
  (edges, repeats) = (shape.edges, shape.repeats)
  rows = first_candidates(rule, top)
  last = rows[rows.size - 1]
  chart = shape.chart(top)
  if rule.starting_rows(chart, edges, repeats, limit: rows.size) != rows { return false }
  if not rule.can_fit(shape.chart(top, bottom: last), edges, repeats) { return false }
  if edges is not :ring { return true }

  designs = rule.starting_rows([top], edges, limit: few, distinct_designs: true)
    .filter(design => design <= last)
  rule.starting_rows(chart, edges, repeats, limit: designs.size, distinct_designs: true) == designs
}

// The free cells are at the start, at the end or anywhere.
fn top_row(rule: Rule, size: Size, free_cells: Size, edit rng: random.Rng) -> ChartRow {
  var row: ChartRow =
    List.filled_by(size, at => if at < free_cells { none } else { u8(rule.symbols - 1) })
  match rng.below(3) {
    0 => {}
    1 => row.reverse()
    else => rng.shuffle(edit row)
  }

  row
}

fn first_candidates(rule: Rule, top: [u8?]) -> List<Row> {
  var rows: List<Row> = [[]]
  for cell in top {
    symbols: Row = if cell is some(given) {
      [given]
    } else {
      List.filled_by(rule.symbols, n => u8(n))
    }

    rows = rows.first_items(few.ceil_div(symbols.size))
      .flat_map(row => symbols.map(symbol => row + [symbol]))
  }

  rows.truncate(few)
  rows
}

// Returns a chart that's free below its top row, unless it's to end as the row `bottom` would.
fn Shape.chart(self, top: ChartRow, bottom: Row? = none) -> Chart {
  lost = if @edges is :open { 1 } else { 0 }
  List.filled_by(@height, down => {
    if down == 0 { return top }

    List.filled_by(@size - 2 * lost * down, at => {
      if bottom is some(row) and down == @height - 1 { row[at + lost * down] } else { none }
    })
  })
}

// Every row fits a free chart, so its first ten are the numbers 0 to 9.
fn check_first_rows(height: Size, edges: Edges) -> Bool {
  rule = Rule.elementary(110)
  free = free_chart(96, height)
  is_right = rule.can_fit(free, edges)
    and rule.starting_rows(free, edges, limit: 10)
      == List.filled_by(10, number => parse_row(number.to_radix(2, 96)))
  if not is_right {
    Log.line("wrong first rows at a height of {height}, with {edges}")
  }

  is_right
}

fn check_late_row(size: Size, height: Size, edges: Edges) -> Bool {
  chart = late_clue(size, height)
  is_right =
    unchanging(2).starting_rows(chart, edges, limit: 1) == [parse_row(2048.to_radix(2, size))]
  if not is_right {
    Log.line("wrong first row for {size} by {height}, with {edges}")
  }

  is_right
}
