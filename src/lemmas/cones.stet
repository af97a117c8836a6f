// Shows that a cell only depends on the cells of the starting row that are within its steps' reach.
// So a short piece of a row can stand in for the whole, in the columns that see no difference.

part of rowrules

// A ring's cells go on forever, and other rows have none beyond their ends.
spec fn cell_at(row: [u8], at: Int, edges: Edges) -> u8? {
  if edges is :ring and row.size > 0 { row[at.floor_mod(row.size)] } else { row.get(at) }
}

// Whether `a` has the same cells from `low` to `high` as `b` has `offset` places further on.
spec fn are_alike(a: [u8], b: [u8], edges: Edges, low: Int, high: Int, offset: Int) -> Bool {
  every at in low..=high { cell_at(a, at, edges) == cell_at(b, at + offset, edges) }
}

// How far a cell's window reaches to the left and to the right of that cell's place in its row.
spec fn Rule.left_reach(self, edges: Edges) -> Int {
  if edges is :open { 0 } else { @left }
}

spec fn Rule.right_reach(self, edges: Edges) -> Int { @width - 1 - @left_reach(edges) }

spec fn Rule.window_at(self, row: [u8], at: Int, edges: Edges) -> [u8] {
  outside = if edges is :border(cell) { cell } else { 0 }
  range_list(0, @width)
    .map(place => cell_at(row, at - @left_reach(edges) + place, edges) else outside)
}

proof fn Rule.next_cell(self, row: [u8], at: Int, edges: Edges) {
  spec is_in_row = cell_at(row, at, edges) is not none
    and (edges is not :open or cell_at(row, at + @width - 1, edges) is not none)
  spec symbol = @table.get(value(@window_at(row, at, edges), @symbols)) else 0

  claim if is_in_row {
    cell_at(@next(row, edges), at, edges) == symbol
  } else {
    cell_at(@next(row, edges), at, edges) is none
  }

  if not is_in_row { return }

  strip = @strip(row, edges)
  start = if edges is :ring { at.floor_mod(row.size) } else { at }
  prove every place in 0..@width { strip[start + place] == @window_at(row, at, edges)[place] }
}

proof fn Rule.step_is_local(self, a: [u8], b: [u8], edges: Edges, at: Int, offset: Int) {
  require are_alike(a, b, edges, at - @left_reach(edges), at + @right_reach(edges), offset)
  claim cell_at(@next(a, edges), at, edges) == cell_at(@next(b, edges), at + offset, edges)

  @next_cell(a, at, edges)
  @next_cell(b, at + offset, edges)
  prove @window_at(a, at, edges) == @window_at(b, at + offset, edges)
}

proof fn Rule.steps_are_local(
  self,
  a: [u8],
  b: [u8],
  edges: Edges,
  low: Int,
  high: Int,
  offset: Int,
  steps: Int,
) {
  require steps >= 0, are_alike(a, b, edges, low, high, offset)
  decreases steps

  spec from = low + steps * @left_reach(edges)
  spec to = high - steps * @right_reach(edges)

  claim are_alike(@after(a, edges, steps), @after(b, edges, steps), edges, from, to, offset)

  if steps == 0 { return }

  (last_a, last_b) = (@after(a, edges, steps - 1), @after(b, edges, steps - 1))
  @steps_are_local(a, b, edges, low, high, offset, steps - 1)
  prove every at in from..=to {
    cell_at(@next(last_a, edges), at, edges) == cell_at(@next(last_b, edges), at + offset, edges)
  } by {
    @step_is_local(last_a, last_b, edges, at, offset)
  }
}

proof fn Query.column_is_local(self, piece: [u8], row: [u8], at: Int, column: Int) {
  spec left = @steps() * @rule.left_reach(@edges)
  spec right = @steps() * @rule.right_reach(@edges)

  require 0 <= at < piece.size, 0 <= column < row.size
  require are_alike(piece, row, @edges, at - left, at + right, column - at)

  claim @column_fits(piece, at, column) == @column_fits(row, column, column)

  prove every down in 0..=@steps() {
    @rule.after(piece, @edges, down).get(at) == @rule.after(row, @edges, down).get(column)
  } by {
    @rule.steps_are_local(piece, row, @edges, at - left, at + right, column - at, down)
    prove cell_at(@rule.after(piece, @edges, down), at, @edges)
      == cell_at(@rule.after(row, @edges, down), column, @edges)
  }
}
