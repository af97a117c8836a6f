// Shows that the walks that suit some edges are just the strips of the rows that have those edges.

part of rowrules

spec fn Rule.suits(self, strip: [u8], edges: Edges) -> Bool {
  start = @first_node(strip)
  start < @links.size and @goal(start, edges) is some(goal) and @meets(@last_node(strip), goal)
}

// The same, in terms of the strip's cells.
spec fn Rule.has_edges(self, strip: [u8], edges: Edges) -> Bool {
  size = strip.size - (@width - 1)
  size > 0 and match edges {
    :open => true
    :ring => strip[..@width - 1] == strip[size..]
    :border(border) => every at in 0..strip.size {
      @left <= at < @left + size or strip[at] == border
    }
  }
}

proof fn Rule.goals_describe_edges(self, strip: [u8], edges: Edges) {
  require strip.size >= @width, are_digits(strip, @symbols)
  claim @suits(strip, edges) == @has_edges(strip, edges)

  // The first and last nodes' numbers give back the cells at the strip's two ends.
  numbering.digits_of_value(strip[..@width - 1], @symbols)
  numbering.digits_of_value(strip[strip.size - (@width - 1)..], @symbols)
}

proof fn Rule.walk_is_predecessor(self, strip: [u8], target: [u8], edges: Edges) {
  require @accepts(target, edges), @yields(strip, target)
  require are_digits(strip, @symbols), @suits(strip, edges)

  spec row = @inside(strip, edges)

  claim @strip(row, edges) == strip and @leads_to(row, target, edges)

  @goals_describe_edges(strip, edges)
  if edges is :ring {
    prove every at in 0..strip.size { strip[at] == row[(at - @left).floor_mod(row.size)] } by {
      repeats_from(strip, row.size, @left, at)
    }
  }
}

proof fn Rule.predecessor_is_walk(self, row: [u8], target: [u8], edges: Edges) {
  require @leads_to(row, target, edges)

  spec strip = @strip(row, edges)

  claim are_digits(strip, @symbols) and @suits(strip, edges) and @inside(strip, edges) == row

  if edges is :ring {
    prove every at in 0..@width - 1 { strip[at] == strip[at + row.size] } by {
      full_turns(at - @left, 1, row.size)
    }
  }

  @goals_describe_edges(strip, edges)
}

// A strip that ends as it begins repeats any `period` of its cells, in both directions.
proof fn repeats_from(strip: [u8], period: Int, from: Int, at: Int) {
  require period > 0, 0 <= from <= strip.size - period, 0 <= at < strip.size
  require strip[..strip.size - period] == strip[period..]
  decreases if at < from { from - at } else { max(at - from - period + 1, 0) }
  claim strip[at] == strip[from + (at - from).floor_mod(period)]

  if at < from {
    repeats_from(strip, period, from, at + period)
  } else if at >= from + period {
    repeats_from(strip, period, from, at - period)
  }
}
