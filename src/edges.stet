// What happens at a row's ends. A row's *strip* is the row with the cells that its windows see
// beyond them, so that each cell of the next row comes from a plain slice of the strip.

part of rowrules

// What lies beyond a row's ends.
pub type Edges =
  // Unknown cells, since the row is a piece of a longer one.
  | open
  // The row's other end, as in a tube that's knitted in the round.
  | ring
  // This symbol, on both sides, as in a plain selvedge.
  | border(u8)

spec fn Rule.strip(self, row: [u8], edges: Edges) -> [u8] {
  if row.size == 0 { return [] }

  places = range_list(0, row.size + @width - 1)
  match edges {
    :open => row
    :ring => places.map(at => row[(at - @left).floor_mod(row.size)])
    :border(cell) => places.map(at => row.get(at - @left) else cell)
  }
}

// Returns a row's strip.
fn Rule.pad(self, row: [u8], edges: Edges) -> List<u8> {
  require row.size > 0
  claim result == @strip(row, edges)

  size = row.size + @width - 1
  match edges {
    :open => row
    :ring => List.filled_by(size, at => row[(at - @left).floor_mod(row.size)])
    :border(cell) => List.filled_by(size, at => row.get(at - @left) else cell)
  }
}

// Returns the row whose strip this is.
fn Rule.trim(self, strip: [u8], edges: Edges) -> Row {
  require strip.size >= @width
  claim result == @inside(strip, edges)

  if edges is :open { strip } else { strip[@left..@left + strip.size - (@width - 1)] }
}

spec fn Rule.inside(self, strip: [u8], edges: Edges) -> [u8] {
  if edges is :open or strip.size < @width { return strip }
  strip[@left..@left + strip.size - (@width - 1)]
}
