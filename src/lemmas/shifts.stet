// Shows that a ring shifts exactly when each of its windows copies the right cell.

part of rowrules

// Whether each window gives the cell that's `source` places round the ring from its own start.
spec fn Rule.copies(self, ring: [u8], source: Int) -> Bool {
  @accepts(ring, :ring) and every at in 0..ring.size {
    @table.get(value(@strip(ring, :ring)[at..at + @width], @symbols))
      == ring[(at + source - @left).floor_mod(ring.size)]
  }
}

// Whether these are all the rings of this size that copy their source, or `limit` of them.
spec fn Rule.are_the_copiers(self, rings: [Row], size: Int, source: Int, limit: Int) -> Bool {
  rings.size <= limit
    and rings.all_distinct(ring => ring)
    and (every ring in rings { ring.size == size and @copies(ring, source) })
    and every ring: Row {
      if ring.size == size and @copies(ring, source) and rings.size < limit { rings.has(ring) }
    }
}

proof fn Rule.copying_is_shifting(self, ring: [u8], shift: Int, source: Int) {
  require ring.size > 0, source == (@left - shift.floor_mod(ring.size)).floor_mod(ring.size)
  claim @shifts(ring, shift) == @copies(ring, source)

  size = ring.size
  turns = shift.floor_div(size) - (@left - shift.floor_mod(size)).floor_div(size)
  prove every at in 0..size {
    (at + source - @left).floor_mod(size) == (at - shift).floor_mod(size)
  } by {
    full_turns(at - shift, turns, size)
  }
}

proof fn Rule.unmarked_copies(self, marker: Rule, ring: [u8], blank: [u8], source: Size) {
  require marker.symbols == @symbols, marker.width == @width, marker.left == @left, source < @width
  require every window in 0..@table.size {
    (marker.table[window] == 0) == (@table[window] == digits(window, @symbols, @width)[source])
  }

  require every cell in blank { cell == 0 }
  claim marker.leads_to(ring, blank, :ring) == (ring.size == blank.size and @copies(ring, source))

  if not @accepts(ring, :ring) { return }

  strip = @strip(ring, :ring)
  prove every at in 0..ring.size {
    (marker.table.get(value(strip[at..at + @width], @symbols)) == 0)
      == (@table.get(value(strip[at..at + @width], @symbols)) == strip[at + source])
  } by {
    numbering.digits_of_value(strip[at..at + @width], @symbols)
  }
}
