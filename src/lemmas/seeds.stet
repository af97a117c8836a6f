// Shows that a ring whose source is outside the window follows from its *seed*, which is the run of
// cells that the search guesses. So guessing every seed finds every such ring, once.

part of rowrules

// Whether the seed is at the ring's start, and not at its end.
spec fn Rule.grows_from_start(self, size: Int, source: Int) -> Bool {
  source <= size - source + @width - 1
}

spec fn Rule.seed(self, ring: [u8], source: Int) -> [u8] {
  if not (@width <= source < ring.size) { return [] }
  if @grows_from_start(ring.size, source) { ring[..source] } else { ring[source - @width + 1..] }
}

spec fn Rule.guess_for(self, ring: [u8], source: Int) -> Int {
  value(@seed(ring, source), @symbols)
}

// Whether the cells in `from..to` are those of every ring with the same seed that copies its
// source.
spec fn Rule.is_grown(self, ring: [u8], size: Int, source: Int, from: Int, to: Int) -> Bool {
  ring.size == size
    and 0 <= from <= to <= size
    and are_digits(ring, @symbols)
    and every other: Row {
      if other.size == size
          and @copies(other, source)
          and @guess_for(other, source) == @guess_for(ring, source) {
        other[from..to] == ring[from..to]
      }
    }
}

proof fn Rule.seed_is_grown(self, ring: [u8], source: Size) {
  require @width <= source < ring.size, are_digits(ring, @symbols)
  claim if @grows_from_start(ring.size, source) {
    @is_grown(ring, ring.size, source, 0, source)
  } else {
    @is_grown(ring, ring.size, source, source - @width + 1, ring.size)
  }

  numbering.digits_of_value(@seed(ring, source), @symbols)
}

// What the table gives for the window that starts at `from`, which mustn't go round the ring.
spec fn Rule.given_at(self, ring: [u8], from: Int) -> u8 {
  if not (0 <= from <= ring.size - @width) { return 0 }
  @table.get(value(ring[from..from + @width], @symbols)) else 0
}

proof fn Rule.window_gives_source(self, ring: [u8], source: Size, from: Int) {
  require @copies(ring, source), source < ring.size, 0 <= from <= ring.size - @width
  claim @given_at(ring, from)
    == ring[if from + source < ring.size { from + source } else { from + source - ring.size }]

  at = from + @left
  prove @strip(ring, :ring)[at..at + @width] == ring[from..from + @width]
}

proof fn Rule.grows_forward(self, ring: [u8], source: Size, at: Size) {
  require @width <= source, at + source < ring.size, @grows_from_start(ring.size, source)
  require @is_grown(ring, ring.size, source, 0, at + source)

  spec longer = ring.with_item_at(at + source, @given_at(ring, at))

  claim @seed(longer, source) == @seed(ring, source)
  claim @is_grown(longer, ring.size, source, 0, at + source + 1)

  prove every other: Row {
    if other.size == ring.size
        and @copies(other, source)
        and other[..at + source] == ring[..at + source] {
      other[at + source] == @given_at(ring, at)
    }
  } by {
    @window_gives_source(other, source, at)
  }
}

proof fn Rule.grows_backward(self, ring: [u8], source: Size, at: Size) {
  require @width <= source < ring.size,
    at <= source - @width,
    not @grows_from_start(ring.size, source)
  require @is_grown(ring, ring.size, source, at + 1, ring.size)

  spec from = at + ring.size - source
  spec longer = ring.with_item_at(at, @given_at(ring, from))

  claim @seed(longer, source) == @seed(ring, source)
  claim @is_grown(longer, ring.size, source, at, ring.size)

  prove every other: Row {
    if other.size == ring.size and @copies(other, source) and other[at + 1..] == ring[at + 1..] {
      other[at] == @given_at(ring, from)
    }
  } by {
    @window_gives_source(other, source, from)
  }
}
