// Finds the rings that a step leaves as they were, or merely turns.

part of rowrules

// Returns the rings of `size` cells that a step leaves unchanged, as `shifting_rings` does.
pub fn Rule.still_rings(
  self,
  size: Size,
  limit: Limit = no_limit,
  budget: Size = default_budget,
) -> List<Row> fails BadRow | OutOfBudget {
  claim never panics
  claim terminates
  claim (fails BadRow) == (size == 0)
  claim if succeeds {
    every ring in result { ring.size == size and @leads_to(ring, ring, :ring) }
  }

  claim if succeeds { is_listing(result, limit) }
  claim if succeeds and result.size < limit {
    every ring: Row {
      if ring.size == size and @leads_to(ring, ring, :ring) { result.has(ring) }
    }
  }

  claim before Meter.new(given) { given == budget and Meter.new never called }
  claim (fails OutOfBudget) == (Meter.spend failed _)
  claim if succeeds { result.size * size <= budget }

  @shifting_rings(size, 0, limit, budget)
}

// Returns the rings of `size` cells that a step moves `shift` cells to the right, or to the left if
// that's negative. They're in dictionary order, and each rotation of a ring counts as another.
pub fn Rule.shifting_rings(
  self,
  size: Size,
  shift: Int,
  limit: Limit = no_limit,
  budget: Size = default_budget,
) -> List<Row> fails BadRow | OutOfBudget {
  claim never panics
  claim terminates
  claim (fails BadRow) == (size == 0)
  claim if succeeds {
    every ring in result { ring.size == size and @shifts(ring, shift) }
  }

  claim if succeeds { is_listing(result, limit) }
  claim if succeeds and result.size < limit {
    every ring: Row {
      if ring.size == size and @shifts(ring, shift) { result.has(ring) }
    }
  }

  claim before Meter.new(given) { given == budget and Meter.new never called }
  claim (fails OutOfBudget) == (Meter.spend failed _)
  claim if succeeds { result.size * size <= budget }

  if size == 0 { fail BadRow.too_short }

  var meter = Meter.new(budget)
  @list_rings(size, shift, limit, edit meter)
}

// Whether a step moves each of a ring's cells `shift` places to the right.
pub spec fn Rule.shifts(self, ring: [u8], shift: Int) -> Bool {
  @leads_to(ring, turned(ring, shift), :ring)
}

fn Rule.list_rings(self, size: Size, shift: Int, limit: Limit, edit meter: Meter) -> List<Row>
    fails OutOfBudget {
  require size > 0
  claim if succeeds {
    every ring in result { ring.size == size and @shifts(ring, shift) }
  }

  claim if succeeds { is_listing(result, limit) }
  claim if succeeds and result.size < limit {
    every ring: Row {
      if ring.size == size and @shifts(ring, shift) { result.has(ring) }
    }
  }

  claim if succeeds { meter.paid_since(old meter) >= max(result.size, 1) * size }
  claim fails == (Meter.spend failed _)

  // Each window has to give a copy of the cell that's this far round the ring from its own start.
  source = (@left - shift.floor_mod(size)).floor_mod(size)
  var rings = if source >= @width {
    @rings_copying_outside(size, source, limit, edit meter)
  } else if @is_short_ring(size) {
    @enumerate_rings(size, :copies(source), limit, edit meter)
  } else {
    @rings_copying_inside(size, source, limit, edit meter)
  }

  prove every ring: Row {
    if ring.size == size { @shifts(ring, shift) == @copies(ring, source) }
  } by {
    @copying_is_shifting(ring, shift, source)
  }

  rings.sort()
  rings
}

// If the source is in the window, each window either copies it or doesn't. So the rings are the
// predecessors of a blank ring, under a rule that marks the windows that don't.
fn Rule.rings_copying_inside(
  self,
  size: Size,
  source: Size,
  limit: Limit,
  edit meter: Meter,
) -> List<Row> fails OutOfBudget {
  require size > 0, source < @width
  claim if succeeds { @are_the_copiers(result, size, source, limit) }
  claim if succeeds {
    meter.paid_since(old meter) >= @width * @table.size + (result.size + 1) * size
  }

  meter.spend(@width, times: @table.size)
  marks = List.filled_by(@table.size, window => {
    u8(if @table[window] == digits_of(window, @symbols, @width)[source] { 0 } else { 1 })
  })

  marker = Rule {
    symbols: @symbols,
    width: @width,
    left: @left,
    links: link_windows(@symbols, marks),
    table: marks,
  }

  meter.spend(size)
  blank = List.filled(size, u8(0))
  rings = marker.predecessors_by_graph(blank, :ring, limit, edit meter)
  prove every ring: Row {
    marker.leads_to(ring, blank, :ring) == (ring.size == size and @copies(ring, source))
  } by {
    @unmarked_copies(marker, ring, blank, source)
  }

  prove every ring: Row {
    if marker.leads_to(ring, blank, :ring) and rings.size < limit { rings.has(ring) }
  } by {
    marker.none_is_missing(rings, ring, blank, :ring)
  }

  rings
}

// If the source is outside the window, each window decides a cell further round. So the cells
// between the two, going the shorter way, decide the whole ring, and only those have to be guessed.
fn Rule.rings_copying_outside(
  self,
  size: Size,
  source: Size,
  limit: Limit,
  edit meter: Meter,
) -> List<Row> fails OutOfBudget {
  require @width <= source < size
  claim if succeeds { @are_the_copiers(result, size, source, limit) }
  claim meter.paid_since(old meter) == Rule.grow_ring.calls.size * @width * size
  claim if succeeds { meter.paid_since(old meter) >= max(result.size, 1) * size }

  var rings = List<Row>(), guess: Size = 0
  while rings.size < limit {
    // The rings so far are just those whose seeds have been guessed.
    invariant rings.size <= limit and rings.all_distinct(ring => ring)
    invariant every ring in rings {
      ring.size == size and @copies(ring, source) and @guess_for(ring, source) < guess
    }

    invariant every ring: Row {
      if ring.size == size and @copies(ring, source) and @guess_for(ring, source) < guess {
        rings.has(ring)
      }
    }

    invariant rings.size <= guess and meter.paid_since(old meter) == guess * @width * size
    invariant Rule.grow_ring.calls.size == guess
    decreases meter.steps_left

    meter.spend(@width, times: size)
    ring = @grow_ring(guess, size, source) else break
    if @does_copy(ring, source) { rings.push(ring) }
    guess += 1
  }

  rings
}

// Returns the only ring that could follow from a guess, or none if there aren't that many guesses.
fn Rule.grow_ring(self, guess: Size, size: Size, source: Size) -> Row? {
  proved require @width <= source < size
  claim if result is some(grown) {
    @is_grown(grown, size, source, 0, size) and @guess_for(grown, source) == guess
  } else {
    every ring: Row {
      if ring.size == size and @copies(ring, source) { @guess_for(ring, source) < guess }
    }
  }

  behind = size - source
  guessed = min(source, behind + @width - 1)
  if @symbols.checked_pow(guessed) is some(guesses) and guess >= guesses { return none }

  seed = digits_of(guess, @symbols, guessed)
  proof numbering.value_of_digits(guess, @symbols, guessed)
  unknown = List.filled(size - guessed, u8(0))
  if guessed == source {
    var ring = seed + unknown
    proof @seed_is_grown(ring, source)
    for at in 0..size - guessed {
      invariant @is_grown(ring, size, source, 0, at + source) and @guess_for(ring, source) == guess

      proof @grows_forward(ring, source, at)
      ring[at + source] = @next_symbol(ring, at)
    }

    ring
  } else {
    var ring = unknown + seed
    proof @seed_is_grown(ring, source)
    for at in reverse 0..size - guessed {
      invariant @is_grown(ring, size, source, at, size) and @guess_for(ring, source) == guess

      proof @grows_backward(ring, source, at)
      ring[at] = @next_symbol(ring, at + behind)
    }

    ring
  }
}

fn Rule.does_copy(self, ring: [u8], source: Size) -> Bool {
  proved require ring.size > 0, are_digits(ring, @symbols)
  claim result == @copies(ring, source)

  strip = @pad(ring, :ring)
  for at in 0..ring.size {
    if @next_symbol(strip, at) != ring[(at + source - @left).floor_mod(ring.size)] { return false }
  }

  true
}
