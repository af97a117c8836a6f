// Solves a wide chart from left to right, without trying every row.
//
// Each step sees `width - 1` cells further, so a whole column of the chart is decided by one wide
// window of the starting row. Those windows link up as a rule's own do, and each column allows only
// some of them. So a row that fits is a crossing from its first `span` cells, its *head*, to its
// last, its *tail*. The columns whose windows reach past the row's ends are checked from those two.

part of rowrules

type Sweep {
  query: Query,
  // How many cells of the starting row a column's window has on each side of that column.
  left: Size,
  right: Size,
  // Its place n is for the window that starts at cell n.
  trellis: Trellis,
}
  claim @query.size() > (@left + @right) * if @query.edges is :ring { 2 } else { 1 }
  claim @left == @query.steps() * @query.rule.left_reach(@query.edges)
  claim @right == @query.steps() * @query.rule.right_reach(@query.edges)
  claim @trellis.symbols == @query.rule.symbols
    and @trellis.places == @query.size() - (@left + @right)
  claim @trellis.nodes == @trellis.symbols.power(@left + @right)
  claim every window in 0..@trellis.nodes * @trellis.symbols {
    every at in 0..@trellis.places {
      @trellis.allows(window, at) == @query.column_fits(
        digits(window, @trellis.symbols, @left + @right + 1),
        @left,
        at + @left,
      )
    }
  }

// Returns how many cells a sweep's nodes would have, or none if the chart can't be swept, as when a
// window is wider than it.
fn Query.sweep_span(self) -> Size? {
  claim if result is some(span) { @can_sweep(span) }

  span = try Size.of(i128(@steps()) * (@rule.width - 1))

  // On a ring, a head and a tail are checked side by side, so the row has to hold both.
  if @size() <= if @edges is :ring { 2 * span } else { span } { return none }

  // No budget could pay for more windows than a list can hold.
  _ = try Size.of(try @rule.symbols.checked_pow(span + 1))

  span
}

spec fn Query.can_sweep(self, span: Size) -> Bool {
  span == @steps() * (@rule.width - 1)
    and @size() > (if @edges is :ring { 2 * span } else { span })
    and @rule.symbols.power(span + 1) <= 1 << 56
}

fn Query.sweep(self, span: Size, edit meter: Meter) -> Sweep fails OutOfBudget {
  proved require @can_sweep(span)
  claim if succeeds { identical(result.query, self) }
  claim meter.paid_since(old meter) >= 0
  claim fails == (Meter.spend failed _)

  windows: Size = @rule.symbols.pow(span + 1)

  // With open edges, a row's cell n comes from the window that starts at cell n of the row above.
  left = if @edges is :open { 0 } else { @steps() * @rule.left }
  places = @size() - span

  meter.spend(span + 1, times: windows)
  var allowed = List<List<Bool>>()
  for window in 0..windows {
    invariant allowed.size == window and every marks in allowed { marks.size == places }
    invariant every done in 0..window {
      every at in 0..places {
        allowed[done][at] == @column_fits(digits(done, @rule.symbols, span + 1), left, at + left)
      }
    }

    cells = digits_of(window, @rule.symbols, span + 1)
    allowed.push(@places_for(cells, left, places, edit meter))
  }

  trellis = Trellis.new(@rule.symbols, windows / @rule.symbols, places, allowed)
  Sweep { query: self, left, right: span - left, trellis }
}

// Returns, for each place, whether the column that a window decides fits the chart there.
fn Query.places_for(
  self,
  take window: Row,
  left: Size,
  places: Size,
  edit meter: Meter,
) -> List<Bool> fails OutOfBudget {
  proved require are_digits(window, @rule.symbols), left + places <= @size()
  claim if succeeds {
    result.size == places
      and every at in 0..places { result[at] == @column_fits(old window, left, at + left) }
  }

  claim meter.paid_since(old meter) >= Query.does_column_fit.calls.size * (@steps() + 1)
  claim fails == (Meter.spend failed _)

  history = @history(window, edit meter)
  meter.spend(history.size, times: places)

  var marks = List<Bool>()
  for at in 0..places {
    invariant marks.size == at and Query.does_column_fit.calls.size == at
    invariant every done in 0..at { marks[done] == @column_fits(old window, left, done + left) }

    marks.push(@does_column_fit(history, left, at + left))
  }

  marks
}

// How many cells a node has.
fn Sweep.span(self) -> Size { @left + @right }

fn Sweep.count(self, edit meter: Meter) -> big.Nat fails OutOfBudget {
  claim if succeeds { result.value() == @query.fit_count() }
  claim fails == (Meter.spend failed _)

  proof @query.fits_before_bounds(@span())
  var total = big.Nat.zero(), counts = List<big.Nat>(), ends = List<Bool>()
  for node in 0..@trellis.nodes {
    invariant total.value() == @query.fits_before(node, @span())
    invariant counts.size == 0 or @trellis.are_crossing_counts(counts, 0, ends)
    invariant counts.size == 0 or @query.edges is :ring or @are_tails(ends, [])

    head = @cells_of(node, edit meter)
    if not @can_start_with(head, edit meter) {
      proof @crossings_from_head(node, ends)
      continue
    }

    // Only a ring's tails depend on its head, so other edges are counted once.
    if counts.is_empty() or @query.edges is :ring {
      ends = @tails_for(head, edit meter)
      counts = @trellis.count_crossings(ends, edit meter)
    }

    proof @crossings_from_head(node, ends)
    total = trellises.add_counts(total, counts[node], edit meter)
  }

  total
}

// The counts say which link the nth crossing takes at every turn, so this never enters a dead end.
fn Sweep.list(self, edit listing: Listing, edit meter: Meter) fails OutOfBudget {
  proved require listing.offered.size == 0
  claim if succeeds { @query.has_filled(listing) }
  claim listing.limit == old listing.limit
    and listing.distinct_designs == old listing.distinct_designs
  claim if succeeds {
    meter.paid_since(old meter) >= listing.offered.size * @query.size()
  }

  claim fails == (Meter.spend failed _)

  // The listing may pass over rows, so its limit can't be the cap. No budget pays for this many.
  cap = no_limit

  proof @query.fits_before_bounds(@span())
  var counts = trellises.CrossingCounts { ends: [], cap, layers: [] }
  for node in 0..@trellis.nodes {
    // Each row is at its own position, which is why none is missed or repeated.
    invariant @query.are_in_position(listing.offered)
    invariant listing.offered.size == @query.fits_before(node, @span())
    invariant meter.paid_since(old meter) >= listing.offered.size * @query.size()
      and Meter.spend never failed
    invariant counts.cap == cap and (counts.layers.size == 0 or @trellis.has_all_crossings(counts))
    invariant counts.layers.size == 0 or @query.edges is :ring or @are_tails(counts.ends, [])

    head = @cells_of(node, edit meter)
    if not @can_start_with(head, edit meter) {
      proof @crossings_from_head(node, counts.ends)
      continue
    }

    if counts.layers.is_empty() or @query.edges is :ring {
      ends = @tails_for(head, edit meter)
      counts = @trellis.capped_crossings(ends, cap, edit meter)
    }

    proof @crossings_from_head(node, counts.ends)
    for rank in 0..counts.layers[@trellis.places][node] {
      // A head's rows follow those of all the lower heads.
      invariant @query.are_in_position(listing.offered)
        and listing.offered.size == @query.fits_before(node, @span()) + rank
      invariant meter.paid_since(old meter) >= listing.offered.size * @query.size()
        and Meter.spend never failed
      invariant meter.paid_since(old meter) >= 2 * rank

      row = @nth_row(node, rank, counts, edit meter)
      listing.offer(row, edit meter)

      // Every row so far is paid for, whether or not the listing kept it.
      prove meter.paid_since(old meter) >= listing.offered.size * @query.size()
      if listing.is_full() { return }
    }

    // Each row took at least two steps, so the cap wasn't reached and none was left out.
    prove @trellis.crossings(node, 0, counts.ends) < cap
  }
}

// Returns the row that has `rank` others with the same head before it.
fn Sweep.nth_row(
  self,
  start: Size,
  rank: Size,
  counts: trellises.CrossingCounts,
  edit meter: Meter,
) -> Row fails OutOfBudget {
  spec head = digits(start, @query.rule.symbols, @span())
  spec position = @query.fits_before(start, @span()) + rank

  proved require @starts(head), @are_tails(counts.ends, head)
  proved require @trellis.has_all_crossings(counts), start < @trellis.nodes
  proved require rank < min(@trellis.crossings(start, 0, counts.ends), counts.cap)
  claim if succeeds { @query.fits(result) and @query.position(result) == position }
  claim meter.paid_since(old meter) >= Trellis.choose_crossing_link.calls.size * @trellis.symbols
  claim if succeeds { meter.paid_since(old meter) > @query.size() }
  claim fails == (Meter.spend failed _)

  var row = @cells_of(start, edit meter), node = start, to_skip = rank
  proof numbering.value_of_digits(start, @query.rule.symbols, @span())
  meter.spend(@trellis.symbols, times: @trellis.places)
  for at in 0..@trellis.places {
    invariant row.size == @span() + at
      and row[..@span()] == head
      and are_digits(row, @query.rule.symbols)
    invariant Trellis.choose_crossing_link.calls.size == at
    invariant @passes(row) and @last_node(row) == node and node < @trellis.nodes
    invariant @query.fits_before(value(row, @query.rule.symbols), row.size) + to_skip == position
    invariant to_skip < min(@trellis.crossings(node, at, counts.ends), counts.cap)

    symbol = @trellis.choose_crossing_link(node, at, counts, edit to_skip)
    proof @link_adds_cell(row, symbol)
    proof @crossings_below_are_rows(row, symbol, counts.ends)
    row.push(symbol)
    node = (node * @trellis.symbols + symbol) % @trellis.nodes
  }

  proof @fitting_is_crossing(row)
  proof numbering.digits_of_value(row[row.size - @span()..], @query.rule.symbols)
  row
}

fn Sweep.cells_of(self, node: Size, edit meter: Meter) -> Row fails OutOfBudget {
  claim if succeeds { result == digits(node, @query.rule.symbols, @span()) }

  meter.spend(@span())
  digits_of(node, @query.rule.symbols, @span())
}

// Checks a head against the top row, which is paid for by spelling it out. It then checks the
// columns at the left end, unless this is a ring, where they depend on the tail too.
fn Sweep.can_start_with(self, head: [u8], edit meter: Meter) -> Bool fails OutOfBudget {
  proved require head.size == @span(), are_digits(head, @query.rule.symbols)
  claim if succeeds { result == @starts(head) }
  claim meter.paid_since(old meter) >= 0

  for at, cell in head {
    if @query.chart[0][at] is some(symbol) and cell != symbol { return false }
  }

  @query.edges is :ring or @query.do_ends_fit(head, @left, 0, edit meter)
}

// Returns, for each node, whether the remaining columns fit if it's the tail.
fn Sweep.tails_for(self, head: [u8], edit meter: Meter) -> List<Bool> fails OutOfBudget {
  proved require head.size == @span(), are_digits(head, @query.rule.symbols)
  claim if succeeds { @are_tails(result, head) }
  claim meter.paid_since(old meter) >= 0
  claim fails == (Meter.spend failed _)

  var ends = List<Bool>()
  for node in 0..@trellis.nodes {
    invariant ends.size == node

    tail = @cells_of(node, edit meter)
    ends.push(
      if @query.edges is :ring {
        @query.do_ends_fit(head + tail, @left, @right, edit meter)
      } else {
        @query.do_ends_fit(tail, 0, @right, edit meter)
      }
    )
  }

  ends
}
