// Solves a short ring by *enumerating*, which is stepping every ring of its size. The overlap graph
// takes a pass over the table for each of its nodes, which under a wide rule is far more work.

part of rowrules

// What a ring has to do in one step.
type RingTest = steps_to([u8]) | copies(source: Size)

// Whether enumerating the rings of this size is no more work than using the graph.
fn Rule.is_short_ring(self, size: Size) -> Bool {
  claim if result { @can_enumerate(size) }

  ring_count = Size.of(@symbols.checked_pow(size) else return false) else return false

  // These are the steps that each way takes for each of the ring's cells.
  i128(ring_count) * (@width + 1) <= i128(@links.size) * @table.size
}

spec fn Rule.can_enumerate(self, size: Size) -> Bool { @symbols.power(size) <= 1 << 56 }

// Returns the rings that pass a test, or `limit` of them.
fn Rule.enumerate_rings(
  self,
  size: Size,
  wanted: RingTest,
  limit: Limit,
  edit meter: Meter,
) -> List<Row> fails OutOfBudget {
  proved require size > 0, @can_enumerate(size)
  claim if succeeds { result.size <= limit and result.all_distinct(ring => ring) }
  claim if succeeds {
    every ring in result { @passes(ring, size, wanted) }
  }

  claim if succeeds and result.size < limit {
    every ring: Row {
      if @passes(ring, size, wanted) { result.has(ring) }
    }
  }

  claim meter.paid_since(old meter) >= Rule.nth_ring.calls.size * (@width + 1) * size
  claim if succeeds {
    meter.paid_since(old meter) >= max(result.size, 1) * (size + @width)
  }

  claim fails == (Meter.spend failed _)

  var found = List<Row>()
  for number in 0..@symbols.pow(size) {
    invariant @are_found(found, size, wanted, number) and found.size <= min(number, limit)
    invariant Rule.nth_ring.calls.size == number
    invariant meter.paid_since(old meter) == number * (@width + 1) * size
    invariant meter.paid_since(old meter) >= number * (size + @width)

    if found.size == limit { break }

    meter.spend(size)
    meter.spend(@width, times: size)
    ring = @nth_ring(number, size)
    proof @one_more_is_enumerated(found, ring, wanted)
    if @does_pass(ring, wanted) { found.push(ring) }
  }

  found
}

// This keeps no list, since a count has no budget to limit its memory.
fn Rule.count_by_enumerating(self, target: [u8]) -> Size {
  proved require @accepts(target, :ring), @can_enumerate(target.size)
  claim result == @predecessor_count(target, :ring)

  spec var found: [Row] = []
  var count: Size = 0
  for number in 0..@symbols.pow(target.size) {
    // The count is the length of the list that a search would have made by now.
    invariant @are_found(found, target.size, :steps_to(target), number)
    invariant count == found.size and count <= number

    ring = @nth_ring(number, target.size)
    proof @one_more_is_enumerated(found, ring, :steps_to(target))
    if @does_pass(ring, :steps_to(target)) {
      spec found = found + [ring]
      count += 1
    }
  }

  proof @count_is_length(found, target)
  count
}

fn Rule.does_pass(self, ring: [u8], wanted: RingTest) -> Bool {
  proved require @accepts(ring, :ring)
  claim result == @passes(ring, ring.size, wanted)

  match wanted {
    :steps_to(target) => @next_row(ring, :ring) == target
    :copies(source) => @does_copy(ring, source)
  }
}

// Rings are numbered in the order of their strips, as the graph finds them. So a list with a limit
// picks the same ones either way.
fn Rule.nth_ring(self, number: Size, size: Size) -> Row {
  proved require size > 0, number < @symbols.power(size)
  claim result.size == size and are_digits(result, @symbols) and @ring_number(result) == number

  cells = digits_of(number, @symbols, size)
  cut = @left % size
  proof numbering.value_of_digits(number, @symbols, size)
  cells[cut..] + cells[..cut]
}

test "enumerating and following links pick the same rings, and enumerating never costs more" {
  (width, left) = (7, each(0..7))
  rule = Rule.new(2, width, List.filled_by(128, window => u8(window * window / 8 % 2)), left)
  (size, limit) = (each(1..=9), each(1, 3, 1000))
  target = rule.next_row(digits_of(5, 2, size), :ring)
  expect rule.is_short_ring(size)

  var enumerating = Meter.new(default_budget), linking = Meter.new(default_budget)
  expect rule.enumerate_rings(size, :steps_to(target), limit, edit enumerating)
    == rule.predecessors_by_graph(target, :ring, limit, edit linking)
  expect enumerating.steps_left >= linking.steps_left
  expect rule.enumerate_rings(size, :copies(3), limit, edit enumerating)
    == rule.rings_copying_inside(size, 3, limit, edit linking)
}
