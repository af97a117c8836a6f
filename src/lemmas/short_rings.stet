// Shows that enumerating rings finds each one once, and finds as many as the graph has walks.

part of rowrules

// A ring's cells, from the one that its strip starts with.
spec fn Rule.as_in_strip(self, ring: [u8]) -> [u8] {
  claim result.size == ring.size
  claim if are_digits(ring, @symbols) { are_digits(result, @symbols) }

  if ring.size == 0 { return [] }

  cut = ring.size - @left % ring.size
  ring[cut..] + ring[..cut]
}

spec fn Rule.ring_number(self, ring: [u8]) -> Int { value(@as_in_strip(ring), @symbols) }

spec fn Rule.passes(self, ring: [u8], size: Int, wanted: RingTest) -> Bool {
  ring.size == size and are_digits(ring, @symbols) and match wanted {
    :steps_to(target) => @leads_to(ring, target, :ring)
    :copies(source) => @copies(ring, source)
  }
}

// Whether these are just the rings that pass and have a number below `bound`.
spec fn Rule.are_found(self, found: [Row], size: Int, wanted: RingTest, bound: Int) -> Bool {
  found.all_distinct(ring => ring)
    and (every ring in found { @passes(ring, size, wanted) and @ring_number(ring) < bound })
    and every ring: Row {
      if @passes(ring, size, wanted) and @ring_number(ring) < bound { found.has(ring) }
    }
}

proof fn Rule.numbers_differ(self, a: [u8], b: [u8]) {
  require a.size == b.size, are_digits(a, @symbols), are_digits(b, @symbols)
  claim a == b or @ring_number(a) != @ring_number(b)

  // Each number gives back its ring's cells.
  numbering.digits_of_value(@as_in_strip(a), @symbols)
  numbering.digits_of_value(@as_in_strip(b), @symbols)
}

proof fn Rule.one_more_is_enumerated(self, found: [Row], ring: Row, wanted: RingTest) {
  spec number = @ring_number(ring)

  require are_digits(ring, @symbols), @are_found(found, ring.size, wanted, number)

  claim if @passes(ring, ring.size, wanted) {
    @are_found(found + [ring], ring.size, wanted, number + 1)
  } else {
    @are_found(found, ring.size, wanted, number + 1)
  }

  prove every other: Row {
    if @passes(other, ring.size, wanted) and @ring_number(other) == number { other == ring }
  } by {
    @numbers_differ(other, ring)
  }
}

spec fn Rule.has_all_predecessors(self, rows: [Row], target: [u8], edges: Edges) -> Bool {
  every row: Row {
    if @leads_to(row, target, edges) { rows.has(row) }
  }
}

spec fn Rule.has_position(self, rows: [Row], target: [u8], position: Int) -> Bool {
  any row in rows { @position(row, target, :ring) == position }
}

// Each rank among the walks that begin with a strip belongs to a predecessor.
proof fn Rule.rank_is_taken(self, rows: [Row], target: [u8], strip: [u8], spelled: Int, rank: Int) {
  spec start = @first_node(strip)

  require target.size <= Size.max_items(), @accepts(target, :ring)
  require @has_all_predecessors(rows, target, :ring)
  require 0 <= spelled <= target.size, @yields(strip, target[..spelled])
  require are_digits(strip, @symbols), start < @links.size
  require @rank(strip, target, :at_node(start))
    <= rank
    < @rank_after(strip, target, :at_node(start))
  decreases (target.size - spelled, @symbols + 1)

  claim @has_position(rows, target, @walks_before(start, target, :ring) + rank)

  if spelled < target.size {
    @rank_below_is_taken(rows, target, strip, spelled, @symbols, rank)
  } else {
    @walk_is_predecessor(strip, target, :ring)
  }
}

// The same, among those whose next cell is less than `bound`.
proof fn Rule.rank_below_is_taken(
  self,
  rows: [Row],
  target: [u8],
  strip: [u8],
  spelled: Int,
  bound: Int,
  rank: Int,
) {
  spec start = @first_node(strip)
  spec to_skip = rank - @rank(strip, target, :at_node(start))

  require target.size <= Size.max_items(), @accepts(target, :ring)
  require @has_all_predecessors(rows, target, :ring)
  require 0 <= spelled < target.size, @yields(strip, target[..spelled]), 0 <= bound <= @symbols
  require are_digits(strip, @symbols), start < @links.size
  require 0 <= to_skip < @walks_below(@last_node(strip), bound, target[spelled..], :at_node(start))
  decreases (target.size - spelled, bound)

  claim @has_position(rows, target, @walks_before(start, target, :ring) + rank)

  if to_skip < @walks_below(@last_node(strip), bound - 1, target[spelled..], :at_node(start)) {
    @rank_below_is_taken(rows, target, strip, spelled, bound - 1, rank)
  } else {
    symbol = u8(bound - 1)
    @link_extends_walk(strip, target[..spelled], symbol)
    @rank_is_taken(rows, target, strip + [symbol], spelled + 1, rank)
  }
}

proof fn Rule.position_is_taken(self, rows: [Row], target: [u8], nodes: Size, position: Int) {
  require target.size <= Size.max_items(), @accepts(target, :ring)
  require @has_all_predecessors(rows, target, :ring)
  require nodes <= @links.size, 0 <= position < @walks_before(nodes, target, :ring)
  decreases nodes
  claim @has_position(rows, target, position)

  start = nodes - 1
  rank = position - @walks_before(start, target, :ring)
  if rank < 0 {
    @position_is_taken(rows, target, start, position)
  } else {
    numbering.value_of_digits(start, @symbols, @width - 1)
    @rank_is_taken(rows, target, digits(start, @symbols, @width - 1), 0, rank)
  }
}

// Each predecessor has its own position below the count, and each position has a predecessor.
proof fn Rule.count_is_length(self, rows: [Row], target: [u8]) {
  spec count = @predecessor_count(target, :ring)

  require target.size <= Size.max_items(), @accepts(target, :ring)
  require rows.all_distinct(row => row)
  require every row in rows { @leads_to(row, target, :ring) }

  claim rows.size <= count
  claim if @has_all_predecessors(rows, target, :ring) { rows.size == count }

  positions = rows.map(row => @position(row, target, :ring))
  prove every at in 0..rows.size { 0 <= positions[at] < count } by {
    @position_is_in_range(rows[at], target, :ring)
  }

  prove every later in 0..rows.size {
    every earlier in 0..later { positions[earlier] != positions[later] }
  } by {
    @positions_differ(rows[earlier], rows[later], target, :ring)
  }

  pigeonhole_in_range(positions, position => position, 0, count)
  if @has_all_predecessors(rows, target, :ring) {
    prove every position in 0..count { positions.has(position) } by {
      @position_is_taken(rows, target, @links.size, position)
    }

    pigeonhole(range_list(0, count), position => position, positions)
  }
}
