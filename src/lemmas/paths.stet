// Shows that tracing back finds all the shortest unreachable patterns.
//
// The search drops a pattern whose starts it has seen in an earlier level. No shortest unreachable
// pattern ends with one of those, since the earlier pattern could take its place and make a shorter
// one. So each has a *path* of origins through the levels, and the trails follow every path.

part of rowrules

// Whether origins that spell `pattern` lead from the set at `at`, in the level for its size, back
// to the first level.
spec fn is_path(levels: [Level], pattern: [u8], at: Int) -> Bool {
  decreases pattern.size

  if not (pattern.size < levels.size and 0 <= at < levels[pattern.size].size) { return false }
  pattern.size == 0 or any origin in levels[pattern.size][at].value {
    origin.symbol == pattern[0] and is_path(levels, pattern[1..], origin.parent)
  }
}

spec fn is_in_levels(set: NodeSet, levels: [Level]) -> Bool {
  any level in levels { is_in_level(set, level) }
}

spec fn is_among(origins: [Origin], symbol: Int, parent: Int) -> Bool {
  any origin in origins { origin.symbol == symbol and origin.parent == parent }
}

spec fn has_origin(level: Level, symbol: Int, parent: Int) -> Bool {
  any entry in level { is_among(entry.value, symbol, parent) }
}

// Whether each origin before this parent's symbol is recorded in `found`, or gives an older set.
spec fn Rule.are_noted_up_to(
  self,
  level: Level,
  parent: Int,
  symbol: Int,
  found: Map<NodeSet, List<Origin>>,
  older: Set<NodeSet>,
) -> Bool {
  every at, entry in level {
    every front in 0..@symbols {
      if at < parent or (at == parent and front < symbol) {
        (any _, origins in found { is_among(origins, front, at) })
          or any set in older { @precedes(set, front, entry.key) }
      }
    }
  }
}

// Whether putting the symbol in front of `later` gives a set in one of the first `count` levels.
spec fn Rule.goes_back(self, symbol: Int, later: NodeSet, levels: [Level], count: Int) -> Bool {
  any depth in 0..min(count, levels.size) {
    any entry in levels[depth] { @precedes(entry.key, symbol, later) }
  }
}

// Whether each level has every origin, except those that lead to an earlier level's set.
spec fn Rule.are_whole(self, levels: [Level]) -> Bool {
  levels.size > 0 and levels[0].size == 1 and every depth in 1..levels.size {
    every parent, entry in levels[depth - 1] {
      every symbol in 0..@symbols {
        has_origin(levels[depth], symbol, parent) or @goes_back(symbol, entry.key, levels, depth)
      }
    }
  }
}

spec fn Rule.has_one_empty_set(self, level: Level) -> Bool {
  every at, entry in level {
    every earlier in 0..at { @has_a_node(entry.key) or @has_a_node(level[earlier].key) }
  }
}

proof fn Rule.whole_level_is_added(self, levels: [Level], level: Level, older: Set<NodeSet>) {
  require @are_whole(levels), every set in older { is_in_levels(set, levels) }
  require every parent, entry in levels[levels.size - 1] {
    every symbol in 0..@symbols {
      has_origin(level, symbol, parent) or any set in older { @precedes(set, symbol, entry.key) }
    }
  }

  claim @are_whole(levels + [level])
  claim every set in older { is_in_levels(set, levels + [level]) }
}

proof fn Rule.path_has_starts(self, levels: [Level], pattern: [u8], at: Int) {
  require @are_levels(levels), is_path(levels, pattern, at)
  decreases pattern.size
  claim @are_starts(levels[pattern.size][at].key, pattern)

  if pattern.size == 0 { return }

  set = levels[pattern.size][at].key
  prove every origin in levels[pattern.size][at].value {
    if origin.symbol == pattern[0] and is_path(levels, pattern[1..], origin.parent) {
      @are_starts(set, pattern)
    }
  } by {
    @path_has_starts(levels, pattern[1..], origin.parent)
    @starts_of_longer(set, pattern[0], levels[pattern.size - 1][origin.parent].key, pattern[1..])
  }
}

// A pattern that has a level's set as its starts, found by always taking the first origin.
spec fn first_pattern(levels: [Level], depth: Int, at: Int) -> [u8] {
  if not (0 < depth < levels.size and 0 <= at < levels[depth].size) { return [] }

  origin = levels[depth][at].value.first() else return []
  [origin.symbol] + first_pattern(levels, depth - 1, origin.parent)
}

proof fn Rule.first_pattern_has_starts(self, levels: [Level], depth: Int, at: Int) {
  require @are_levels(levels), 0 <= depth < levels.size, 0 <= at < levels[depth].size
  decreases depth

  spec pattern = first_pattern(levels, depth, at)

  claim pattern.size == depth
    and are_digits(pattern, @symbols)
    and @are_starts(levels[depth][at].key, pattern)

  if depth == 0 { return }

  origin = levels[depth][at].value[0]
  @first_pattern_has_starts(levels, depth - 1, origin.parent)
  @starts_of_longer(
    levels[depth][at].key,
    origin.symbol,
    levels[depth - 1][origin.parent].key,
    first_pattern(levels, depth - 1, origin.parent),
  )
}

spec fn Rule.start_alike(self, a: [u8], b: [u8]) -> Bool {
  every node in 0..@links.size {
    (@walks(node, a, :anywhere) > 0) == (@walks(node, b, :anywhere) > 0)
  }
}

proof fn Rule.links_start_alike(self, node: Int, bound: Int, symbol: u8, a: [u8], b: [u8]) {
  require @start_alike(a, b), 0 <= node < @links.size, 0 <= bound <= @symbols
  decreases bound
  claim (@walks_below(node, bound, [symbol] + a, :anywhere) > 0)
    == (@walks_below(node, bound, [symbol] + b, :anywhere) > 0)

  if bound > 0 { @links_start_alike(node, bound - 1, symbol, a, b) }
}

// Patterns with the same starts can take each other's place at the end of a longer one.
proof fn Rule.endings_swap(self, front: [u8], a: [u8], b: [u8]) {
  require @start_alike(a, b)
  decreases front.size
  claim @start_alike(front + a, front + b)

  symbol = front.first() else return
  @endings_swap(front[1..], a, b)
  prove every node in 0..@links.size {
    (@walks(node, front + a, :anywhere) > 0) == (@walks(node, front + b, :anywhere) > 0)
  } by {
    @links_start_alike(node, @symbols, symbol, front[1..] + a, front[1..] + b)
  }
}

// Whether no walk spells a pattern, though one spells each that's shorter.
spec fn Rule.is_shortest_orphan(self, cells: [u8]) -> Bool {
  are_digits(cells, @symbols) and not @has_a_walk(cells) and every other: Pattern {
    if other.cells.size < cells.size and are_digits(other.cells, @symbols) {
      @has_a_walk(other.cells)
    }
  }
}

proof fn Rule.ending_is_new(self, levels: [Level], cells: [u8], cut: Int, depth: Int, at: Int) {
  require @are_levels(levels), @is_shortest_orphan(cells), 0 <= cut, 0 <= depth < cells.size - cut
  require depth < levels.size, 0 <= at < levels[depth].size
  claim not @are_starts(levels[depth][at].key, cells[cut..])

  @first_pattern_has_starts(levels, depth, at)
  shorter = Pattern { cells: cells[..cut] + first_pattern(levels, depth, at) }
  prove @has_a_walk(shorter.cells)
  if @are_starts(levels[depth][at].key, cells[cut..]) {
    @endings_swap(cells[..cut], cells[cut..], first_pattern(levels, depth, at))
  }
}

spec fn has_path(levels: [Level], pattern: [u8]) -> Bool {
  pattern.size < levels.size
    and any at in 0..levels[pattern.size].size { is_path(levels, pattern, at) }
}

proof fn Rule.path_grows(self, levels: [Level], cells: [u8], cut: Int, parent: Int) {
  require @are_levels(levels), @are_whole(levels), @is_shortest_orphan(cells)
  require 0 <= cut < cells.size < levels.size, is_path(levels, cells[cut + 1..], parent)
  claim has_path(levels, cells[cut..])

  size = cells.size - cut
  later = levels[size - 1][parent].key
  @path_has_starts(levels, cells[cut + 1..], parent)
  prove every depth in 0..size {
    every at in 0..levels[depth].size { not @precedes(levels[depth][at].key, cells[cut], later) }
  } by {
    @starts_of_longer(levels[depth][at].key, cells[cut], later, cells[cut + 1..])
    @ending_is_new(levels, cells, cut, depth, at)
  }

  prove has_origin(levels[size], cells[cut], parent)
}

proof fn Rule.ending_has_path(self, levels: [Level], cells: [u8], cut: Int) {
  require @are_levels(levels), @are_whole(levels), @is_shortest_orphan(cells)
  require 0 <= cut <= cells.size < levels.size
  decreases cells.size - cut
  claim has_path(levels, cells[cut..])

  if cut == cells.size { return }

  @ending_has_path(levels, cells, cut + 1)
  prove every parent in 0..levels[cells.size - cut - 1].size {
    if is_path(levels, cells[cut + 1..], parent) { has_path(levels, cells[cut..]) }
  } by {
    @path_grows(levels, cells, cut, parent)
  }
}

proof fn Rule.walk_is_counted(self, cells: [u8], node: Size) {
  require node < @links.size
  claim @walks(node, cells, :anywhere) <= @predecessor_count(cells, :open)
}

proof fn Rule.shortest_has_path(
  self,
  levels: [Level],
  cells: [u8],
  empty_set: Int,
  older: Set<NodeSet>,
) {
  require @are_levels(levels), @are_whole(levels), cells.size == levels.size - 1
  require @has_seen_below(cells.size, older), every set in older { @has_a_node(set) }
  require are_digits(cells, @symbols), @predecessor_count(cells, :open) == 0
  require @has_one_empty_set(levels[cells.size]), 0 <= empty_set < levels[cells.size].size
  require not @has_a_node(levels[cells.size][empty_set].key)
  claim is_path(levels, cells, empty_set)

  prove every node in 0..@links.size { @walks(node, cells, :anywhere) == 0 } by {
    @walk_is_counted(cells, node)
  }

  // Its path ends at a set with no nodes, and the level has only one of those.
  @ending_has_path(levels, cells, 0)
  prove every at in 0..levels[cells.size].size {
    if is_path(levels, cells, at) { at == empty_set }
  } by {
    @path_has_starts(levels, cells, at)
  }
}

// All that `shortest_unreachable` claims, apart from the order.
spec fn Rule.are_the_shortest(self, patterns: [Row], limit: Int) -> Bool {
  patterns.size <= limit
    and patterns.all_distinct(pattern => pattern)
    and (every pattern in patterns {
      pattern.size == patterns[0].size
        and @accepts(pattern, :open)
        and @has_no_predecessor(pattern, :open)
    })
    and every other: Row {
      if @accepts(other, :open) and @predecessor_count(other, :open) == 0 {
        patterns.size > 0
          and other.size >= patterns[0].size
          and (other.size > patterns[0].size or patterns.size == limit or patterns.has(other))
      }
    }
}
