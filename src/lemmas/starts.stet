// Ties the sets that the search for unreachable patterns keeps to the patterns that they stand for.

part of rowrules

// A pattern of any length, even one that no list could hold.
spec data Pattern { cells: List<u8> }

spec fn Rule.are_starts(self, set: NodeSet, pattern: [u8]) -> Bool {
  every node in 0..@links.size { set.has(node) == (@walks(node, pattern, :anywhere) > 0) }
}

spec fn leads_into(links: [Link], symbol: Int, set: NodeSet) -> Bool {
  any link in links { link.label == symbol and set.has(link.to) }
}

// Whether `earlier` is what `later` becomes when the symbol is put in front.
spec fn Rule.precedes(self, earlier: NodeSet, symbol: Int, later: NodeSet) -> Bool {
  every node in 0..@links.size { earlier.has(node) == leads_into(@links[node], symbol, later) }
}

// The same for each symbol's set, but only by the links that come before link `at` of `node`.
spec fn Rule.are_filled_up_to(self, sets: [NodeSet], later: NodeSet, node: Int, at: Size) -> Bool {
  sets.size == @symbols and every symbol, set in sets {
    every other, links in @links {
      set.has(other)
        == if other == node {
          leads_into(links[..min(at, links.size)], symbol, later)
        } else {
          other < node and leads_into(links, symbol, later)
        }
    }
  }
}

spec fn Rule.has_a_node(self, set: NodeSet) -> Bool {
  any node in 0..@links.size { set.has(node) }
}

// Whether `seen` has all that this set can become by one more symbol.
spec fn Rule.is_explored(self, set: NodeSet, seen: Set<NodeSet>) -> Bool {
  every symbol in 0..@symbols {
    any earlier in seen { @precedes(earlier, symbol, set) }
  }
}

spec fn Rule.is_seen(self, pattern: [u8], seen: Set<NodeSet>) -> Bool {
  any set in seen { @are_starts(set, pattern) }
}

spec fn is_in_level(set: NodeSet, level: Level) -> Bool {
  any entry in level { entry.key == set }
}

// Whether the first level is for the empty pattern, and each of the others follows the one before.
spec fn Rule.are_levels(self, levels: [Level]) -> Bool {
  levels.size > 0
    and (every entry in levels[0] { @are_starts(entry.key, []) })
    and every depth in 1..levels.size { @follows(levels[depth], levels[depth - 1]) }
}

spec fn Rule.follows(self, level: Level, before: Level) -> Bool {
  every entry in level { @are_origins(entry.value, entry.key, before) }
}

spec fn Rule.are_origins(self, origins: [Origin], set: NodeSet, before: Level) -> Bool {
  origins.size > 0 and every origin in origins {
    origin.symbol < @symbols
      and origin.parent < before.size
      and @precedes(set, origin.symbol, before[origin.parent].key)
  }
}

// Whether a trail from the empty set has got back to this depth.
spec fn Rule.is_trail(self, trail: Trail, levels: [Level], depth: Int) -> Bool {
  0 <= depth < levels.size
    and trail.at < levels[depth].size
    and trail.cells.size == levels.size - 1 - depth
    and are_digits(trail.cells, @symbols)
    and @rules_out(trail.cells, levels[depth][trail.at].key)
}

// Whether no walk spells `cells` followed by a pattern that has these starts.
spec fn Rule.rules_out(self, cells: [u8], set: NodeSet) -> Bool {
  every rest: Pattern {
    if @are_starts(set, rest.cells) { not @has_a_walk(cells + rest.cells) }
  }
}

spec fn Rule.has_a_walk(self, pattern: [u8]) -> Bool {
  any node in 0..@links.size { @walks(node, pattern, :anywhere) > 0 }
}

proof fn Rule.some_link_leads_on(
  self,
  node: Size,
  bound: Int,
  symbol: u8,
  later: NodeSet,
  rest: [u8],
) {
  require @are_starts(later, rest), node < @links.size, 0 <= bound <= @symbols
  decreases bound
  claim (@walks_below(node, bound, [symbol] + rest, :anywhere) > 0)
    == leads_into(@links[node][..bound], symbol, later)

  if bound > 0 { @some_link_leads_on(node, bound - 1, symbol, later, rest) }
}

proof fn Rule.starts_of_longer(self, earlier: NodeSet, symbol: u8, later: NodeSet, rest: [u8]) {
  require @precedes(earlier, symbol, later), @are_starts(later, rest)
  claim @are_starts(earlier, [symbol] + rest)

  prove every node in 0..@links.size {
    earlier.has(node) == (@walks(node, [symbol] + rest, :anywhere) > 0)
  } by {
    @some_link_leads_on(node, @symbols, symbol, later, rest)
  }
}

proof fn Rule.trail_extends(self, cells: [u8], earlier: NodeSet, symbol: u8, later: NodeSet) {
  require @rules_out(cells, earlier), @precedes(earlier, symbol, later)
  claim @rules_out(cells + [symbol], later)

  prove every rest: Pattern {
    if @are_starts(later, rest.cells) { not @has_a_walk(cells + [symbol] + rest.cells) }
  } by {
    @starts_of_longer(earlier, symbol, later, rest.cells)
  }
}

proof fn Rule.longer_is_seen(self, pattern: [u8], before: Set<NodeSet>, seen: Set<NodeSet>) {
  require pattern.size > 0, are_digits(pattern, @symbols), @is_seen(pattern[1..], before)
  require every set in before { @is_explored(set, seen) }
  claim @is_seen(pattern, seen)

  prove every later in before {
    if @are_starts(later, pattern[1..]) { @is_seen(pattern, seen) }
  } by {
    prove every earlier in seen {
      if @precedes(earlier, pattern[0], later) { @are_starts(earlier, pattern) }
    } by {
      @starts_of_longer(earlier, pattern[0], later, pattern[1..])
    }
  }
}

// Whether `seen` has the starts of every pattern that's shorter than `size`.
spec fn Rule.has_seen_below(self, size: Int, seen: Set<NodeSet>) -> Bool {
  every pattern: Pattern {
    if pattern.cells.size < size and are_digits(pattern.cells, @symbols) {
      @is_seen(pattern.cells, seen)
    }
  }
}

proof fn Rule.level_is_explored(self, level: Level, before: Set<NodeSet>, seen: Set<NodeSet>) {
  require every set in before { seen.has(set) }
  require every set in before { @is_explored(set, before) or is_in_level(set, level) }
  require every entry in level { @is_explored(entry.key, seen) }
  claim every set in before { @is_explored(set, seen) }
}

proof fn Rule.level_adds_a_cell(self, size: Int, before: Set<NodeSet>, seen: Set<NodeSet>) {
  require size > 0, @has_seen_below(size, before)
  require every set in before { seen.has(set) and @is_explored(set, seen) }
  claim @has_seen_below(size + 1, seen)

  prove every pattern: Pattern {
    if pattern.cells.size == size and are_digits(pattern.cells, @symbols) {
      @is_seen(pattern.cells, seen)
    }
  } by {
    @longer_is_seen(pattern.cells, before, seen)
  }
}

proof fn Rule.all_is_seen(self, size: Int, seen: Set<NodeSet>) {
  require @has_seen_below(1, seen), every set in seen { @is_explored(set, seen) }
  decreases size
  claim @has_seen_below(size, seen)

  if size > 1 {
    @all_is_seen(size - 1, seen)
    @level_adds_a_cell(size - 1, seen, seen)
  }
}

proof fn Rule.seen_is_reachable(self, cells: [u8], size: Int, seen: Set<NodeSet>) {
  require @has_seen_below(size, seen), every set in seen { @has_a_node(set) }
  require cells.size < size, are_digits(cells, @symbols)
  claim @predecessor_count(cells, :open) > 0

  pattern = Pattern { cells }
  prove @is_seen(pattern.cells, seen)
}

proof fn Rule.whole_trail_is_unreachable(self, cells: [u8], every_node: NodeSet) {
  require @rules_out(cells, every_node), @are_starts(every_node, [])
  claim @has_no_predecessor(cells, :open)

  @zero_means_none(cells, :open)
}
