// Finds the shortest patterns that have no predecessor, which are also known as orphans.
//
// A pattern's *starts* are the nodes from which some walk spells it, so it's unreachable if it has
// none. Putting a symbol in front gives new starts that depend only on the old ones. So the search
// grows patterns leftward, breadth first, and goes on from each set of starts only once. If it runs
// out of new sets without meeting the empty one, then every pattern of any length can arise.

part of rowrules

// The steps that it takes to make a set, look it up and keep it, apart from filling it in.
const steps_per_set = 64

// Each set of starts that patterns of some length have and no shorter ones do, with how it came
// about.
type Level = List<MapEntry<NodeSet, List<Origin>>>

// The symbol that was put in front, and the set that it was put in front of, in the level before.
data Origin { symbol: u8, parent: Size }

// Returns the shortest patterns that no row leads to, in dictionary order. They can't appear
// anywhere in a row that has been stepped. An empty list means that every pattern, however long,
// can arise.
pub fn Rule.shortest_unreachable(
  self,
  limit: Limit = no_limit,
  budget: Size = default_budget,
) -> List<Row> fails OutOfBudget {
  claim never panics
  claim if succeeds {
    every pattern in result {
      @accepts(pattern, :open) and @has_no_predecessor(pattern, :open)
    }
  }

  // Whatever is shorter than one of these can be reached. If there are none, then anything can.
  claim if succeeds {
    every other: Row {
      if @accepts(other, :open)
          and (result.is_empty() or any pattern in result { other.size < pattern.size }) {
        @predecessor_count(other, :open) > 0
      }
    }
  }

  claim if succeeds { is_listing(result, limit) }

  // Unless the limit is reached, none of the shortest is left out.
  claim if succeeds and result.size < limit {
    every other: Row {
      if @accepts(other, :open)
          and @predecessor_count(other, :open) == 0
          and any pattern in result { other.size == pattern.size } {
        result.has(other)
      }
    }
  }

  claim before Meter.new(given) { given == budget and Meter.new never called }
  claim (fails OutOfBudget) == (Meter.spend failed _)
  claim if succeeds {
    every pattern in result { result.size * pattern.size <= budget }
  }

  claim terminates

  var meter = Meter.new(budget)
  @find_shortest(limit, edit meter).sorted()
}

// Returns the same patterns, in no particular order.
fn Rule.find_shortest(self, limit: Limit, edit meter: Meter) -> List<Row> fails OutOfBudget {
  claim if succeeds { @are_the_shortest(result, limit) }
  claim if succeeds {
    every pattern in result { result.size * pattern.size <= meter.paid_since(old meter) }
  }

  claim meter.paid_since(old meter) >= NodeSet.full.calls.size * @links.size
  claim terminates

  meter.spend(@links.size)
  every_node = NodeSet.full(@links.size)
  var levels: List<Level> = [[MapEntry { key: every_node, value: [] }]], seen = Set.of([every_node])
  spec first = levels[0][0].key
  prove first.has(0) and seen.has(first) and @are_starts(first, [])
  loop {
    // The starts of every shorter pattern have been seen, and only the last level is unexplored.
    invariant @are_levels(levels) and @has_seen_below(levels.size, seen)
    invariant every each in levels { has_no_origin_twice(each) }
    invariant @are_whole(levels)
      and every set in seen { @has_a_node(set) and is_in_levels(set, levels) }
    invariant every set in seen {
      @is_explored(set, seen) or is_in_level(set, levels[levels.size - 1])
    }

    // Each pass has a set to pay for, so the budget ends the loop. The first set stays paid for.
    invariant levels[levels.size - 1].size > 0
    invariant meter.paid_since(old meter) >= @links.size and NodeSet.full.calls.size == 1
    decreases meter.steps_left

    spec before = seen
    level = @next_level(levels[levels.size - 1], edit seen, edit meter)
    proof @level_is_explored(levels[levels.size - 1], before, seen)
    proof @level_adds_a_cell(levels.size, before, seen)
    if level.is_empty() {
      prove every other: Row {
        if @accepts(other, :open) { @predecessor_count(other, :open) > 0 }
      } by {
        @all_is_seen(other.size + 1, seen)
        @seen_is_reachable(other, other.size + 1, seen)
      }

      return []
    }

    empty_set = level.find_where(entry => not entry.key.has_any_below(@links.size))
    proof @whole_level_is_added(levels, level, before)
    levels.push(level)
    if empty_set is some(at) {
      prove every other: Row {
        if @accepts(other, :open) and other.size < levels.size - 1 {
          @predecessor_count(other, :open) > 0
        }
      } by {
        @seen_is_reachable(other, levels.size - 1, before)
      }

      prove every other: Row {
        if @accepts(other, :open)
            and other.size == levels.size - 1
            and @predecessor_count(other, :open) == 0 {
          is_path(levels, other, at)
        }
      } by {
        @shortest_has_path(levels, other, at, before)
      }

      return @trace_back(levels, at, limit, edit meter)
    }
  }
}

// Returns the sets that one more symbol makes of this level's, if they're new, and adds them to
// `seen`.
fn Rule.next_level(self, level: Level, edit seen: Set<NodeSet>, edit meter: Meter) -> Level
    fails OutOfBudget {
  claim if succeeds {
    @follows(result, level) and every entry in level { @is_explored(entry.key, seen) }
  }

  claim if succeeds {
    every set: NodeSet {
      seen.has(set) == ((old seen).has(set) or is_in_level(set, result))
    }
  }

  claim if succeeds { @has_one_empty_set(result) and has_no_origin_twice(result) }
  claim if succeeds {
    every parent, entry in level {
      every symbol in 0..@symbols {
        has_origin(result, symbol, parent)
          or any set in old seen { @precedes(set, symbol, entry.key) }
      }
    }
  }

  spec per_set = @table.size + @symbols * steps_per_set

  claim meter.paid_since(old meter) == Rule.starts_by_symbol.calls.size * per_set
  claim meter.paid_since(old meter) >= if succeeds { level.size } else { 0 }

  meter.spend(@table.size + @symbols * steps_per_set, times: level.size)

  var found = Map<NodeSet, List<Origin>>()
  for parent, entry in level {
    invariant every set: NodeSet { seen.has(set) == ((old seen).has(set) or found.has(set)) }
    invariant every set, origins in found { @are_origins(origins, set, level) }
    invariant every done in 0..parent { @is_explored(level[done].key, seen) }
    invariant every set, _ in found { @has_a_node(set) or set.is_blank(@links.size) }
    invariant @are_noted_up_to(level, parent, 0, found, old seen)
    invariant are_noted_once(found, parent, 0)
    invariant Rule.starts_by_symbol.calls.size == parent

    spec before = seen
    sets = @starts_by_symbol(entry.key)
    for symbol, starts in sets {
      invariant (every set in before { seen.has(set) })
        and every done in 0..symbol { seen.has(sets[done]) }
      invariant @are_noted_up_to(level, parent, symbol, found, old seen)
      invariant are_noted_once(found, parent, symbol)

      origin = Origin { symbol: u8(symbol), parent }
      if seen.add(starts) {
        found[starts] = [origin]
      } else if edit found.get(starts) is some(origins) {
        origins.push(origin)
      }
    }
  }

  found.entry_list()
}

// Returns, for each symbol, the nodes from which a link with that label leads into `later`.
fn Rule.starts_by_symbol(self, later: NodeSet) -> List<NodeSet> {
  claim result.size == @symbols and every symbol, set in result { @precedes(set, symbol, later) }
  claim every set in result { @has_a_node(set) or set.is_blank(@links.size) }

  var sets = List.filled(@symbols, NodeSet.new(@links.size))
  for node, links in @links {
    invariant @are_filled_up_to(sets, later, node, 0)

    // A set that has gained no node is untouched, so all the empty ones are equal.
    invariant every set in sets { @has_a_node(set) or set.is_blank(@links.size) }

    for at, link in links {
      invariant @are_filled_up_to(sets, later, node, at)

      // The same goes for each link.
      invariant every set in sets { @has_a_node(set) or set.is_blank(@links.size) }

      sets[link.label].add_if(node, later.has(link.to))
    }
  }

  sets
}

// A pattern's first cells, and where in its level the starts of the rest are.
data Trail { cells: Row, at: Size }

// Returns the patterns that lead to the empty set, which is at `from` in the last level. Every
// trail goes all the way back, so no more than `limit` are needed at any level.
fn Rule.trace_back(self, levels: [Level], from: Size, limit: Limit, edit meter: Meter) -> List<Row>
    fails OutOfBudget {
  spec last = levels.size - 1
  proved require @are_levels(levels),
    from < levels[last].size,
    not @has_a_node(levels[last][from].key)
  proved require levels[0].size == 1, every level in levels { has_no_origin_twice(level) }
  claim if succeeds {
    1 <= result.size <= limit and result.all_distinct(pattern => pattern)
  }

  claim if succeeds {
    every pattern in result {
      pattern.size == last and are_digits(pattern, @symbols) and @has_no_predecessor(pattern, :open)
    }
  }

  claim if succeeds and result.size < limit {
    every pattern: Row {
      if pattern.size == last and is_path(levels, pattern, from) { result.has(pattern) }
    }
  }

  claim meter.paid_since(old meter) >= if succeeds { result.size * last } else { 0 }

  var trails: List<Trail> = [Trail { cells: [], at: from }]
  for depth in reverse 1..levels.size {
    invariant 1 <= trails.size <= limit
      and every trail in trails { @is_trail(trail, levels, depth - 1) }
    invariant trails.all_distinct(trail => trail)
    invariant trails.size == limit or follow_every_path(trails, levels, from, depth - 1)
    invariant meter.paid_since(old meter)
      >= if depth < levels.size { trails.size * levels.size } else { 0 }

    longer = extend_trails(trails, levels[depth], levels.size, limit, edit meter)
    proof @trails_extend(trails, longer, levels, depth)
    proof if longer.size < limit { paths_are_followed(trails, longer, levels, from, depth) }
    trails = longer
  }

  prove every trail in trails { @has_no_predecessor(trail.cells, :open) } by {
    @whole_trail_is_unreachable(trail.cells, levels[0][trail.at].key)
  }

  trails.map(trail => trail.cells)
}

// Takes each trail one level further back, by each of its set's origins, until there are `limit`.
fn extend_trails(
  trails: [Trail],
  level: Level,
  steps_per_trail: Size,
  limit: Limit,
  edit meter: Meter,
) -> List<Trail> fails OutOfBudget {
  proved require every trail in trails { trail.at < level.size and level[trail.at].value.size > 0 }
  proved require trails.all_distinct(trail => trail), has_no_origin_twice(level)
  claim if succeeds {
    min(trails.size, limit) <= result.size <= limit and result.all_distinct(each => each)
  }

  claim if succeeds {
    every each in result { comes_from(each, trails, level) }
  }

  claim if succeeds and result.size < limit { are_all_extended(trails, result, level) }
  claim meter.paid_since(old meter) >= 0
  claim if succeeds { meter.paid_since(old meter) == result.size * steps_per_trail }

  var longer = List<Trail>()
  for done, trail in trails {
    invariant min(done, limit) <= longer.size <= limit and longer.all_distinct(each => each)
    invariant every each in longer { comes_from(each, trails[..done], level) }
    invariant longer.size == limit or are_all_extended(trails[..done], longer, level)
    invariant meter.paid_since(old meter) == longer.size * steps_per_trail

    origins = level[trail.at].value
    for at, origin in origins {
      invariant min(done + min(at, 1), limit) <= longer.size <= limit
        and longer.all_distinct(each => each)
      invariant every each in longer {
        comes_from(each, trails[..done], level) or extends_by_any(each, trail, origins[..at])
      }

      invariant longer.size == limit
        or (are_all_extended(trails[..done], longer, level)
          and is_extended(trail, origins[..at], longer))

      invariant meter.paid_since(old meter) == longer.size * steps_per_trail

      if longer.size == limit { break }

      meter.spend(steps_per_trail)
      prove every each in longer { not extends(each, trail, origin) } by {
        extension_is_new(each, trails, done, at, level)
      }

      longer.push(Trail { cells: trail.cells + [origin.symbol], at: origin.parent })
    }
  }

  longer
}
