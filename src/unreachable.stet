// Finds the shortest patterns that have no predecessor, which are also known as orphans.
//
// A pattern's *starts* are the nodes from which some walk spells it, so it's unreachable if it has
// none. Putting a symbol in front gives new starts that depend only on the old ones. So the search
// grows patterns leftward, breadth first, and goes on from each set of starts only once. If it runs
// out of new sets without meeting the empty one, then every pattern of any length can arise.

part of rowrules

// The steps that it takes to make a set, look it up and keep it, apart from filling it in.
const steps_per_set = 64

// Each set of starts that patterns of some length have and no shorter ones do, with how it came
// about.
type Level = List<MapEntry<NodeSet, List<Origin>>>

// The symbol that was put in front, and the set that it was put in front of, in the level before.
data Origin { symbol: u8, parent: Size }

// Returns the shortest patterns that no row leads to, in dictionary order. They can't appear
// anywhere in a row that has been stepped. An empty list means that every pattern, however long,
// can arise.
pub fn Rule.shortest_unreachable(
  self,
  limit: Limit = no_limit,
  budget: Size = default_budget,
) -> List<Row> fails OutOfBudget {
  var meter = Meter.new(budget)
  every_node = NodeSet.full(@links.size)
  var levels: List<Level> = [[MapEntry { key: every_node, value: [] }]], seen = Set.of([every_node])
  loop {
    level = @next_level(levels[levels.size - 1], seen, edit meter)
    if level.is_empty() { return [] }

    if level.find_where(entry => entry.key.is_empty()) is some(dead_end) {
      levels.push(level)
      return trace_back(levels, dead_end, limit, edit meter).sorted()
    }

    for entry in level { seen.add(entry.key) }
    levels.push(level)
  }
}

fn Rule.next_level(self, level: Level, seen: Set<NodeSet>, edit meter: Meter) -> Level
    fails OutOfBudget {
  meter.spend(@table.size + @symbols * steps_per_set, times: level.size)

  var found = Map<NodeSet, List<Origin>>()
  for parent, entry in level {
    for symbol, starts in @starts_by_symbol(entry.key) {
      if seen.has(starts) { continue }
      found.get_or_insert(starts, []).push(Origin { symbol: u8(symbol), parent })
    }
  }

  found.entry_list()
}

// Returns, for each symbol, the nodes from which a link with that label leads into `later`.
fn Rule.starts_by_symbol(self, later: NodeSet) -> List<NodeSet> {
  var sets = List.filled(@symbols, NodeSet.new(@links.size))
  for node, links in @links {
    for link in links { sets[link.label].add_if(node, later.has(link.to)) }
  }

  sets
}

// A pattern's first cells, and where in its level the starts of the rest are.
data Trail { cells: Row, at: Size }

// Returns the patterns that lead to one set of the last level. Every trail goes all the way back,
// so no more than `limit` are needed at any level.
fn trace_back(levels: [Level], from: Size, limit: Limit, edit meter: Meter) -> List<Row>
    fails OutOfBudget {
  var trails: List<Trail> = [Trail { cells: [], at: from }]
  for depth in reverse 1..levels.size {
    var longer = List<Trail>()
    for trail in trails {
      for origin in levels[depth][trail.at].value {
        if longer.size == limit { break }

        meter.spend(levels.size)
        longer.push(Trail { cells: trail.cells + [origin.symbol], at: origin.parent })
      }
    }

    trails = longer
  }

  trails.map(trail => trail.cells)
}
