// Shows what it does to a list of trails to take each of them one level further back.

part of rowrules

spec fn extends(longer: Trail, trail: Trail, origin: Origin) -> Bool {
  longer.cells == trail.cells + [origin.symbol] and longer.at == origin.parent
}

spec fn extends_by_any(longer: Trail, trail: Trail, origins: [Origin]) -> Bool {
  any origin in origins { extends(longer, trail, origin) }
}

spec fn comes_from(longer: Trail, trails: [Trail], level: Level) -> Bool {
  any trail in trails {
    trail.at < level.size and extends_by_any(longer, trail, level[trail.at].value)
  }
}

spec fn is_extended(trail: Trail, origins: [Origin], longer: [Trail]) -> Bool {
  every origin in origins {
    any each in longer { extends(each, trail, origin) }
  }
}

spec fn are_all_extended(trails: [Trail], longer: [Trail], level: Level) -> Bool {
  every trail in trails {
    trail.at < level.size and is_extended(trail, level[trail.at].value, longer)
  }
}

// Whether one of the trails has come along this pattern's path, as far back as `depth`.
spec fn is_followed(pattern: [u8], trails: [Trail], levels: [Level], depth: Int) -> Bool {
  cut = pattern.size - depth
  0 <= cut <= pattern.size and any trail in trails {
    trail.cells == pattern[..cut] and is_path(levels, pattern[cut..], trail.at)
  }
}

spec fn follow_every_path(trails: [Trail], levels: [Level], from: Int, depth: Int) -> Bool {
  every pattern: Row {
    if pattern.size == levels.size - 1 and is_path(levels, pattern, from) {
      is_followed(pattern, trails, levels, depth)
    }
  }
}

proof fn Rule.trails_extend(self, trails: [Trail], longer: [Trail], levels: [Level], depth: Int) {
  require @are_levels(levels), 0 < depth < levels.size
  require every trail in trails { @is_trail(trail, levels, depth) }
  require every each in longer { comes_from(each, trails, levels[depth]) }
  claim every each in longer { @is_trail(each, levels, depth - 1) }

  prove every trail in trails {
    every origin in levels[depth][trail.at].value {
      @rules_out(trail.cells + [origin.symbol], levels[depth - 1][origin.parent].key)
    }
  } by {
    entry = levels[depth][trail.at]
    @trail_extends(trail.cells, entry.key, origin.symbol, levels[depth - 1][origin.parent].key)
  }
}

proof fn paths_are_followed(
  trails: [Trail],
  longer: [Trail],
  levels: [Level],
  from: Int,
  depth: Int,
) {
  require 0 < depth < levels.size,
    follow_every_path(trails, levels, from, depth),
    are_all_extended(trails, longer, levels[depth])
  claim follow_every_path(longer, levels, from, depth - 1)
}

spec fn share_no_origin(a: [Origin], b: [Origin]) -> Bool {
  every origin in a {
    every other in b { origin != other }
  }
}

spec fn has_no_origin_twice(level: Level) -> Bool {
  every at, entry in level {
    entry.value.all_distinct(origin => origin)
      and every earlier in 0..at { share_no_origin(entry.value, level[earlier].value) }
  }
}

// The same, of a level that only has the origins before this parent's symbol so far.
spec fn are_noted_once(found: Map<NodeSet, List<Origin>>, parent: Int, symbol: Int) -> Bool {
  every set, origins in found {
    origins.all_distinct(origin => origin)
      and (every origin in origins {
        origin.parent < parent or (origin.parent == parent and origin.symbol < symbol)
      })
      and every other_set, others in found { set == other_set or share_no_origin(origins, others) }
  }
}

// A trail's last cell and its place tell which origin it took, and so which trail it came from.
proof fn extension_is_new(longer: Trail, trails: [Trail], done: Size, at: Size, level: Level) {
  require trails.all_distinct(trail => trail), has_no_origin_twice(level)
  require done < trails.size, trails[done].at < level.size, at < level[trails[done].at].value.size

  spec trail = trails[done]
  spec origins = level[trail.at].value

  claim if extends(longer, trail, origins[at]) {
    not comes_from(longer, trails[..done], level)
      and not extends_by_any(longer, trail, origins[..at])
  }
}
