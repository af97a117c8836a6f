// A set of a graph's nodes, with a bit for each. Unlike a bitset.BitSet, it can be a Map's key.

pub type NodeSet { words: List<u64> }

// Returns an empty set with room for the nodes below `nodes`.
pub fn NodeSet.new(nodes: Size) -> NodeSet {
  claim result.is_blank(nodes) and every node: Size { not result.has(node) }

  NodeSet { words: List.filled(nodes.ceil_div(64), 0) }
}

pub spec fn NodeSet.word_count(self) -> Int { @words.size }

// Whether this is just what `new` returns, and so is equal to any other set that is.
pub spec fn NodeSet.is_blank(self, nodes: Size) -> Bool {
  @words.size == nodes.ceil_div(64) and every word in @words { word == 0 }
}

pub fn NodeSet.full(nodes: Size) -> NodeSet {
  claim every node in 0..nodes { result.has(node) }

  var set = NodeSet.new(nodes)
  for node in 0..nodes { set.add_if(node, true) }
  set
}

pub fn NodeSet.has(self, node: Size) -> Bool {
  @words.get(node / 64) is some(word) and (word >> (node % 64)) & 1 == 1
}

// This takes the condition so as not to branch on it, since in a search it's as good as random.
pub fn NodeSet.add_if(edit self, node: Size, condition: Bool) {
  proved require node / 64 < @word_count()
  claim every other: Size {
    @has(other) == ((old self).has(other) or (other == node and condition))
  }

  claim if not condition { self == old self }
  claim @word_count() == (old self).word_count()

  @words[node / 64] |= u64(if condition { 1 } else { 0 }) << (node % 64)
}

pub fn NodeSet.has_any_below(self, nodes: Size) -> Bool {
  claim result == any node in 0..nodes { @has(node) }

  for node in 0..nodes {
    if @has(node) { return true }
  }

  false
}

test "a set has just what was added, on either side of a word's end" {
  added = each(0, 63, 64, 129)
  var set = NodeSet.new(130)
  set.add_if(5, false)
  expect not set.has_any_below(130)
  set.add_if(added, true)
  for node in 0..200 { expect set.has(node) == (node == added) }
}
