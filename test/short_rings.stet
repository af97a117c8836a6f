// Checks that a ring with at most 1,024 possible rows is counted in under a second and searched
// within the default budget, however wide the rule. The answers come from stepping every row.
import random
import rowrules { OutOfBudget, Row, Rule }

// Merely looking at each window of a table this large would use up the default budget.
const largest_table = 1 << 24

fn main() -> u8 {
  var rng = random.new(1)
  for symbols in [2, 3, 4, 5, 10, 32, 33, 256] {
    var width = 1
    while symbols.pow(width) <= largest_table {
      table = List.filled_by(symbols.pow(width), _ => u8(rng.below(symbols)))
      rule = Rule.new(symbols, width, table, rng.below(width))
      var rings: List<Row> = [[]]
      while rings.size * symbols <= 1024 {
        rings = rings.flat_map(ring => List.filled_by(symbols, last => ring + [u8(last)]))
        if not (check(rule, rings, edit rng) catch OutOfBudget(_) { false }) {
          Log.line("failed for {rings[0].size} cells, {symbols} symbols and a width of {width}")
          return 1
        }
      }

      width += 1
    }
  }

  0
}

// It's given every ring of one size, in dictionary order.
fn check(rule: Rule, rings: [Row], edit rng: random.Rng) -> Bool {
  size = rings[0].size
  target = rule.step(rings[rng.below(rings.size)], :ring)
  before = rings.filter(ring => rule.step(ring, :ring) == target)
  other = rings[rng.below(rings.size)]
  shift = rng.below(size)
  steady = rings.filter(ring => {
    turns = List.filled_by(size, cells => turned(ring, cells))
    turns.has(rule.step(ring, :ring)) and turns.all(turn => ring <= turn)
  })

  rule.predecessors(target, :ring) == before
    and rule.can_reach(other, :ring) == rings.any(ring => rule.step(ring, :ring) == other)
    and rule.still_rings(size) == rings.filter(ring => rule.step(ring, :ring) == ring)
    and rule.shifting_rings(size, shift)
      == rings.filter(ring => rule.step(ring, :ring) == turned(ring, shift))
    and rule.steady_rings(size).map(ring => ring.cells).sorted() == steady
    and is_quickly_counted(rule, target, before.size)
}

fn turned(ring: [u8], shift: Size) -> Row { ring[ring.size - shift..] + ring[..ring.size - shift] }

// It has several goes, since a busy machine can hold up any one of them.
fn is_quickly_counted(rule: Rule, target: [u8], expected: Size) -> Bool {
  for _ in 0..3 {
    start = Clock.monotonic()
    if rule.count_predecessors(target, :ring).to_u64() != u64(expected) { return false }
    if Clock.monotonic() - start < 1s { return true }
  }

  false
}
