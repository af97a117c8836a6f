// Times each call on a large input, or until the default budget runs out.
import random
import rowrules { Edges, OutOfBudget, Rule }
import /tests/samples { free_chart }

fn main() {
  var rng = random.new(1)
  rule = Rule.elementary(110)
  long_row = rule.step(List.filled_by(1_000_000, _ => u8(rng.below(2))), :ring)
  wide = Rule.from_function(2, 9, _ => u8(rng.below(2)))
  wide_ring = wide.step(long_row[..200], :ring)

  report(
    "bits in the count for 100,000 cells",
    () => rule.count_predecessors(long_row[..100_000], :open).bit_length(),
  )
  report(
    "bits in the count for a ring of 200, width 9",
    () => wide.count_predecessors(wide_ring, :ring).bit_length(),
  )
  report(
    "ten predecessors of a million cells",
    () => rule.predecessors(long_row, :ring, limit: 10).size,
  )
  report(
    "all predecessors of 21 blanks",
    () => Rule.elementary(0).predecessors([0; 21], :ring).size,
  )
  report("still rings of a million cells", () => Rule.elementary(30).still_rings(1_000_000).size)
  for size in [32, 64] {
    report("steady rings of {size} cells", () => Rule.elementary(30).steady_rings(size).size)
  }

  for (symbols, width) in [
    (2, 5),
    (2, 6),
    (2, 7),
    (2, 9),
    (3, 3),
    (4, 3),
    (5, 3),
    (16, 2),
    (256, 2),
  ] {
    other = Rule.from_function(symbols, width, _ => u8(rng.below(symbols)))
    report("unreachable, {symbols} symbols, width {width}", () => other.shortest_unreachable().size)
  }

  for (size, height) in [
    (96, 5),
    (96, 6),
    (96, 8),
    (96, 9),
    (12, 30),
    (15, 30),
    (16, 30),
    (20_000, 2),
  ] {
    free = free_chart(size, height)
    for edges in [Edges.ring, Edges.border(0)] {
      report(
        "bits in the count for a chart of {size} by {height}, {edges}",
        () => rule.count_starting_rows(free, edges).bit_length(),
      )
    }
  }
}

fn report<E>(title: Str, call: fn() -> Int fails E | OutOfBudget) {
  start = Clock.monotonic()
  answer = ("{call()}") catch OutOfBudget(_) { "out of budget" }
  Console.print("{title}: {answer}, in {(Clock.monotonic() - start).ms()} ms")
}
