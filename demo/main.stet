// Asks what a knitter would want to know about a rule before using it for a cuff.
import rowrules { Row, Rule, format_row, parse_chart, parse_row }

const yarns = "░█"

fn main() {
  rule = Rule.elementary(110)

  Console.print("Rule 110 can never make:")
  print_rows(rule.shortest_unreachable())

  target = parse_row("░███████░███████", yarns)
  count = rule.count_predecessors(target, :ring)
  Console.print("\n{count} rings lead to {format_row(target, yarns)}, such as:")
  print_rows(rule.predecessors(target, :ring, limit: 3))

  Console.print("\nRings of 14 stitches that keep their shape:")
  for ring in rule.steady_rings(14) {
    Console.print("\nshift {ring.shift}, period {ring.period}")
    print_swatch(rule, ring.cells, height: if ring.shift == 0 { 1 } else { 7 })
  }

  chart = parse_chart("????????????????\n".repeat(4) + "░██░????░██░????", yarns)
  starts = rule.count_starting_rows(chart, :ring)
  Console.print("\n{starts} cast-on rows show ░██░ twice, four rows later, such as:")
  for row in rule.starting_rows(chart, :ring, limit: 1) { print_swatch(rule, row, height: 5) }

  // Each rotation of a ring is another row, but on a tube they all look the same.
  Console.print("\nDesigns of 12 stitches that repeat every four rows under rule 54:")
  tube = parse_chart("????????????\n".repeat(4))
  print_rows(Rule.elementary(54).starting_rows(tube, :ring, repeats: true, distinct_designs: true))

  // A search that runs out of budget fails, so it can't be mistaken for one that found nothing.
  Console.print("\nWith too small a budget:")
  print_rows(rule.shortest_unreachable(budget: 100)) catch rowrules.OutOfBudget(failure) {
    Console.print("  no answer, since {failure}")
  }
}

fn print_rows(rows: [Row]) {
  for row in rows { Console.print("  {format_row(row, yarns)}") }
}

// Prints the fabric that grows from a ring, three times around.
fn print_swatch(rule: Rule, ring: [u8], height: Int) {
  var row = copy ring
  for _ in 0..height {
    Console.print("  {format_row(row, yarns).repeat(3)}")
    row = rule.step(row, :ring)
  }
}
