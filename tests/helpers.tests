// Makes the tests' inputs, and checks what several searches have in common. Unlike the model, these
// may call the package.
import random
import rowrules { Chart, Edges, OutOfBudget, Row, Rule }
import ./model

// What a generated test draws in order to make a rule.
pub data Sketch { symbols: FewSymbols, width: ShortWidth, seed: u64 }

pub type FewSymbols = Int where 2 <= it <= 3
pub type ShortWidth = Int where 1 <= it <= 4

pub fn Sketch.rule(self) -> Rule {
  var rng = random.new(@seed)
  table = List.filled_by(@symbols.pow(@width), _ => u8(rng.below(@symbols)))
  Rule.new(@symbols, @width, table, rng.below(@width))
}

pub const all_edges: List<Edges> = [:open, :ring, :border(0), :border(1)]

// Returns a chart of what follows from a row, with about one cell in `sparseness` given. It has
// fewer rows than `height` if open edges leave no cells for more.
pub fn chart_from(
  rule: Rule,
  start: [u8],
  edges: Edges,
  height: Int,
  sparseness: Int,
  edit rng: random.Rng,
) -> Chart {
  var chart = Chart(), row = copy start
  while chart.size < height and not row.is_empty() {
    chart.push(row.map(cell => if rng.below(sparseness) == 0 { cell } else { none }))
    row = model.step(rule, row, edges)
  }

  chart
}

pub fn random_row(rule: Rule, size: Int, edit rng: random.Rng) -> Row {
  List.filled_by(size, _ => u8(rng.below(rule.symbols)))
}

// Reads rows that have spaces between them.
pub fn parse_rows(text: Str) -> List<Row> { text.words().map(row => rowrules.parse_row(row)) }

// Reads a chart that has a slash for each line break.
pub fn chart(text: Str) -> Chart { rowrules.parse_chart(text.replace("/", "\n")) }

// Whether `chosen` has as many of `rows` as the limit allows, in the same order, and nothing else.
pub fn is_selection(chosen: [Row], rows: [Row], limit: Int) -> Bool {
  chosen.size == min(rows.size, limit) and chosen == rows.filter(row => chosen.has(row))
}

// Raises a search's budget from 0. It has to report each one as used up, until it gives the same
// answer as it does with plenty.
pub fn expect_all_or_nothing<T: Equal, E>(search: fn(Size) -> T fails E | OutOfBudget) {
  whole = search(rowrules.default_budget)
  for budget in 0..=rowrules.default_budget {
    answer = search(budget) catch OutOfBudget(failure) {
      expect failure.budget == budget
      continue
    }

    expect budget > 0 and answer == whole
    return
  }
}
