// A slow, plain version of the package, written from SPEC.md. It has no graph, and calls none of
// the package's functions, so that no slip can be in both. It only reads a Rule's fields.
import rowrules { Chart, Edges, Row, Rule, SteadyRing }

// Returns every row of this size, in dictionary order.
pub fn all_rows(symbols: Int, size: Int) -> List<Row> {
  if size == 0 { return [[]] }
  all_rows(symbols, size - 1).flat_map(row => List.filled_by(symbols, last => row + [u8(last)]))
}

pub fn step(rule: Rule, row: [u8], edges: Edges) -> Row {
  List.filled_by(row.size, at => at).filter_map(at => next_symbol(rule, row, at, edges))
}

// Returns none if the cell's window reaches an unknown cell.
fn next_symbol(rule: Rule, row: [u8], at: Int, edges: Edges) -> u8? {
  var entry = 0
  for place in 0..rule.width {
    cell = try cell_at(row, at - rule.left + place, edges)
    entry += Int(cell) * rule.symbols.pow(rule.width - 1 - place)
  }

  rule.table[entry]
}

fn cell_at(row: [u8], at: Int, edges: Edges) -> u8? {
  if 0 <= at < row.size { return row[at] }

  match edges {
    :open => none
    :ring => cell_at(row, if at < 0 { at + row.size } else { at - row.size }, edges)
    :border(symbol) => symbol
  }
}

// Steps every row, and files it under the row of `size` cells that it leads to.
pub fn predecessors_by_target(rule: Rule, size: Int, edges: Edges) -> Map<Row, List<Row>> {
  var found = Map.of(all_rows(rule.symbols, size), target => (target, List<Row>()))
  for row in all_rows(rule.symbols, if edges is :open { size + rule.width - 1 } else { size }) {
    found.get_or_insert(step(rule, row, edges), []).push(row)
  }

  found
}

// Returns an empty list if every pattern of up to `up_to` cells has a predecessor.
pub fn shortest_unreachable(rule: Rule, up_to: Int) -> List<Row> {
  for size in 1..=up_to {
    made = Set.of(all_rows(rule.symbols, size + rule.width - 1).map(row => step(rule, row, :open)))
    missing = all_rows(rule.symbols, size).filter(pattern => not made.has(pattern))
    if not missing.is_empty() { return missing }
  }

  []
}

// Moves every cell to the right.
pub fn turned(ring: [u8], shift: Int) -> Row {
  cut = ring.size - shift.floor_mod(ring.size)
  ring[cut..] + ring[..cut]
}

pub fn shifting_rings(rule: Rule, size: Int, shift: Int) -> List<Row> {
  all_rows(rule.symbols, size).filter(ring => step(rule, ring, :ring) == turned(ring, shift))
}

pub fn steady_rings(rule: Rule, size: Int) -> List<SteadyRing> {
  shifts =
    List.filled_by(2 * size + 1, at => at - size).sorted_by(shift => (shift.abs(), shift < 0))
  rings = all_rows(rule.symbols, size).filter_map(cells => {
    next = step(rule, cells, :ring)
    shift = try shifts.first_where(move => turned(cells, move) == next)
    if shifts.any(move => turned(cells, move) < cells) { return none }

    period = try shifts.first_where(move => move > 0 and turned(cells, move) == cells)
    SteadyRing { cells, shift, period }
  })

  rings.sorted_by(ring => (ring.shift.abs(), ring.shift < 0))
}

pub fn fits(rule: Rule, start: [u8], chart: Chart, edges: Edges, repeats: Bool) -> Bool {
  var row = copy start
  for given in chart {
    if row.size != given.size { return false }
    for at, cell in given {
      if cell is some(symbol) and symbol != row[at] { return false }
    }

    row = step(rule, row, edges)
  }

  not repeats or row == start
}

pub fn starting_rows(rule: Rule, chart: Chart, edges: Edges, repeats: Bool) -> List<Row> {
  all_rows(rule.symbols, chart[0].size).filter(row => fits(rule, row, chart, edges, repeats))
}

// Keeps each of these rings unless they include a rotation of it that comes before it.
pub fn one_per_design(rings: [Row]) -> List<Row> {
  given = Set.of(rings)
  rings.filter(ring => not rotations(ring).any(other => other < ring and given.has(other)))
}

pub fn rotations(ring: [u8]) -> List<Row> {
  List.filled_by(ring.size, shift => turned(ring, shift))
}
