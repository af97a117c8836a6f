// Checks that the default budget covers a cuff and a puzzle, at their most costly.
//
// A chart's shape sets the price of every pass. So a count costs the most when everything fits,
// which makes its sums the longest, and a list when its rows come last or there are none. A
// list of designs also pays for the rotations that it passes over.
import big
import rowrules { Edges, Rule }
import /tests/samples { free_chart, unchanging }

const closed_edges: List<Edges> = [:ring, :border(0), :border(1)]

fn main() -> u8 {
  var is_right = true
  for edges in closed_edges {
    is_right = check(96, 5, edges, false) and check(96, 4, edges, true) and is_right
    for height in 1..=30 {
      is_right = check(12, height, edges, false) and check(12, height, edges, true) and is_right
    }
  }

  // With open edges, either the top row or the bottom one could be the one that has 96 cells.
  is_right = check(96, 5, :open, false) and check(104, 5, :open, false) and is_right

  // Narrower cuffs, on each side of where trying every row gives way to sweeping.
  is_right = check(16, 5, :ring, false) and check(17, 5, :ring, false) and is_right

  is_right = check_few_designs() and is_right

  if is_right { 0 } else { 1 }
}

// A search that runs out of budget ends the script with its failure.
fn check(size: Int, height: Int, edges: Edges, repeats: Bool) -> Bool {
  rule = unchanging(2)
  lost = if edges is :open { 2 } else { 0 }
  free = free_chart(size, height, lost)

  var late = copy free
  for at in 0..8 { late[0][at] = 1 }

  // That leaves a puzzle with 16 rows, which are only nine designs.
  designs = if size == 12 { 9 } else { 10 }

  var impossible = copy free
  impossible[0][size / 2] = 0
  impossible[height - 1][size / 2 - (height - 1) * lost / 2] = 1

  is_right = rule.count_starting_rows(free, edges, repeats) == big.Nat.from_u64(2).pow(size)
    and rule.starting_rows(late, edges, repeats, limit: 10).size == 10
    and rule.can_fit(impossible, edges, repeats) == (height == 1)
    and (edges is not :ring
      or rule.starting_rows(late, edges, repeats, limit: 10, distinct_designs: true).size
        == designs)
  if not is_right {
    Log.line("wrong for {size} by {height}, with {edges} and repeats {repeats}")
  }

  is_right
}

// This cuff has too few designs to fill the list, so the search has to go through all of its rows.
fn check_few_designs() -> Bool {
  rule = Rule.elementary(154)
  free = free_chart(96, 4)
  designs = rule.starting_rows(free, :ring, repeats: true, limit: 10, distinct_designs: true)
  rotations = designs.flat_map(row => List.filled_by(96, cut => row[cut..] + row[..cut]))
  is_right = Set.of(rotations) == Set.of(rule.starting_rows(free, :ring, repeats: true))
  if not is_right { Log.line("wrong designs for a repeating cuff") }

  is_right
}
