// Checks that the default budget covers the sizes that README.md gives, and runs out where it says,
// by reading the figures from it. The other scripts here check its promises about cuffs, puzzles,
// candidates and short rings.
import big
import io
import rowrules { Edges, OutOfBudget, Rule }
import /tests/samples { free_chart, late_clue, unchanging }

fn main() -> u8 {
  readme = io.read("README.md").into_text() else panic("README.md is text")
  results = [
    check_steady_rings(readme),
    check_long_ring(readme),
    check_mirror(readme),
    check_chart_table(readme),
    check_taller_chart(readme),
  ]
  if results.has(false) { 1 } else { 0 }
}

// Returns the first number that follows some words.
fn number_after(readme: Str, words: Str) -> Size {
  rest = readme.cut_text(words).1 else panic("README.md no longer says \"{words}\"")
  for word in rest.words() {
    if word.replace(",", "").to_int() is some(number) { return number }
  }

  panic("README.md has no number after \"{words}\"")
}

fn check_steady_rings(readme: Str) -> Bool {
  largest = number_after(readme, "elementary rule's steady rings")
  for number in 0..256 {
    for size in 1..=largest {
      _ = Rule.elementary(u8(number)).steady_rings(size) catch OutOfBudget(_) {
        Log.line("rule {number}'s steady rings of {size} cells are out of budget")
        return false
      }
    }
  }

  true
}

// A search that runs out of budget ends the script with its failure.
fn check_long_ring(readme: Str) -> Bool {
  ring = List.filled(number_after(readme, "only covers rings of"), u8(15))
  unchanging(16).predecessors(ring, :ring) == [ring]
}

// Every pattern can arise under rule 30, and so under four steps of it.
fn check_mirror(readme: Str) -> Bool {
  rule = Rule.from_function(2, 9, cells => after_rule_30(cells))
  mirror = Rule.from_function(2, 9, cells => after_rule_30(cells.reversed()))
  enough = number_after(readme, "though a budget of") * 1_000_000
  enough_for_mirror = number_after(readme, "The mirror image needs")
  is_right = runs_out(() => rule.shortest_unreachable())
    and rule.shortest_unreachable(budget: enough).is_empty()
    and mirror.shortest_unreachable(budget: enough_for_mirror).is_empty()
  if not is_right {
    Log.line("wrong for four steps of rule 30, or for their mirror image")
  }

  is_right
}

// Steps a window until it has one cell left.
fn after_rule_30(window: [u8]) -> u8 {
  var row = copy window
  for _ in 0..window.size / 2 {
    row = List.filled_by(row.size - 2, at => row[at] ^ (row[at + 1] | row[at + 2]))
  }

  row[0]
}

fn check_taller_chart(readme: Str) -> Bool {
  size = number_after(readme, "changes nothing, and a ring of")
  shorter = late_clue(size, number_after(readme, "runs out on a sweep at"))
  taller = late_clue(size, number_after(readme, "but answers at"))
  rule = unchanging(2)
  is_right = runs_out(() => rule.can_fit(shorter, :ring)) and rule.can_fit(taller, :ring)
  if not is_right {
    Log.line("wrong for the chart that runs out where a taller one doesn't")
  }

  is_right
}

fn runs_out<T, E>(search: fn() -> T fails E | OutOfBudget) -> Bool {
  _ = search() catch OutOfBudget(_) { return true }
  false
}

fn check_chart_table(readme: Str) -> Bool {
  from_heading = readme.cut_text("| Rows | 2 symbols, ring").1 else panic("the table has gone")
  var is_right = true
  for line in from_heading.cut_text("\n\n").0.lines()[2..] {
    columns = line.trim_chars("|").split('|').list()
    height = number_in(columns[0])
    for at, entry in columns[1..] {
      all_edges: List<Edges> = if at % 2 == 0 {
        [:ring]
      } else if entry.contains("with a border") {
        [:border(0)]
      } else {
        [:border(0), :open]
      }

      for edges in all_edges {
        is_right = is_counted(2 + at / 2, number_in(entry), height, edges) and is_right
      }
    }
  }

  is_right
}

fn number_in(entry: Str) -> Size {
  entry.trim().cut(' ').0.replace(",", "").to_int() else panic("\"{entry}\" has no number")
}

fn is_counted(symbols: Int, size: Size, height: Size, edges: Edges) -> Bool {
  free = free_chart(size, height, lost: if edges is :open { 2 } else { 0 })
  count = unchanging(symbols).count_starting_rows(free, edges) catch OutOfBudget(_) {
    Log.line("{size} cells by {height} rows are out of budget, with {symbols} symbols and {edges}")
    return false
  }

  count == big.Nat.from_u64(u64(symbols)).pow(size)
}
