// Checks that the default budget covers the sizes that README.md gives, by reading them from it.
// The other scripts here check its promises about cuffs, puzzles, candidates and short rings.
import big
import io
import rowrules { Edges, OutOfBudget, Rule }
import /tests/samples { free_chart, unchanging }

fn main() -> u8 {
  readme = io.read("README.md").into_text() else panic("README.md is text")
  results = [check_steady_rings(readme), check_long_ring(readme), check_chart_table(readme)]
  if results.has(false) { 1 } else { 0 }
}

// Returns the first number that follows some words.
fn number_after(readme: Str, words: Str) -> Size {
  rest = readme.cut_text(words).1 else panic("README.md no longer says \"{words}\"")
  for word in rest.words() {
    if word.to_int() is some(number) { return number }
  }

  panic("README.md has no number after \"{words}\"")
}

fn check_steady_rings(readme: Str) -> Bool {
  largest = number_after(readme, "elementary rule's steady rings")
  for number in 0..256 {
    for size in 1..=largest {
      _ = Rule.elementary(u8(number)).steady_rings(size) catch OutOfBudget(_) {
        Log.line("rule {number}'s steady rings of {size} cells are out of budget")
        return false
      }
    }
  }

  true
}

// A search that runs out of budget ends the script with its failure.
fn check_long_ring(readme: Str) -> Bool {
  ring = List.filled(number_after(readme, "only covers rings of"), u8(15))
  unchanging(16).predecessors(ring, :ring) == [ring]
}

fn check_chart_table(readme: Str) -> Bool {
  from_heading = readme.cut_text("| Rows | 2 symbols, ring").1 else panic("the table has gone")
  var is_right = true
  for line in from_heading.cut_text("\n\n").0.lines()[2..] {
    columns = line.trim_chars("|").split('|').list()
    height = number_in(columns[0])
    for at, entry in columns[1..] {
      all_edges: List<Edges> = if at % 2 == 0 {
        [:ring]
      } else if entry.contains("with a border") {
        [:border(0)]
      } else {
        [:border(0), :open]
      }

      for edges in all_edges {
        is_right = is_counted(2 + at / 2, number_in(entry), height, edges) and is_right
      }
    }
  }

  is_right
}

fn number_in(entry: Str) -> Size {
  entry.trim().cut(' ').0.replace(",", "").to_int() else panic("\"{entry}\" has no number")
}

fn is_counted(symbols: Int, size: Size, height: Size, edges: Edges) -> Bool {
  free = free_chart(size, height, lost: if edges is :open { 2 } else { 0 })
  count = unchanging(symbols).count_starting_rows(free, edges) catch OutOfBudget(_) {
    Log.line("{size} cells by {height} rows are out of budget, with {symbols} symbols and {edges}")
    return false
  }

  count == big.Nat.from_u64(u64(symbols)).pow(size)
}
