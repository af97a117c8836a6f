// Inputs that the tests, the scripts in test/ and the benchmark share. A program can't import a
// .tests file, so these aren't in helpers.tests.
import rowrules { Chart, Rule }

// Returns a chart that every row of this size fits, unless it has to repeat. With open edges, each
// row has `lost` fewer cells than the one above.
pub fn free_chart(size: Int, height: Int, lost: Int = 0) -> Chart {
  List.filled_by(height, down => List<u8?>.filled(size - down * lost, none))
}

// Returns a chart whose only clue is a 1 in its last row, twelfth from the right. Under
// `unchanging(2)`, the first row that fits it has 2,048 candidates before it.
pub fn late_clue(size: Int, height: Int) -> Chart {
  var chart = free_chart(size, height)
  chart[height - 1][size - 12] = 1
  chart
}

// Returns the rule that leaves each cell as it is.
pub fn unchanging(symbols: Int, width: Int = 3) -> Rule {
  Rule.from_function(symbols, width, cells => cells[(width - 1) / 2])
}
