import big
import random
import rowrules { BadChart, Chart, Edges, OutOfBudget, Row, Rule, format_row, parse_row }
import ./helpers { Sketch, chart, parse_rows }
import ./model
import ./samples { free_chart }

// Asks all three questions, and a ring's designs, and expects each to agree with the full list.
fn expect_rows(rule: Rule, given: Chart, edges: Edges, repeats: Bool, rows: [Row]) {
  expect rule.starting_rows(given, edges, repeats) == rows
  expect rule.starting_rows(given, edges, repeats, limit: 3) == rows.first_items(3)
  expect rule.count_starting_rows(given, edges, repeats).to_u64() == u64(rows.size)
  expect rule.can_fit(given, edges, repeats) == (rows.size > 0)
  if edges is not :ring { return }

  limited = rule.starting_rows(given, edges, repeats, limit: 3, distinct_designs: true)
  designs = model.one_per_design(rows)
  expect rule.starting_rows(given, edges, repeats, distinct_designs: true) == designs
  expect limited == designs.first_items(3)
}

fn expect_fits(rule: Rule, text: Str, edges: Edges, rows: Str, repeats: Bool = false) {
  expect_rows(rule, chart(text), edges, repeats, parse_rows(rows))
}

test "a chart's cells can be given or free, in any row" {
  rule = Rule.elementary(110)
  expect_fits(rule, "??????/011111", :ring, "001011 001101 110101")
  expect_fits(rule, "???0??/0111??", :ring, "001010 001011")
  expect_fits(rule, "1?0", :ring, "100 110")
}

test "the edges apply at every step" {
  rule = Rule.elementary(30)
  expect_fits(rule, "??????/??????/011010", :border(0), "000111")
  expect_fits(rule, "??????/??????/011010", each(:border(1), :ring), "")

  sums = Rule.from_function(3, 2, cells => (cells[0] + cells[1]) % 3)
  expect_fits(sums, "????/?2??/1??0", :border(2), "0202 1112 2022")
  expect_fits(sums, "????/?2??/1??0", :ring, "0201 1110 2022")
}

test "with open edges, a pattern can arise after one step but not after two" {
  rule = Rule.elementary(22)
  expect_fits(rule, "?????????/1010111", :open, "010101001")
  expect_fits(rule, "???????????/?????????/1010111", :open, "")
}

test "a repeating chart's starting row comes back after its last row, or sooner" {
  rule = Rule.elementary(90)
  expect_fits(rule, "??????", :ring, "000000 011011 101101 110110", repeats: true)
  expect_fits(rule, "1?????/0?????", :ring, "100010 101000 110011 111001", repeats: true)
  expect_fits(rule, "1?????/0?????", :border(0), "", repeats: true)

  twice = rule.starting_rows(chart("??????/??????"), :ring, repeats: true)
  expect rule.count_starting_rows(chart("??????/??????"), :ring, repeats: true).to_u64() == 16
  expect twice.size == 16 and rule.still_rings(6).all(ring => twice.has(ring))
}

test "a puzzle has two solutions, until its last row is given" {
  rule = Rule.elementary(30)
  clues = "00010000001".char_list().map(clue => "{clue}???????????/").join("")
  expect_fits(rule, "{clues}0???????????", :ring, "010011010001 011000010001")
  expect_fits(rule, "{clues}001000000011", :ring, "010011010001")
}

fn cuff() -> Chart { free_chart(96, 4) + chart("0110????".repeat(12)) }

test "a cuff's starting rows are counted, though there are far too many to try" {
  rule = Rule.elementary(110)
  expect rule.count_starting_rows(cuff(), :ring).to_u64() == 28005192317169
  expect rule.count_starting_rows(cuff(), :border(0)).to_u64() == 3025154810512
  expect rule.count_starting_rows(free_chart(96, 4), :ring, repeats: true).to_u64() == 5
}

test "ten of a cuff's starting rows are listed, but all of them are too many to pay for" {
  rule = Rule.elementary(110)
  edges = each(:ring, Edges.border(0))
  rows = rule.starting_rows(cuff(), edges, limit: 10)
  expect Set.of(rows).size == 10 and rows.is_sorted()
  expect rows.all(row => model.fits(rule, row, cuff(), edges, false))
  expect rule.can_fit(cuff(), edges)
  expect rule.starting_rows(cuff(), edges) fails OutOfBudget { budget: rowrules.default_budget }
}

test "all three questions about a cuff run out of a small budget" {
  rule = Rule.elementary(110)
  edges = each(:ring, Edges.border(0))
  expect rule.count_starting_rows(cuff(), edges, budget: 100) fails OutOfBudget { budget: 100 }
  expect rule.starting_rows(cuff(), edges, limit: 10, budget: 100) fails OutOfBudget { budget: 100 }
  expect rule.can_fit(cuff(), edges, budget: 100) fails OutOfBudget { budget: 100 }
}

test "a chart whose whole top row is given is checked, though it's too tall to sweep" {
  top = "1" + "0".repeat(19)
  expect_rows(Rule.elementary(110), chart(top) + free_chart(20, 5), :ring, false, [parse_row(top)])
}

test "a tall puzzle is solved if its top row has few free cells" {
  rule = Rule.elementary(110)
  given = chart("????????0111110001") + free_chart(18, 16) + chart("111001001101111101")
  expect rule.count_starting_rows(given, :border(0)).to_u64() == 14
  expect rule.starting_rows(given, :border(0), limit: 3).map(row => format_row(row))
    == ["000000110111110001", "000100110111110001", "000111000111110001"]
  expect_rows(rule, given, :ring, false, [])

  edges = each(:ring, Edges.border(0))
  expect rule.count_starting_rows(given, edges, budget: 100) fails OutOfBudget { budget: 100 }
}

test "so is a ring of 96 cells by 40 rows" {
  rule = Rule.elementary(110)
  ten_free = chart("?".repeat(10) + "0".repeat(86)) + free_chart(96, 39)
  expect rule.count_starting_rows(ten_free, :ring).to_u64() == 1024
  expect rule.starting_rows(ten_free, :ring).size == 1024
  expect rule.starting_rows(ten_free, :ring, distinct_designs: true).size == 513

  eight_free = chart("?".repeat(8) + "0111".repeat(22)) + free_chart(96, 39)
  expect_rows(rule, eight_free, :ring, true, [parse_row("0111".repeat(24))])
}

// test/candidates.stet does this at every height up to 40.
test "the first rows of a free chart are found, though it's too tall to sweep" {
  rule = Rule.elementary(110)
  edges = each(:ring, Edges.border(0))
  ten = model.all_rows(2, 4)[..10].map(ending => List.filled(92, u8(0)) + ending)
  free = free_chart(96, each(9, 24, 25))
  expect rule.can_fit(free, edges)
  expect rule.starting_rows(free, edges, limit: 10) == ten
}

test "so are those of a tall chart with a clue in its last row" {
  rule = Rule.elementary(110)
  edges = each(:ring, Edges.border(0))
  (height, endings) = each((12, "0001 0010 0110"), (20, "0010 0011 0101"))
  given = free_chart(96, height - 1) + chart("?".repeat(94) + "1?")
  expect rule.starting_rows(given, edges, limit: 3)
    == endings.words().map(ending => parse_row("0".repeat(92) + ending))
}

test "a long chart that only gives its second row has that row's predecessors" (sketch: Sketch) {
  rule = sketch.rule()
  var rng = random.new(sketch.seed)
  start = helpers.random_row(rule, 60, edit rng)
  for edges in helpers.all_edges {
    target = rule.step(start, edges)
    given = free_chart(60, 1) + [target.map(cell => some(cell))]
    expect rule.count_starting_rows(given, edges) == rule.count_predecessors(target, edges)
    expect rule.starting_rows(given, edges, limit: 3).all(row => rule.step(row, edges) == target)
  }
}

test "all 256 symbols can be used in a chart" {
  rule = Rule.new(256, 1, List.filled_by(256, symbol => u8(255 - symbol)))
  expect_rows(rule, [[none, 255], [0, none]], :border(255), true, [[255, 255]])
}

test "a count that needs more than 64 bits is exact, and pays for its length" {
  rule = Rule.elementary(30)
  edges = each(:ring, Edges.border(1))
  expect rule.count_starting_rows(free_chart(200, 3), edges) == big.Nat.from_u64(2).pow(200)

  // These take as many links, but only the first has a long count.
  (free, blank) = (free_chart(20_000, 1), chart("0".repeat(20_000)))
  expect rule.count_starting_rows(free, edges, budget: 200_000) fails OutOfBudget { .. }
  expect rule.count_starting_rows(blank, edges, budget: 200_000).to_u64() == 1
}

test "symbols that go round in threes repeat after three rows, and not after two" {
  rule = Rule.new(3, 1, [1, 2, 0])
  count = rule.count_starting_rows(free_chart(50, 3), :ring, repeats: true)
  expect "{count}" == "717897987691852588770249"
  expect rule.count_starting_rows(free_chart(50, 2), :ring, repeats: true).is_zero()
  expect rule.starting_rows(chart("??/??/??"), :ring, repeats: true, distinct_designs: true)
    == parse_rows("00 01 02 11 12 22")
}

type Height = Int where 1 <= it <= 5

test "any short chart's starting rows agree with the model" (sketch: Sketch, height: Height) {
  rule = sketch.rule()
  var rng = random.new(sketch.seed)
  expect_as_in_model(rule, 1 + rng.below(if rule.symbols == 2 { 9 } else { 6 }), height, edit rng)
}

test "every elementary rule's starting rows agree with the model" {
  var rng = random.new(1)
  for number in 0..256 {
    expect_as_in_model(Rule.elementary(u8(number)), 9, 1 + rng.below(4), edit rng)
  }
}

test "charts that are just wide enough to be swept agree with the model" {
  set_time_limit(120s)
  var rng = random.new(2)
  for (width, height) in [(2, 5), (2, 6), (3, 3), (3, 4), (4, 2), (4, 3)] {
    for left in 0..width {
      rule = Rule.from_function(2, width, _ => u8(rng.below(2)), left)
      for size in 10..=13 {
        expect_as_in_model(rule, size, height, edit rng)

        // Clues in the top row can make it cheaper to try each candidate.
        expect_as_in_model(rule, size, height, edit rng, is_top_free: true)
      }
    }
  }
}

fn expect_as_in_model(
  rule: Rule,
  size: Int,
  height: Int,
  edit rng: random.Rng,
  is_top_free: Bool = false,
) {
  for edges in helpers.all_edges {
    start = helpers.random_row(rule, size, edit rng)
    var given = helpers.chart_from(rule, start, edges, height, 1 + rng.below(8), edit rng)
    if is_top_free { given[0] = free_chart(size, 1)[0] }

    // One clue is drawn by itself, so that sometimes nothing fits.
    down = rng.below(given.size)
    at = rng.below(given[down].size)
    given[down][at] = u8(rng.below(rule.symbols))

    for repeats in [false, true] {
      if repeats and edges is :open { continue }
      expect_rows(rule, given, edges, repeats, model.starting_rows(rule, given, edges, repeats))
    }
  }
}

test "any budget gives a chart's whole answer or none of it" {
  rule = Rule.elementary(110)
  given = chart(each("??/?1/??", "?????/?1???"))  // The first is tried, and the second is swept.
  edges = each(Edges.ring, :border(1))
  helpers.expect_all_or_nothing(budget => rule.count_starting_rows(given, edges, budget: budget))
  helpers.expect_all_or_nothing(budget => rule.starting_rows(given, edges, budget: budget))
  helpers.expect_all_or_nothing(budget => rule.can_fit(given, edges, budget: budget))
}

fn expect_refused(given: Chart, edges: Edges, reason: BadChart, repeats: Bool = false) {
  rule = Rule.elementary(110)
  for budget in [0, rowrules.default_budget] {
    expect refusal(() => rule.count_starting_rows(given, edges, repeats, budget)) == reason
    expect refusal(() => rule.starting_rows(given, edges, repeats, budget: budget)) == reason
    expect refusal(() => rule.can_fit(given, edges, repeats, budget)) == reason
  }
}

fn refusal<T>(search: fn() -> T fails BadChart | OutOfBudget) -> BadChart? {
  _ = search() catch BadChart(reason) { return reason }
  none
}

test "a chart that makes no sense is refused, whatever the budget" {
  expect_refused([], :ring, :no_rows)
  expect_refused([[]], :ring, :empty_row(0))
  expect_refused([[none, none], []], :open, :empty_row(1))
  expect_refused(chart("????/???"), :ring, :wrong_length(1))
  expect_refused(chart("???/???/????"), :border(0), :wrong_length(2))
  expect_refused(chart("????/????"), :open, :wrong_length(1))
  expect_refused(chart("???/?/?"), :open, :wrong_length(2))
  expect_refused(chart("???/?2?"), :ring, :unknown_symbol_at(1, 1))
  expect_refused(chart("??2/???"), :ring, :unknown_symbol_at(0, 2))
  expect_refused(chart("?"), :border(2), :unknown_border)
  expect_refused(chart("????/??"), :open, :repeats_with_open_edges, repeats: true)
  expect "{BadChart.unknown_symbol_at(0, 2)}" == "cell 2 of row 0 has an unknown symbol"
}

test "a chart with several faults is refused for the first, with its rows before its edges" {
  expect_refused(chart("?2/???"), :border(2), :unknown_symbol_at(0, 1))
  expect_refused(chart("??/2??"), :border(2), :wrong_length(1))
  expect_refused(chart("???/???"), :open, :wrong_length(1), repeats: true)
}
