// charts.tests also compares each of its rings' designs with the model's.
import rowrules { BadChart, Chart, Edges, Limit, OutOfBudget, Rule, format_row }
import ./helpers { chart }
import ./samples { free_chart }

// Returns a ring's designs, with spaces between them.
fn designs(
  rule: Rule,
  given: Chart,
  repeats: Bool = false,
  limit: Limit = rowrules.no_limit,
  budget: Size = rowrules.default_budget,
) -> Text {
  rows = rule.starting_rows(given, :ring, repeats, limit, budget, distinct_designs: true)
  rows.map(row => format_row(row)).join(" ")
}

test "each design is listed once, but only if that's asked for" {
  rule = Rule.elementary(90)
  twice = chart("??????/??????")
  expect designs(rule, chart("??????"), repeats: true) == "000000 011011"
  expect designs(rule, twice, repeats: true) == "000000 000101 001111 011011"
  expect rule.starting_rows(twice, :ring, repeats: true).size == 16
  expect rule.count_starting_rows(twice, :ring, repeats: true).to_u64() == 16
}

test "a limit counts designs" {
  (rule, given) = (Rule.elementary(54), free_chart(12, 4))
  ten = "000000000000 000001000001 000001000101 000001010001 000100010001 "
    + "000101000101 000111000111 000111011111 000111110111 001100110011"
  twelve = "{ten} 011101110111 011111011111"
  expect designs(rule, given, repeats: true) == twelve
  expect designs(rule, given, repeats: true, limit: 10) == ten
  expect designs(rule, given, repeats: true, limit: 20) == twelve
}

test "a mirror image is another design" {
  rule = Rule.elementary(110)
  expect designs(rule, chart("????")) == "0000 0001 0011 0101 0111 1111"
  expect designs(rule, chart("?")) == "0 1"

  six = designs(rule, chart("??????"))
  expect six.words().count() == 14 and six.contains("001011") and six.contains("001101")
}

test "a later row's clues choose among the designs" {
  rule = Rule.elementary(110)
  expect designs(rule, chart("??????/111111")) == "010101 011011"
  expect designs(rule, chart("?????/01010")) == ""

  sums = Rule.from_function(3, 2, cells => (cells[0] + cells[1]) % 3)
  expect designs(sums, chart("????/1111")) == "0101 2222"
}

test "if clues rule out a design's first rotation, it's shown by the first that fits" {
  rule = Rule.elementary(110)
  expect designs(rule, chart("1?0")) == "100 110"
  expect designs(rule, chart("1???")) == "1000 1001 1010 1011 1111"

  // The last of these fits only as it stands, and not as 010111.
  expect designs(rule, chart("??????/011111")) == "001011 001101 110101"

  // The order is that of the rows shown, though 1100 is a rotation of 0011 and 1010 of 0101.
  expect designs(rule, chart("1??0")) == "1000 1010 1100 1110"
  expect designs(rule, chart("1??0"), limit: 2) == "1000 1010"
}

test "a cuff's designs are listed on the default budget, but not on a small one" {
  rule = Rule.elementary(110)
  (four, five) = (free_chart(96, 4), free_chart(96, 5))
  endings = "000000 000001 000011 000101 000111 001001 001011 001101 001111 010001"
  ten = endings.words().map(ending => "0".repeat(90) + ending).join(" ")
  expect designs(rule, four, repeats: true) == "0".repeat(96) + " " + "0111".repeat(24)
  expect designs(rule, five, limit: 10) == ten
  expect designs(rule, four, repeats: true, budget: 100) fails OutOfBudget { budget: 100 }
  expect designs(rule, five, limit: 10, budget: 100) fails OutOfBudget { budget: 100 }
}

test "a search for designs stops when it has enough, however wide the ring" {
  expect designs(Rule.elementary(110), free_chart(19_000, 2), limit: 10).words().count() == 10
}

test "any budget gives all of a chart's designs or none of them" {
  rule = Rule.elementary(110)
  given = chart(each("??/??/??", "?????/?1???"))  // The first is tried, and the second is swept.
  helpers.expect_all_or_nothing(budget => designs(rule, given, budget: budget))
}

test "only a ring has designs, whatever the budget" {
  rule = Rule.elementary(110)
  (edges, budget) = (each(Edges.border(0), :open), each(0, rowrules.default_budget))
  expect rule.starting_rows(
    chart("????"),
    edges,
    budget: budget,
    distinct_designs: true,
  ) fails BadChart.designs_without_ring

  // A fault in the chart is named first.
  expect rule.starting_rows(
    chart("?2??"),
    edges,
    budget: budget,
    distinct_designs: true,
  ) fails BadChart.unknown_symbol_at(0, 1)
  expect "{BadChart.designs_without_ring}" == "only a ring can be listed with distinct designs"
}

test "edges that make no sense are named before the lack of a ring" {
  (rule, given) = (Rule.elementary(110), chart("???"))
  expect rule.starting_rows(given, :border(2), distinct_designs: true) fails BadChart.unknown_border
  expect rule.starting_rows(
    given,
    :open,
    repeats: true,
    distinct_designs: true,
  ) fails BadChart.repeats_with_open_edges
}
