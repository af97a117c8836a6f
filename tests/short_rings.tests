// Rings that have few possible rows, under rules with far too many windows to link up.
import rowrules { Rule, SteadyRing }
import ./helpers { parse_rows }
import ./samples { unchanging }

test "a ring of four cells is solved under a rule of width 13" {
  rule = unchanging(2, 13)
  expect rule.predecessors([0; 4], :ring) == [[0, 0, 0, 0]]
  expect rule.still_rings(4).size == 16
  expect rule.shifting_rings(4, 2) == parse_rows("0000 0101 1010 1111")
  expect rule.steady_rings(4).size == 6
}

test "so is a ring of two cells under a rule of 8 symbols" {
  rule = unchanging(8, 5)
  expect rule.predecessors([0, 0], :ring) == [[0, 0]]
  expect rule.still_rings(2).size == 64
}

test "any budget gives a short ring's whole answer or none of it" {
  rule = unchanging(2, 13)
  helpers.expect_all_or_nothing(budget => rule.predecessors([0, 1, 1], :ring, budget: budget))
  helpers.expect_all_or_nothing(budget => rule.steady_rings(3, budget))
}

// Eight steps of rule 110, as one rule of width 17.
fn eight_steps() -> Rule {
  one_step = Rule.elementary(110)
  var table = one_step.table
  for width in 5..=17 by 2 {
    half = table.size
    table = List.filled_by(1 << width, window => {
      one_step.table[4 * table[window / 4] + 2 * table[window / 2 % half] + table[window % half]]
    })
  }

  Rule.new(2, 17, table)
}

test "several steps can be taken as one wide rule" {
  rule = eight_steps()
  expect rule.predecessors([0; 4], :ring) == parse_rows("0000 0101 1010 1111")
  expect rule.predecessors([0, 1, 1, 1], :ring) == parse_rows("0001 0111 1100")
  expect rule.count_predecessors([0; 4], :ring).to_u64() == 4
  expect rule.count_predecessors([0, 1, 1, 1], :ring).to_u64() == 3
  expect rule.count_predecessors([0; 10], :ring).to_u64() == 104
  expect not rule.can_reach([0, 1, 0, 1], :ring)
  expect rule.still_rings(4) == parse_rows("0000 0111 1011 1101 1110")
  expect rule.steady_rings(4) == [
    SteadyRing { cells: [0, 0, 0, 0], shift: 0, period: 1 },
    SteadyRing { cells: [0, 1, 1, 1], shift: 0, period: 4 },
  ]
}
