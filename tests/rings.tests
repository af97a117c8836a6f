import rowrules { BadRow, OutOfBudget, Rule }
import ./helpers { Sketch, parse_rows }
import ./model

test "under majority rule, a ring is still unless it has a lone cell" {
  expect Rule.elementary(232).still_rings(4)
    == [[0, 0, 0, 0], [0, 0, 1, 1], [0, 1, 1, 0], [1, 0, 0, 1], [1, 1, 0, 0], [1, 1, 1, 1]]
}

test "a positive shift is to the right, which is how a lone car drives under rule 184" {
  traffic = Rule.elementary(184)
  expect traffic.shifting_rings(4, 1).has([0, 1, 0, 0])
  expect not traffic.shifting_rings(4, -1).has([0, 1, 0, 0])
}

test "any small rule's rings agree with the model, for any shift" (sketch: Sketch, shift: Int) {
  for size in 1..=6 { expect_as_in_model(sketch.rule(), size, shift) }
}

test "every elementary rule's rings agree with the model, for shifts far beyond the window" {
  for number in 0..256 {
    for shift in -4..=4 { expect_as_in_model(Rule.elementary(u8(number)), 9, shift) }
  }
}

test "the most extreme shifts go round the ring like any other" {
  expect_as_in_model(Rule.elementary(30), 7, each(Int.min_value(), Int.max_value()))
}

fn expect_as_in_model(rule: Rule, size: Size, shift: Int) {
  rings = model.shifting_rings(rule, size, shift)
  expect rule.shifting_rings(size, shift) == rings
  expect helpers.is_selection(rule.shifting_rings(size, shift, limit: 2), rings, 2)
}

test "a limit always picks the same rings" {
  expect Rule.elementary(204).still_rings(4, limit: 3) == parse_rows("0000 0010 0100")
}

test "long still rings are found without trying every ring" {
  // Rule 90 only keeps the blank ring and the three rotations of 011011...
  expect Rule.elementary(90).still_rings(3000).size == 4
  expect Rule.elementary(90).still_rings(3001).size == 1
}

test "a search that takes thousands of guesses lists every ring" {
  // Rule 204 changes nothing, so a ring moves half way round only if its two halves are the same.
  expect Rule.elementary(204).shifting_rings(28, 14)
    == model.all_rows(2, 14).map(half => half + half)
}

test "any budget gives all the rings or none" {
  shift = each(0..7)
  helpers.expect_all_or_nothing(
    budget => Rule.elementary(30).shifting_rings(7, shift, budget: budget)
  )
}

test "the search for still rings keeps to its budget too" {
  helpers.expect_all_or_nothing(budget => Rule.elementary(232).still_rings(6, budget: budget))
}

test "a ring that's too large for memory just runs out of budget" {
  expect Rule.elementary(30).shifting_rings(1 << 56, each(0, 5, -5)) fails OutOfBudget { .. }
}

test "a ring with no cells is refused" {
  expect Rule.elementary(30).still_rings(0) fails BadRow.too_short
}
