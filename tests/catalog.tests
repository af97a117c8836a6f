import rowrules { BadRow, OutOfBudget, Rule, SteadyRing }
import ./helpers { Sketch }
import ./model

test "on a road of four cells, cars drive right and a jam's gap moves left" {
  expect Rule.elementary(184).steady_rings(4) == [
    SteadyRing { cells: [0, 0, 0, 0], shift: 0, period: 1 },
    SteadyRing { cells: [1, 1, 1, 1], shift: 0, period: 1 },
    SteadyRing { cells: [0, 0, 0, 1], shift: 1, period: 4 },
    SteadyRing { cells: [0, 1, 0, 1], shift: 1, period: 2 },
    SteadyRing { cells: [0, 1, 1, 1], shift: -1, period: 4 },
  ]
}

test "any small rule's steady rings agree with the model" (sketch: Sketch) {
  rule = sketch.rule()
  for size in 1..=6 {
    expect rule.steady_rings(size) == model.steady_rings(rule, size)
  }
}

test "every elementary rule's steady rings agree with the model" {
  for number in 0..256 {
    rule = Rule.elementary(u8(number))
    for size in 7..=8 {
      expect rule.steady_rings(size) == model.steady_rings(rule, size)
    }
  }
}

test "rings that shift by five cells are listed too" {
  rule = Rule.elementary(90)
  rings = rule.steady_rings(14)
  expect rings.size == 11
  expect rings == model.steady_rings(rule, 14)
}

// test/readme.stet checks this size under every elementary rule.
test "all the designs of 21 cells are within the default budget" {
  expect Rule.elementary(204).steady_rings(21).size == 99_880
}

test "any budget gives all the steady rings or none" {
  helpers.expect_all_or_nothing(budget => Rule.elementary(30).steady_rings(7, budget))
}

test "all the shifts share one budget" {
  rule = Rule.elementary(30)
  for shift in 0..7 { _ = rule.shifting_rings(7, shift, budget: 1000) }
  expect rule.steady_rings(7, budget: 1000) fails OutOfBudget { budget: 1000 }
}

test "a ring with no cells is refused" {
  expect Rule.elementary(30).steady_rings(0) fails BadRow.too_short
}
