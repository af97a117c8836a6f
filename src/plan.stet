// Chooses how to solve a chart, which nothing else has a say in.
//
// Trying each candidate (candidates.stet) works for any chart, but each free cell in the top row
// multiplies its price. A sweep (sweep.stet) needs a wide chart, and each row multiplies its price.
//
// Both give the same answer, so the choice only decides what that costs. It never looks at the
// caller's budget, so a larger budget never loses an answer.

part of rowrules

type Plan =
  | try_candidates
  // With `tries_first`, the sweep is only made if the first few candidates don't fill the list.
  | sweep(span: Size, tries_first: Bool)

// How many of a chart's first candidates the default budget is meant to cover. README.md says for
// which charts, and test/candidates.stet checks it.
const few_candidates = 1024

// A count needs every row that fits, so it has the plan of a list with no limit.
fn Query.plan(self, limit: Limit) -> Plan {
  claim if result is :sweep(span, _) { @can_sweep(span) }

  span = @sweep_span() else return :try_candidates

  // Both ways go through the heads in order, at one price for each. So if trying is cheaper for the
  // whole chart, it's also cheaper for a list that stops early.
  if @trying_price() <= @sweep_price(span) { return :try_candidates }

  // A sweep pays for its whole trellis before it finds any row, while a few tries may fill a short
  // list. They're wasted if they don't, so they have to be cheap beside the trellis.
  tries_price = F64(few_candidates) * @candidate_price()
  :sweep(span, limit <= few_candidates and tries_price <= @allowance_for_tries(span))
}

// The most that a list may risk on tries before a sweep.
fn Query.allowance_for_tries(self, span: Size) -> F64 {
  // The default budget can't pay for this sweep, so the tries are its only hope of an answer. A
  // caller who raises the budget to cover the sweep loses at most a 32nd to them.
  trellis = @trellis_price(span)
  if trellis > F64(default_budget) { return trellis / 32.0 }

  // Here the default budget might only just cover the sweep, and a 32nd more could lose its answer.
  // So the tries get only what the sweep saves by handing each window to its history without a
  // copy. Any list that a budget would cover with those copies and no tries is then still covered.
  @windows_price(span)
}

test "a chart is swept only if that's possible and cheaper, and only a short list tries first" {
  (size, height, given, limit, plan) = each(
    (8, 3, 0, no_limit, Plan.try_candidates),    // It's too narrow to sweep.
    (96, 5, 92, no_limit, Plan.try_candidates),  // It has just 16 candidates.
    (96, 5, 0, 1, :sweep(8, false)),             // Tries would add too much to so cheap a sweep.
    (96, 9, 0, 1024, :sweep(16, true)),
    (96, 9, 0, 1025, :sweep(16, false)),
    (96, 9, 0, no_limit, Plan.sweep(16, false)),
  )

  var chart = List.filled(height, List<u8?>.filled(size, none))
  for at in 0..given { chart[0][at] = 0 }
  expect Query.new(Rule.elementary(110), chart, :ring, repeats: false).plan(limit) == plan
}
