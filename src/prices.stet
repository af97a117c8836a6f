// Says what each way of solving a chart would take from the budget, for plan.stet to choose by.
//
// A price is a float, since it can be far more than any budget. It never affects an answer.

part of rowrules

// What it costs to try every candidate.
fn Query.trying_price(self) -> F64 {
  F64(@rule.symbols).powi(free_cells(@chart[0])) * @candidate_price()
}

// The least that it costs to sweep past them all.
fn Query.sweep_price(self, span: Size) -> F64 {
  proved require span <= @size()

  heads = F64(@rule.symbols).powi(free_cells(@chart[0][..span]))
  @trellis_price(span) + heads * @head_price(span)
}

// What it costs to write a candidate and to find out whether it fits.
fn Query.candidate_price(self) -> F64 {
  size = F64(@size())
  size + @ends_price(size, columns: size)
}

// What a sweep pays before it looks at any head.
fn Query.trellis_price(self, span: Size) -> F64 {
  cells = F64(span + 1)
  F64(@rule.symbols).powi(span + 1) * @ends_price(cells, columns: F64(@size() - span))
}

// The least that it then pays for each head that agrees with the top row.
fn Query.head_price(self, span: Size) -> F64 {
  cells = F64(span)
  if @edges is not :ring { return @ends_price(cells, columns: 0.0) }

  links = F64(@rule.symbols) * F64(@size() - span)
  F64(@rule.symbols).powi(span) * (cells + @ends_price(2.0 * cells, columns: cells) + links)
}

// What it costs to write each of a sweep's windows once.
fn Query.windows_price(self, span: Size) -> F64 {
  F64(@rule.symbols).powi(span + 1) * F64(span + 1)
}

// What it costs to write some cells, step them, and compare some of their columns with the chart's.
fn Query.ends_price(self, cells: F64, columns: F64) -> F64 {
  steps = F64(@steps())
  cells + steps * F64(@rule.width) * (cells + 1.0) + (steps + 1.0) * columns
}

test "the prices are what a search pays" {
  (rule, edges) = (Rule.elementary(204), each(Edges.ring, :border(0)))
  chart = List.filled(each(1..=3), List<u8?>.filled(16, none))
  query = Query.new(rule, chart, edges, repeats: each(false, true))
  :sweep(span, _) = query.plan(no_limit) else panic("these charts are wide")

  var trying = Meter.new(default_budget), listing = Listing { limit: 1, distinct_designs: false }
  query.list_by_trying(edit listing, edit trying)
  expect F64(default_budget - trying.steps_left) == query.candidate_price()

  var sweeping = Meter.new(default_budget)
  sweep = query.sweep(span, edit sweeping)
  expect F64(default_budget - sweeping.steps_left) == query.trellis_price(span)

  if edges is :ring {
    var head = Meter.new(default_budget)
    ends = sweep.tails_for(List.filled(span, u8(0)), edit head)
    _ = sweep.trellis.capped_crossings(ends, no_limit, edit head)
    expect F64(default_budget - head.steps_left) == query.head_price(span)
  }
}
