// Counts and lists the starting rows that fit a chart.

part of rowrules

// Returns exactly how many starting rows fit a chart. A row fits if it agrees with every symbol
// that's given in the top row, its step agrees with the second row, and so on. If the chart
// `repeats`, the row after its last also has to be the starting row again.
pub fn Rule.count_starting_rows(
  self,
  chart: [ChartRow],
  edges: Edges,
  repeats: Bool = false,
  budget: Size = default_budget,
) -> big.Nat fails BadChart | OutOfBudget {
  claim never panics
  claim terminates
  claim (fails BadChart) == not @accepts_chart(chart, edges, repeats)
  claim if succeeds { result.value() == @fit_count(chart, edges, repeats) }
  claim if succeeds and result.value() == 0 {
    every row: Row { not @fits(row, chart, edges, repeats) }
  }

  claim before Meter.new(given) { given == budget and Meter.new never called }
  claim (fails OutOfBudget) == (Meter.spend failed _)

  query = Query.new(self, chart, edges, repeats)
  prove every row: Row {
    if query.fits(row) { query.fit_count() > 0 }
  } by {
    query.position_is_in_range(row)
  }

  var meter = Meter.new(budget)
  match query.plan(no_limit) {
    :try_candidates => {
      var listing = Listing { limit: no_limit, distinct_designs: false }
      query.list_by_trying(edit listing, edit meter)
      big.Nat.from_u64(u64(listing.rows.size))
    }
    :sweep(span, _) => query.sweep(span, edit meter).count(edit meter)
  }
}

// Returns those rows, in dictionary order.
//
// Two rings are the same *design* if one is a rotation of the other. With `distinct_designs`, which
// is only for rings, each design is listed once, as the first of its rotations that fits the chart,
// and the limit counts designs.
pub fn Rule.starting_rows(
  self,
  chart: [ChartRow],
  edges: Edges,
  repeats: Bool = false,
  limit: Limit = no_limit,
  budget: Size = default_budget,
  distinct_designs: Bool = false,
) -> List<Row> fails BadChart | OutOfBudget {
  claim never panics
  claim terminates
  claim (fails BadChart)
    == (not @accepts_chart(chart, edges, repeats) or (distinct_designs and edges is not :ring))
  claim if succeeds {
    every row in result { @fits(row, chart, edges, repeats) }
  }

  claim if succeeds and not distinct_designs {
    result.size == min(@fit_count(chart, edges, repeats), limit)
  }

  claim if succeeds { is_listing(result, limit) }

  // A row that fits is only left out of a list that's full of earlier ones.
  claim if succeeds and not distinct_designs {
    every row: Row {
      if @fits(row, chart, edges, repeats) and not result.has(row) {
        result.size == limit and every listed in result { listed.less(row) }
      }
    }
  }

  // The same goes for a design.
  claim if succeeds and distinct_designs {
    every row: Row {
      if @fits(row, chart, edges, repeats) and not has_rotation_up_to(result, row) {
        result.size == limit and every listed in result { listed.less(row) }
      }
    }
  }

  // A design is listed only once, as the first of its rotations that fits.
  claim if succeeds and distinct_designs { are_distinct_designs(result) }
  claim if succeeds and distinct_designs {
    every listed in result {
      every row: Row {
        if @fits(row, chart, edges, repeats) and is_rotation_of(row, listed) {
          not row.less(listed)
        }
      }
    }
  }

  claim before Meter.new(given) { given == budget and Meter.new never called }
  claim (fails OutOfBudget) == (Meter.spend failed _)
  claim if succeeds { result.size * chart[0].size <= budget }

  query = Query.new(self, chart, edges, repeats)
  if distinct_designs and edges is not :ring { fail BadChart.designs_without_ring }

  var meter = Meter.new(budget), listing = Listing { limit, distinct_designs }
  query.list(edit listing, edit meter)

  proof query.offers_are_whole(listing)
  proof if distinct_designs { query.designs_are_whole(listing) }
  proof if distinct_designs { query.designs_come_first(listing) }
  take listing.rows
}

fn Query.list(self, edit listing: Listing, edit meter: Meter) fails OutOfBudget {
  proved require listing.offered.size == 0
  claim if succeeds { @has_filled(listing) }
  claim listing.limit == old listing.limit
    and listing.distinct_designs == old listing.distinct_designs
  claim if succeeds {
    listing.offered.size * @size() <= meter.paid_since(old meter)
  }

  claim fails == (Meter.spend failed _)

  match @plan(listing.limit) {
    :try_candidates => @list_by_trying(edit listing, edit meter)
    :sweep(span, tries_first) => {
      if tries_first {
        var trial = copy listing
        @list_by_trying(edit trial, edit meter, at_most: few_candidates)
        if trial.is_full() {
          listing = trial
          return
        }
      }

      @sweep(span, edit meter).list(edit listing, edit meter)
    }
  }
}

// Returns whether there are any.
pub fn Rule.can_fit(
  self,
  chart: [ChartRow],
  edges: Edges,
  repeats: Bool = false,
  budget: Size = default_budget,
) -> Bool fails BadChart | OutOfBudget {
  claim never panics
  claim terminates
  claim (fails BadChart) == not @accepts_chart(chart, edges, repeats)
  claim if succeeds {
    result == any row: Row { @fits(row, chart, edges, repeats) }
  }

  claim if succeeds { result == (@fit_count(chart, edges, repeats) > 0) }

  claim before Meter.new(given) { given == budget and Meter.new never called }
  claim (fails OutOfBudget) == (Meter.spend failed _)

  rows = @starting_rows(chart, edges, repeats, limit: 1, budget: budget)
  not rows.is_empty()
}

// How many of all the rows that are as long as the chart's top row fit it.
pub spec fn Rule.fit_count(self, chart: [ChartRow], edges: Edges, repeats: Bool) -> Int {
  top = chart.first() else return 0
  @fits_below(@symbols.power(top.size), chart, edges, repeats)
}

// How many of those are less than `bound`, when they're read as numbers.
spec fn Rule.fits_below(self, bound: Int, chart: [ChartRow], edges: Edges, repeats: Bool) -> Int {
  decreases bound
  claim result >= 0

  if bound <= 0 or chart.size == 0 { return 0 }

  own = if @fits(digits(bound - 1, @symbols, chart[0].size), chart, edges, repeats) { 1 } else { 0 }
  @fits_below(bound - 1, chart, edges, repeats) + own
}
