// Shows that a row fits a chart when each of its columns does.

part of rowrules

proof fn Query.sizes_agree(self, row: [u8], down: Int) {
  require row.size == @size(), 0 <= down < @chart.size
  decreases down
  claim @rule.after(row, @edges, down).size == @chart[down].size and @chart[down].size <= row.size
  claim if @edges is not :open { @chart[down].size == row.size }

  prove @rule.accepts_chart_row(@chart, down, @edges)

  if down > 0 { @sizes_agree(row, down - 1) }
}

proof fn Query.fits_by_columns(self, row: [u8]) {
  require row.size == @size(), are_digits(row, @rule.symbols)
  claim @fits(row) == every at in 0..row.size { @column_fits(row, at, at) }

  prove @rule.accepts_chart_row(@chart, 0, @edges)
  prove every down in 0..@chart.size {
    @rule.after(row, @edges, down).size == @chart[down].size and @chart[down].size <= row.size
  } by {
    @sizes_agree(row, down)
  }

  @sizes_agree(row, @chart.size - 1)
  prove if @repeats { @rule.after(row, @edges, @chart.size).size == row.size }
  if @fits(row) {
    prove every at in 0..row.size { @column_fits(row, at, at) }
  } else if every at in 0..row.size { @column_fits(row, at, at) } {
    prove every down in 0..@chart.size { agrees(@rule.after(row, @edges, down), @chart[down]) } by {
      prove every at in 0..@chart[down].size {
        if @chart[down][at] is some(symbol) { @rule.after(row, @edges, down)[at] == symbol }
      } by {
        prove @column_fits(row, at, at)
      }
    }

    if @repeats {
      prove every at in 0..row.size { @rule.after(row, @edges, @chart.size)[at] == row[at] } by {
        prove @column_fits(row, at, at)
      }
    }
  }
}
