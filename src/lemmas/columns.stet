// Shows that a row fits a chart when each of its columns does.

part of rowrules

proof fn Query.fits_by_columns(self, row: [u8]) {
  require row.size == @size(), are_digits(row, @rule.symbols)
  claim @fits(row) == every at in 0..row.size { @column_fits(row, at, at) }

  prove every down in 0..@chart.size {
    @rule.after(row, @edges, down).size == @chart[down].size and @chart[down].size <= row.size
  }
}
