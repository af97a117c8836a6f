// A chart gives some cells of a starting row and of the rows that follow from it.

part of rowrules

// One or more rows, from the top down. Each cell is a symbol, or none if it's free.
pub type Chart = List<ChartRow>
pub type ChartRow = List<u8?>

// Why a chart was refused. Rows and cells are counted from 0.
pub type BadChart =
  | no_rows
  | empty_row(Size)
  | unknown_symbol_at(row: Size, cell: Size)
  | unusable_free_mark
  | free_mark_in_alphabet

BadChart is Shown {
  fn text(self) -> Text {
    match self {
      :no_rows => "the chart has no rows"
      :empty_row(row) => "row {row} has no cells"
      :unknown_symbol_at(row, cell) => "cell {cell} of row {row} has an unknown symbol"
      :unusable_free_mark => "the free mark isn't one character that can stand in a row"
      :free_mark_in_alphabet => "the free mark is also in the alphabet"
    }
  }
}
