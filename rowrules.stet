// Finds out what a small one-dimensional cellular rule can produce.

pub module

part src/rule, src/edges, src/overlap, src/count

import big
import ./src/numbering { are_digits, digits, digits_of, number_of, value }

// A row of cells, from left to right. A rule with n symbols calls them 0 to n - 1.
pub type Row = List<u8>
