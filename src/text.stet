// Reads and writes rows as text, with one character for each cell. A character is what a person
// sees as one, though an emoji or a letter with an accent can be several code points.

part of rowrules

// An alphabet's first character stands for symbol 0, its second for symbol 1, and so on.
pub const default_alphabet = "0123456789abcdefghijklmnopqrstuvwxyz"

// Reads a row such as "01010". It fails at the first character that stands for no symbol, or for
// more than one.
pub fn parse_row(text: Str, alphabet: Str = default_alphabet) -> Row fails BadRow {
  claim never panics

  letters = unicode.graphemes(alphabet).list()
  var row = Row()
  for at, letter in unicode.graphemes(text) {
    symbol = letters.find(letter) else fail :unknown_symbol_at(at)
    if letters[symbol + 1..].has(letter) { fail :unknown_symbol_at(at) }
    row.push(u8.of(symbol) else fail :unknown_symbol_at(at))
  }

  row
}

// Writes a row. It fails at the first cell that the alphabet has no character for.
pub fn format_row(row: [u8], alphabet: Str = default_alphabet) -> Text fails BadRow {
  claim never panics

  letters = unicode.graphemes(alphabet).list()
  var text = ""
  for at, cell in row { text.add(letters.get(cell) else fail :unknown_symbol_at(at)) }

  text
}
