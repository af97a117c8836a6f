// Reads and writes rows and charts as text, with one character for each cell. A character is what a
// person sees as one, though an emoji or a letter with an accent can be several code points.

part of rowrules

// An alphabet's first character stands for symbol 0, its second for symbol 1, and so on.
pub const default_alphabet = "0123456789abcdefghijklmnopqrstuvwxyz"

// What stands for a chart's free cell.
pub const default_free_mark = "?"

// Reads a row such as "01010". It fails at the first character that stands for no symbol, or for
// more than one.
pub fn parse_row(text: Str, alphabet: Str = default_alphabet) -> Row fails BadRow {
  claim never panics

  letters = unicode.graphemes(alphabet).list()
  var row = Row()
  for at, letter in unicode.graphemes(text) {
    row.push(symbol_for(letter, letters) else fail :unknown_symbol_at(at))
  }

  row
}

// Writes a row. It fails at the first cell that the alphabet has no character for, or whose
// character would join the one before it.
pub fn format_row(row: [u8], alphabet: Str = default_alphabet) -> Text fails BadRow {
  claim never panics

  letters = unicode.graphemes(alphabet).list()
  var writer = Writer {}
  for at, cell in row {
    letter = letters.get(cell) else fail :unknown_symbol_at(at)
    if not writer.add(letter) { fail :joins_previous_at(at) }
  }

  take writer.text
}

// Reads a chart such as "1?0\n??1", which has a line for each row. A final line break is optional.
// The rows' lengths depend on the rule and the edges, so they're left for a search to check.
pub fn parse_chart(
  text: Str,
  alphabet: Str = default_alphabet,
  free: Str = default_free_mark,
) -> Chart fails BadChart {
  claim never panics

  letters = unicode.graphemes(alphabet).list()
  check_free_mark(free, letters)

  // `text.lines()` would drop a byte order mark, which a row treats like any other character.
  var chart = Chart(), row = ChartRow()
  for letter in unicode.graphemes(text) {
    if letter is "\n" | "\r\n" {
      if row.is_empty() { fail :empty_row(chart.size) }
      chart.push(replace(edit row, []))
    } else if letter == free {
      row.push(none)
    } else {
      symbol = symbol_for(letter, letters) else fail :unknown_symbol_at(chart.size, row.size)
      row.push(symbol)
    }
  }

  if not row.is_empty() { chart.push(row) }
  if chart.is_empty() { fail :no_rows }
  chart
}

// Writes a chart, with a line break between its rows and none after the last. As in a row, no
// cell's character may join the one before it.
pub fn format_chart(
  chart: [ChartRow],
  alphabet: Str = default_alphabet,
  free: Str = default_free_mark,
) -> Text fails BadChart {
  claim never panics

  letters = unicode.graphemes(alphabet).list()
  check_free_mark(free, letters)
  if chart.is_empty() { fail :no_rows }

  var writer = Writer {}
  for down, row in chart {
    if row.is_empty() { fail :empty_row(down) }
    if down > 0 { writer.end_line() }
    for at, cell in row {
      letter = if cell is some(symbol) { letters.get(symbol) } else { free }
      if letter is some(drawn) and not can_end_line(drawn) {
        if not writer.add(drawn) { fail :joins_previous_at(down, at) }
      } else {
        fail :unknown_symbol_at(down, at)
      }
    }
  }

  take writer.text
}

// Text that's written a character at a time, with the size in bytes of the last one on its line.
type Writer { text: Text = "", last_size: Size = 0 }

// Returns false if the character has joined the one before it, as a skin tone joins a thumb.
fn Writer.add(edit self, letter: Str) -> Bool {
  @text.add(letter)
  previous_size = replace(edit @last_size, letter.size)

  // Nothing further back matters, so long as the previous character didn't join it.
  pair = @text.last_bytes(previous_size + letter.size)
  previous_size == 0 or unicode.first_graphemes(pair, 1).size == previous_size
}

fn Writer.end_line(edit self) {
  @text.add("\n")
  @last_size = 0
}

// Returns none if the character stands for no symbol, or for more than one.
fn symbol_for(letter: Str, letters: [Str]) -> u8? {
  symbol = try letters.find(letter)
  if letters[symbol + 1..].has(letter) { none } else { u8.of(symbol) }
}

fn check_free_mark(free: Str, letters: [Str]) fails BadChart {
  if unicode.grapheme_count(free) != 1 or can_end_line(free) { fail :unusable_free_mark }
  if letters.has(free) { fail :free_mark_in_alphabet }
}

// A cell that was drawn with one of these could be read back as the end of its row.
fn can_end_line(letter: Str) -> Bool { letter is "\n" | "\r\n" | "\r" }
