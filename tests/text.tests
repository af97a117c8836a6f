import rowrules { format_row, parse_row }

test "rows are digits and then letters, unless the caller has an alphabet" {
  expect parse_row("019az") == [0, 1, 9, 10, 35]
  expect format_row([1, 0, 1], "·█") == "█·█"
}

test "an emoji is one character, even if it's written as several code points" {
  // Each of these squares is followed by U+FE0F, as it often is when an emoji keyboard types it.
  (white, black) = ("\u{2B1C}\u{FE0F}", "\u{2B1B}\u{FE0F}")
  expect format_row([0, 1, 1, 0], "{white}{black}") == "{white}{black}{black}{white}"
  expect parse_row("{black}{white}", "{white}{black}") == [1, 0]
}

test "two symbols can be drawn alike, but then their character can't be read" {
  expect format_row([2, 1, 0], "..#") == "#.."
  expect parse_row("##", "..#") == [2, 2]
  expect parse_row("#..", "..#") fails :unknown_symbol_at(1)
}

test "a row reads back as it was written" (row: List<u8>) {
  expect parse_row(format_row(row, long_alphabet()), long_alphabet()) == row
}

test "a cell or a character with no counterpart is refused, by its position in cells" {
  expect parse_row("·█x", "·█") fails :unknown_symbol_at(2)
  expect format_row([0, 2], ".#") fails :unknown_symbol_at(1)
  expect parse_row("!", long_alphabet() + "!") fails :unknown_symbol_at(0)
}

// The 256 Braille characters.
fn long_alphabet() -> Text {
  var letters = ""
  for dots in 0..256 {
    letters.push_char(Char.of(u32(0x2800 + dots)) else panic("Braille is valid"))
  }

  letters
}
