import rowrules { format_row, parse_row }

test "rows are digits and then letters, unless the caller has an alphabet" {
  expect parse_row("019az") == [0, 1, 9, 10, 35]
  expect format_row([1, 0, 1], "·█") == "█·█"
}

test "an emoji is one character, even if it's written as several code points" {
  // Each of these squares is followed by U+FE0F, as it often is when an emoji keyboard types it.
  (white, black) = ("\u{2B1C}\u{FE0F}", "\u{2B1B}\u{FE0F}")
  expect format_row([0, 1, 1, 0], "{white}{black}") == "{white}{black}{black}{white}"
  expect parse_row("{black}{white}", "{white}{black}") == [1, 0]
}

test "two symbols can be drawn alike, but then their character can't be read" {
  expect format_row([2, 1, 0], "..#") == "#.."
  expect parse_row("##", "..#") == [2, 2]
  expect parse_row("#..", "..#") fails :unknown_symbol_at(1)
}

test "a row reads back as it was written" (row: List<u8>) {
  expect parse_row(format_row(row, long_alphabet()), long_alphabet()) == row
}

// Characters that a designer might draw with. The last five are several code points each.
const palette: List<Text> = [
  ".",
  " ",
  "e",
  "█",
  "🟥",
  "e\u{301}",
  "\u{2B1C}\u{FE0F}",
  "\u{2B1B}\u{FE0F}",
  "🇮🇸",
  "🐈\u{200D}\u{2B1B}",
]

type Pick = Int where 0 <= it < 10

test "under any alphabet, a row reads back as it was, or is refused at its first unclear cell" (
  picks: List<Pick>,
  cells: List<u8>,
) {
  letters = picks.map(pick => palette[pick]) + ["#"]
  alphabet = letters.join("")
  row = cells.map(cell => u8(Int(cell) % letters.size))
  text = format_row(row, alphabet)
  expect text == row.map(cell => letters[cell]).join("")

  if row.find_where(cell => letters.count(letter => letter == letters[cell]) > 1) is some(at) {
    expect parse_row(text, alphabet) fails :unknown_symbol_at(at)
  } else {
    expect parse_row(text, alphabet) == row
  }
}

test "a cell or a character with no counterpart is refused, by its position in cells" {
  expect parse_row("·█x", "·█") fails :unknown_symbol_at(2)
  expect format_row([0, 2], ".#") fails :unknown_symbol_at(1)
  expect parse_row("!", long_alphabet() + "!") fails :unknown_symbol_at(0)
}

// The 256 Braille characters.
fn long_alphabet() -> Text {
  var letters = ""
  for dots in 0..256 {
    letters.push_char(Char.of(u32(0x2800 + dots)) else panic("Braille is valid"))
  }

  letters
}
