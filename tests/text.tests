import rowrules { Chart, format_chart, format_row, parse_chart, parse_row }
import unicode
import ./model

test "rows are digits and then letters, unless the caller has an alphabet" {
  expect parse_row("019az") == [0, 1, 9, 10, 35]
  expect format_row([1, 0, 1], "·█") == "█·█"
}

test "an emoji is one character, even if it's written as several code points" {
  // Each of these squares is followed by U+FE0F, as it often is when an emoji keyboard types it.
  (white, black) = ("\u{2B1C}\u{FE0F}", "\u{2B1B}\u{FE0F}")
  expect format_row([0, 1, 1, 0], "{white}{black}") == "{white}{black}{black}{white}"
  expect parse_row("{black}{white}", "{white}{black}") == [1, 0]
}

test "two symbols can be drawn alike, but then their character can't be read" {
  expect format_row([2, 1, 0], "..#") == "#.."
  expect parse_row("##", "..#") == [2, 2]
  expect parse_row("#..", "..#") fails :unknown_symbol_at(1)
}

test "a row reads back as it was written" (row: List<u8>) {
  expect parse_row(format_row(row, long_alphabet()), long_alphabet()) == row
}

// Characters that a designer might draw with. The last five are several code points each.
const palette: List<Text> = [
  ".",
  " ",
  "e",
  "█",
  "🟥",
  "e\u{301}",
  "\u{2B1C}\u{FE0F}",
  "\u{2B1B}\u{FE0F}",
  "🇮🇸",
  "🐈\u{200D}\u{2B1B}",
]

type Pick = Int where 0 <= it < 10

test "under any alphabet, a row reads back as it was, or is refused at its first unclear cell" (
  picks: List<Pick>,
  cells: List<u8>,
) {
  letters = picks.map(pick => palette[pick]) + ["#"]
  alphabet = letters.join("")
  row = cells.map(cell => u8(Int(cell) % letters.size))
  text = format_row(row, alphabet)
  expect text == row.map(cell => letters[cell]).join("")

  if row.find_where(cell => letters.count(letter => letter == letters[cell]) > 1) is some(at) {
    expect parse_row(text, alphabet) fails :unknown_symbol_at(at)
  } else {
    expect parse_row(text, alphabet) == row
  }
}

const tone = "\u{1F3FD}"  // A skin tone, which joins the thumb before it.

test "a row is refused at the first cell whose character would join the one before it" {
  thumbs = "{tone}👍👍{tone}"
  expect format_row([1, 0, 2], thumbs) fails :joins_previous_at(1)
  expect parse_row(format_row([0, 1, 1], thumbs), thumbs) == [0, 1, 1]
  expect parse_row(format_row([2, 2], thumbs), thumbs) == [2, 2]

  // Two of this letter make a flag.
  expect format_row([1, 0, 0], "\u{1F1EB}.") fails :joins_previous_at(2)
}

test "a row with two faults is refused for the first, and says which" {
  (row, reason) = each(
    ("103", "cell 1 has a character that would join the one before it"),
    ("310", "cell 0 has an unknown symbol"),
  )
  expect (format_row(parse_row(row), "{tone}👍👍{tone}") catch e { "{e}" }) == reason
}

test "a row with no cells is written, and reads back" {
  thumbs = "{tone}👍👍{tone}"
  expect format_row([], thumbs) == ""
  expect parse_row("", thumbs) == []
}

test "a chart is refused at the first cell whose character would join the one before it" {
  thumbs = "👍👍{tone}"
  expect format_chart([[1, 0], [0, none]], thumbs, free: tone) fails :joins_previous_at(1, 1)
  expect format_chart([[1, none, 0]], "ab", free: "\u{301}") fails :joins_previous_at(0, 1)

  // Nothing joins a line break.
  chart: Chart = [[none, 0], [none, 1]]
  expect parse_chart(format_chart(chart, thumbs, tone), thumbs, tone) == chart
}

// A character for each way in which Unicode lets one join another.
const joiners: List<Text> = [
  "e",
  "\u{301}",  // An accent.
  "\u{93E}",  // A vowel sign that takes up space.
  "\u{600}",  // A sign that joins what follows it.
  "👍",
  "👍\u{200D}",  // This joins an emoji that follows it.
  "\u{200D}",
  tone,
  "\u{1F1EB}",  // Half of a flag.
  "🇮🇸",
  "\u{1100}",  // The three parts of a Korean syllable, and a whole one.
  "\u{1161}",
  "\u{11A8}",
  "\u{AC00}",
  "\u{915}",  // A Devanagari consonant, the sign that links two, and both together.
  "\u{94D}",
  "\u{915}\u{94D}",
  "\r",
  "\n",
]

// Nothing joins a tab, so each of those stays a character of its own, and is symbol 2n.
fn alphabet_of(letters: [Text]) -> Text { letters.join("\t") }

// Returns the first of these characters that doesn't stay apart once it's written after the others.
fn first_to_join(letters: [Text]) -> Size? {
  for at in 0..letters.size {
    written = letters[..at + 1].join("")
    if unicode.graphemes(written).map(letter => Text(letter)) != letters[..at + 1] { return at }
  }

  none
}

type Joiner = Int where 0 <= it < 19

test "any row reads back as it was written, or is refused where it wouldn't" (picks: List<Joiner>) {
  expect_row_reads_back(picks)
}

test "so does every row of three characters" {
  for cells in model.all_rows(joiners.size, 3) { expect_row_reads_back(cells.map(n => Int(n))) }
}

fn expect_row_reads_back(picks: [Int]) {
  (row, alphabet) = (picks.map(pick => u8(2 * pick)), alphabet_of(joiners))
  if first_to_join(picks.map(pick => joiners[pick])) is some(at) {
    expect format_row(row, alphabet) fails :joins_previous_at(at)
  } else {
    expect parse_row(format_row(row, alphabet), alphabet) == row
  }
}

// These leave out the line breaks, which a chart refuses wherever they are.
type ChartJoiner = Int where 0 <= it < 17

test "any chart reads back as it was written, or is refused where it wouldn't" (
  rows: List<(ChartJoiner, ChartJoiner, ChartJoiner)>,
  mark: ChartJoiner,
) {
  picks: List<List<Int>> = rows.map(((a, b, c)) => [a, b, c]) + [[mark]]
  chart: Chart = picks.map(row => row.map(pick => if pick == mark { none } else { u8(2 * pick) }))
  free = joiners[mark]
  alphabet = alphabet_of(joiners.map(letter => if letter == free { "#" } else { letter }))
  for down, row in picks {
    at = first_to_join(row.map(pick => joiners[pick])) else continue
    expect format_chart(chart, alphabet, free) fails :joins_previous_at(down, at)
    return
  }

  expect parse_chart(format_chart(chart, alphabet, free), alphabet, free) == chart
}

test "a cell or a character with no counterpart is refused, by its position in cells" {
  expect parse_row("·█x", "·█") fails :unknown_symbol_at(2)
  expect format_row([0, 2], ".#") fails :unknown_symbol_at(1)
  expect parse_row("!", long_alphabet() + "!") fails :unknown_symbol_at(0)
}

test "a chart has a line for each row, and a mark for its free cells" {
  chart: Chart = [[1, none, 0], [none, none, 1]]
  expect parse_chart("1?0\n??1") == chart
  expect parse_chart("#?.\n??#", ".#") == chart
  expect format_chart(chart, ".#") == "#?.\n??#"
  expect parse_chart("?*.", ".?", free: "*") == [[1, none, 0]]
  expect format_chart([[1, none, 0]], ".?", free: "*") == "?*."
}

test "a chart's last line break is optional, and its line breaks can be Windows ones" {
  text = "1?" + each("\n", "\r\n") + "0" + each("", "\n", "\r\n")
  expect parse_chart(text) == [[1, none], [0]]
}

test "a free mark has to be one character that isn't in the alphabet" {
  for mark in ["", "**", "\n", "\r\n", "\r"] {
    expect parse_chart("1", free: mark) fails :unusable_free_mark
    expect format_chart([[1]], free: mark) fails :unusable_free_mark
  }

  expect parse_chart(".", ".?") fails :free_mark_in_alphabet
  expect format_chart([[0]], ".?") fails :free_mark_in_alphabet
  expect parse_chart("1", free: "x") fails :free_mark_in_alphabet

  // Part of one of the alphabet's characters is another character.
  expect parse_chart("ee\u{301}", "e\u{301}", free: "e") == [[none, 0]]
}

test "a chart with no rows or with an empty row is neither read nor written" {
  expect parse_chart("") fails :no_rows
  expect parse_chart("\n") fails :empty_row(0)
  expect parse_chart(each("1\n\n1", "1\n\n", "1\r\n\r\n")) fails :empty_row(1)
  expect format_chart([]) fails :no_rows
  expect format_chart([[1], []]) fails :empty_row(1)
}

test "a chart's other characters are treated as a row's are" {
  expect parse_chart("·?█\n?█x", "·█") fails :unknown_symbol_at(1, 2)
  expect parse_chart("#?\n#.", "..#") fails :unknown_symbol_at(1, 1)
  expect parse_chart("\u{FEFF}1") fails :unknown_symbol_at(0, 0)
  expect parse_chart(each("1 \n", "1\r1", "1\r")) fails :unknown_symbol_at(0, 1)
  expect parse_chart("1?", free: "*") fails :unknown_symbol_at(0, 1)
  expect format_chart([[2, 1, 0]], "..#") == "#.."
  expect format_chart([[0], [none, 2]], ".#") fails :unknown_symbol_at(1, 1)
}

test "a symbol isn't written as a line break, which would read back as another chart" {
  expect format_chart([[0, 1], [0]], each(".\n", ".\r", ".\r\n")) fails :unknown_symbol_at(0, 1)
}

test "a chart reads back as it was written, with any free mark" (
  rows: List<List<Pick?>>,
  mark: Pick,
) {
  alphabet = palette.filter(letter => letter != palette[mark]).join("") + "#"
  chart: Chart = rows.map(row => row.map(cell => cell.map(pick => u8(pick))) + [none]) + [[0]]
  free = palette[mark]
  expect parse_chart(format_chart(chart, alphabet, free), alphabet, free) == chart
}

// The 256 Braille characters.
fn long_alphabet() -> Text {
  var letters = ""
  for dots in 0..256 {
    letters.push_char(Char.of(u32(0x2800 + dots)) else panic("Braille is valid"))
  }

  letters
}
