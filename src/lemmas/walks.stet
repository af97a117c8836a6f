// Shows that following a link is the same as adding a cell to a strip.

part of rowrules

spec fn Rule.first_node(self, strip: [u8]) -> Int {
  value(strip[..min(@width - 1, strip.size)], @symbols)
}

spec fn Rule.last_node(self, strip: [u8]) -> Int {
  value(strip[max(strip.size - (@width - 1), 0)..], @symbols)
}

proof fn Rule.link_is_window(self, strip: [u8], symbol: u8) {
  require strip.size >= @width - 1, are_digits(strip, @symbols), symbol < @symbols

  spec longer = strip + [symbol]
  spec window = longer[longer.size - @width..]

  claim @last_node(strip) < @links.size and @first_node(longer) == @first_node(strip)
  claim @links[@last_node(strip)][symbol].to == @last_node(longer)
  claim @table.get(value(window, @symbols)) == @links[@last_node(strip)][symbol].label

  prove window[..@width - 1] == strip[strip.size - (@width - 1)..]
  numbering.remainder_drops_first_digit(window, @symbols)
}

proof fn Rule.link_extends_walk(self, strip: [u8], labels: [u8], symbol: u8) {
  require @yields(strip, labels), are_digits(strip, @symbols), symbol < @symbols

  spec longer = strip + [symbol]

  claim @last_node(strip) < @links.size and @first_node(longer) == @first_node(strip)
  claim @links[@last_node(strip)][symbol].to == @last_node(longer)
  claim @yields(longer, labels + [@links[@last_node(strip)][symbol].label])

  @link_is_window(strip, symbol)
}

proof fn Rule.walks_before_grows(self, low: Size, high: Size, target: [u8], edges: Edges) {
  require low <= high
  claim @walks_before(low, target, edges) <= @walks_before(high, target, edges)

  if low < high { @walks_before_grows(low, high - 1, target, edges) }
}
