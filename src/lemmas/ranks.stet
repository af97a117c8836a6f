// Gives each predecessor its own position below the count. A list with a predecessor for each of
// those positions then has them all, and has none twice.

part of rowrules

// How many walks with the same start come before those that begin with `strip`.
spec fn Rule.rank(self, strip: [u8], labels: [u8], goal: Goal) -> Int {
  claim result >= 0

  at = strip.size - @width
  if not (0 <= at < labels.size) { return 0 }

  front = strip[..strip.size - 1]
  @rank(front, labels, goal)
    + @walks_below(@last_node(front), strip[front.size], labels[at..], goal)
}

// The same, including those that begin with `strip`.
spec fn Rule.rank_after(self, strip: [u8], labels: [u8], goal: Goal) -> Int {
  spelled = (strip.size - (@width - 1)).clamp(0, labels.size)
  @rank(strip, labels, goal) + @walks(@last_node(strip), labels[spelled..], goal)
}

// Where a predecessor is in the list, before that's sorted.
spec fn Rule.position(self, row: [u8], target: [u8], edges: Edges) -> Int {
  strip = @strip(row, edges)
  start = @first_node(strip)
  if start < @links.size and @goal(start, edges) is some(goal) {
    @walks_before(start, target, edges) + @rank(strip, target, goal)
  } else {
    -1
  }
}

proof fn Rule.walks_below_grows(self, node: Int, low: Int, high: Int, labels: [u8], goal: Goal) {
  require 0 <= node < @links.size, 0 <= low <= high <= @symbols
  decreases high
  claim @walks_below(node, low, labels, goal) <= @walks_below(node, high, labels, goal)

  if low < high { @walks_below_grows(node, low, high - 1, labels, goal) }
}

// The walks that begin with a strip are a run of those that begin with all but its last cell.
proof fn Rule.ranks_nest(self, strip: [u8], labels: [u8], spelled: Int, goal: Goal) {
  require 0 < spelled <= labels.size, @yields(strip, labels[..spelled]), are_digits(strip, @symbols)

  spec front = strip[..strip.size - 1]
  spec node = @last_node(front)
  spec symbol = strip[front.size]
  spec rest = labels[spelled - 1..]

  claim @yields(front, labels[..spelled - 1]) and are_digits(front, @symbols)
  claim @first_node(front) == @first_node(strip) and node < @links.size
  claim @rank_after(strip, labels, goal)
    == @rank(front, labels, goal) + @walks_below(node, symbol + 1, rest, goal)
  claim @rank_after(strip, labels, goal) <= @rank_after(front, labels, goal)

  @link_is_window(front, symbol)
}

proof fn Rule.rank_is_in_range(self, strip: [u8], labels: [u8], spelled: Int, goal: Goal) {
  require 0 <= spelled <= labels.size,
    @yields(strip, labels[..spelled]),
    are_digits(strip, @symbols)
  decreases spelled
  claim @rank_after(strip, labels, goal) <= @walks(@first_node(strip), labels, goal)

  if spelled > 0 {
    @ranks_nest(strip, labels, spelled, goal)
    @rank_is_in_range(strip[..strip.size - 1], labels, spelled - 1, goal)
  }
}

proof fn Rule.ranks_are_apart(self, a: [u8], b: [u8], labels: [u8], spelled: Int, goal: Goal) {
  require 0 <= spelled <= labels.size, @first_node(a) == @first_node(b)
  require @yields(a, labels[..spelled]), are_digits(a, @symbols)
  require @yields(b, labels[..spelled]), are_digits(b, @symbols)
  decreases spelled
  claim a == b
    or @rank_after(a, labels, goal) <= @rank(b, labels, goal)
    or @rank_after(b, labels, goal) <= @rank(a, labels, goal)

  if spelled == 0 {
    // Both strips are just the digits of the node that they start at.
    numbering.digits_of_value(a, @symbols)
    numbering.digits_of_value(b, @symbols)
    return
  }

  last = a.size - 1
  @ranks_nest(a, labels, spelled, goal)
  @ranks_nest(b, labels, spelled, goal)
  @ranks_are_apart(a[..last], b[..last], labels, spelled - 1, goal)
  if a[last] != b[last] {
    low = min(a[last], b[last])
    high = max(a[last], b[last])
    @walks_below_grows(@last_node(a[..last]), low + 1, high, labels[spelled - 1..], goal)
  }
}

proof fn Rule.position_is_in_range(self, row: [u8], target: [u8], edges: Edges) {
  require @leads_to(row, target, edges)
  claim 0 <= @position(row, target, edges) < @predecessor_count(target, edges)

  strip = @strip(row, edges)
  @predecessor_is_walk(row, target, edges)
  if @goal(@first_node(strip), edges) is some(goal) {
    @rank_is_in_range(strip, target, target.size, goal)
  }
}

proof fn Rule.zero_means_none(self, target: [u8], edges: Edges) {
  claim if @predecessor_count(target, edges) == 0 { @has_no_predecessor(target, edges) }

  prove every row: Row {
    if @leads_to(row, target, edges) { @predecessor_count(target, edges) > 0 }
  } by {
    @position_is_in_range(row, target, edges)
  }
}

proof fn Rule.positions_differ(self, a: [u8], b: [u8], target: [u8], edges: Edges) {
  require @leads_to(a, target, edges), @leads_to(b, target, edges)
  claim a == b or @position(a, target, edges) != @position(b, target, edges)

  (strip_a, strip_b) = (@strip(a, edges), @strip(b, edges))
  (start_a, start_b) = (@first_node(strip_a), @first_node(strip_b))
  @predecessor_is_walk(a, target, edges)
  @predecessor_is_walk(b, target, edges)
  goal_a = @goal(start_a, edges) else return
  goal_b = @goal(start_b, edges) else return
  if start_a == start_b {
    @ranks_are_apart(strip_a, strip_b, target, target.size, goal_a)
  } else {
    @rank_is_in_range(strip_a, target, target.size, goal_a)
    @rank_is_in_range(strip_b, target, target.size, goal_b)
    @walks_before_grows(min(start_a, start_b) + 1, max(start_a, start_b), target, edges)
  }
}

// Whether these are the predecessors at positions 0, 1, 2 and so on.
spec fn Rule.are_in_position(self, rows: [Row], target: [u8], edges: Edges) -> Bool {
  every at, row in rows {
    @leads_to(row, target, edges) and @position(row, target, edges) == at
  }
}

proof fn Rule.none_is_missing(self, rows: [Row], row: Row, target: [u8], edges: Edges) {
  require @are_in_position(rows, target, edges), @leads_to(row, target, edges)
  claim rows.has(row) or rows.size < @predecessor_count(target, edges)

  @position_is_in_range(row, target, edges)
  if rows.get(@position(row, target, edges)) is some(listed) {
    @positions_differ(listed, row, target, edges)
  }
}
