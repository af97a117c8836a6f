// The overlap graph, which is also known as a de Bruijn graph.
//
// Neighboring windows share `width - 1` cells. Each such run of cells is a *node*. Each window is a
// *link* from the node that it begins with to the one that it ends with, and its *label* is the
// symbol that the table gives it. So a strip is a *walk* along links, whose labels spell the next
// row, and a row's predecessors are the walks that spell it and that suit its edges.

part of rowrules

data Link { to: Size, label: u8 }

// Where a walk has to finish.
type Goal = anywhere | at_node(Size) | in_border(u8)

spec fn is_overlap_graph(links: [List<Link>], symbols: Int, table: [u8]) -> Bool {
  every node in 0..links.size {
    links[node].size == symbols and every symbol in 0..symbols {
      links[node][symbol].to < links.size
        and links[node][symbol].to == (node * symbols + symbol) % links.size
        and table.get(node * symbols + symbol) == links[node][symbol].label
    }
  }
}

fn link_windows(symbols: SymbolCount, table: [u8]) -> List<List<Link>> {
  claim result.size == table.size / symbols and is_overlap_graph(result, symbols, table)

  nodes = table.size / symbols
  List.filled_by(nodes, node => List.filled_by(symbols, symbol => {
    window = node * symbols + symbol
    Link { to: window % nodes, label: table[window] }
  }))
}

// Returns where a walk from `start` has to finish, or none if no strip with these edges starts so.
fn Rule.goal_from(self, start: Size, edges: Edges) -> Goal? {
  claim result == @goal(start, edges)

  match edges {
    :open => :anywhere
    :ring => :at_node(start)
    :border(border) => {
      outside = digits_of(start, @symbols, @width - 1)[..@left]
      if outside.all(cell => cell == border) { :in_border(border) } else { none }
    }
  }
}

spec fn Rule.goal(self, start: Size, edges: Edges) -> Goal? {
  match edges {
    :open => :anywhere
    :ring => :at_node(start)
    :border(border) => {
      outside = digits(start, @symbols, @width - 1)[..@left]
      if outside.all(cell => cell == border) { :in_border(border) } else { none }
    }
  }
}

fn Rule.can_finish_at(self, node: Size, goal: Goal) -> Bool {
  claim result == @meets(node, goal)

  match goal {
    :anywhere => true
    :at_node(wanted) => node == wanted
    :in_border(border) => digits_of(node, @symbols, @width - 1)[@left..].all(cell => cell == border)
  }
}

spec fn Rule.meets(self, node: Int, goal: Goal) -> Bool {
  match goal {
    :anywhere => true
    :at_node(wanted) => node == wanted
    :in_border(border) => digits(node, @symbols, @width - 1)[@left..].all(cell => cell == border)
  }
}

// How many walks from a node spell `labels` and meet the goal.
spec fn Rule.walks(self, node: Int, labels: [u8], goal: Goal) -> Int {
  decreases (labels.size, @symbols + 1)
  claim result >= 0

  if labels.size == 0 {
    return if @meets(node, goal) { 1 } else { 0 }
  }

  @walks_below(node, @symbols, labels, goal)
}

// How many of those begin by adding a symbol that's less than `bound`.
spec fn Rule.walks_below(self, node: Int, bound: Int, labels: [u8], goal: Goal) -> Int {
  decreases (labels.size, bound)
  claim result >= 0

  if not (0 <= node < @links.size and 0 < bound <= @links[node].size and labels.size > 0) {
    return 0
  }

  link = @links[node][bound - 1]
  onward = if link.label == labels[0] { @walks(link.to, labels[1..], goal) } else { 0 }
  @walks_below(node, bound - 1, labels, goal) + onward
}
