// Limits a search's work. A *step* is roughly one link followed or one cell written. Work is paid
// for before it's done, so a budget limits memory too.
//
// Each search claims that it makes one Meter, with its caller's budget, and that it fails exactly
// when that runs out. Each function that spends from a Meter claims that it has paid for every call
// of the helpers that do its work, and for every cell that it returns.

// The search stopped before it had an answer. This says nothing about the rule.
pub data OutOfBudget { budget: Size }

pub OutOfBudget is Shown {
  fn text(self) -> Text { "the search needs more than its budget of {@budget} steps" }
}

// It can't be copied, since work that was paid for from a copy would be free.
pub unique type Meter { budget: Size, pub readonly steps_left: Size }

pub fn Meter.new(budget: Size) -> Meter {
  claim result.budget == budget and result.steps_left == budget

  Meter { budget, steps_left: budget }
}

pub fn Meter.spend(edit self, steps: Size, times: Size = 1) fails OutOfBudget {
  claim fails == (steps * times > old @steps_left)
  claim @paid_since(old self) == if succeeds { steps * times } else { 0 }

  cost = i128(steps) * i128(times)
  if cost > @steps_left { fail OutOfBudget { budget: @budget } }
  @steps_left -= Int(cost)
}

pub spec fn Meter.paid_since(self, earlier: Meter) -> Int { earlier.steps_left - @steps_left }
