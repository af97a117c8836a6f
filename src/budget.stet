// Limits a search's work. A *step* is roughly one link followed or one cell written. Work is paid
// for before it's done, so a budget limits memory too.

// The search stopped before it had an answer. This says nothing about the rule.
pub data OutOfBudget { budget: Size }

pub OutOfBudget is Shown {
  fn text(self) -> Text { "the search needs more than its budget of {@budget} steps" }
}

pub type Meter { budget: Size, steps_left: Size }

pub fn Meter.new(budget: Size) -> Meter { Meter { budget, steps_left: budget } }

pub fn Meter.spend(edit self, steps: Size, times: Size = 1) fails OutOfBudget {
  claim fails == (steps * times > old @steps_left)
  claim if succeeds { @steps_left == old @steps_left - steps * times }

  cost = i128(steps) * i128(times)
  if cost > @steps_left { fail OutOfBudget { budget: @budget } }
  @steps_left -= Int(cost)
}
