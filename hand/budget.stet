// Limits how much a drawing may ask for. Work is charged to a budget before any of it is done.

pub type Budget { pub readonly left: Int } where left >= 0

pub data OverBudget {}

pub fn Budget.new(limit: Int) -> Budget {
  require limit >= 0

  Budget { left: limit }
}

pub fn Budget.spend(edit self, amount: i128) fails OverBudget {
  require amount >= 0

  if amount > @left { fail OverBudget {} }
  @left -= Int(amount)
}

// A charge succeeds just when there's enough left, and then it takes exactly its amount.
pub spec fn Budget.was_charged(self, before: Budget, amount: Int, has_succeeded: Bool) -> Bool {
  has_succeeded == (amount <= before.left) and (not has_succeeded or @left == before.left - amount)
}
