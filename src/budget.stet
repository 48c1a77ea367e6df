// Limits a search by steps and not by the clock, so that the same input gives the same order.

pub type Budget { steps: Int, pub readonly used: Int = 0 }

pub fn Budget.new(steps: Int) -> Budget { Budget { steps } }

pub fn Budget.spend(edit self, steps: Int) { @used += steps }

// Work stops early only when this is true. So if it's false afterward, the work was completed.
pub fn Budget.is_spent(self) -> Bool { @used > @steps }

pub fn Budget.left(self) -> Int { @steps - @used }
