// How much work a search may still do. It counts steps of roughly a nanosecond, and never reads the
// clock, so an order gets the same plan on a slow machine as on a fast one.
pub type Budget { pub readonly left: Int }

pub fn Budget.new(steps: Int) -> Budget { Budget { left: steps } }
pub fn Budget.spend(edit self, steps: Int) { @left -= steps }
pub fn Budget.is_spent(self) -> Bool { @left <= 0 }

// One turn's share of a budget, which lasts until the budget is down to `ends_at`. Work that a turn
// can do without should stop then, so that the later turns still get theirs.
pub type Ration { ends_at: Int }

// The first turn's share, if what's left is divided among this many turns.
pub fn Budget.ration(self, turns: Int) -> Ration { Ration { ends_at: @left - @left / turns } }

// This lasts as long as the budget does.
pub fn Ration.whole_budget() -> Ration { Ration { ends_at: 0 } }

pub fn Budget.has_spent(self, ration: Ration) -> Bool { @left <= ration.ends_at }
