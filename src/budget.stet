// How much work a search may still do. It counts steps of roughly a nanosecond, and never reads the
// clock, so an order gets the same plan on a slow machine as on a fast one.
pub type Budget { pub readonly left: Int, ration_end: Int = 0 }

pub fn Budget.new(steps: Int) -> Budget { Budget { left: steps } }
pub fn Budget.spend(edit self, steps: Int) { @left -= steps }
pub fn Budget.is_spent(self) -> Bool { @left <= 0 }

// Shares what's left among this many turns, and starts the first. Work that a turn can do without
// should stop once its *ration* is spent, so that the later turns still get theirs.
pub fn Budget.ration(edit self, turns: Int) { @ration_end = @left - @left / turns }

pub fn Budget.is_ration_spent(self) -> Bool { @left <= @ration_end }
