// How much work a search may still do. It counts steps of roughly a nanosecond, and never reads the
// clock, so an order gets the same plan on a slow machine as on a fast one.
pub type Budget { pub readonly left: Int }

pub fn Budget.new(steps: Int) -> Budget { Budget { left: steps } }
pub fn Budget.spend(edit self, steps: Int) { @left -= steps }
pub fn Budget.is_spent(self) -> Bool { @left <= 0 }
