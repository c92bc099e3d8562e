// What the planner asks for: the machine, and the pieces to cut on it.

// A length as people write it, in whatever unit they use. Inside the program, a length is a whole
// number of ticks, which are ten-thousandths of that unit.
pub type Measurement = Decimal(4)

// These ranges keep every length and count exact in a float, and their products inside an i128.
pub const max_ticks = 1_000_000_000_000
pub const max_quantity = 1_000_000_000

pub type Length = Int where 1 <= it <= max_ticks
pub type Kerf = Int where 0 <= it <= max_ticks
pub type Quantity = Int where 1 <= it <= max_quantity
pub type SizeLimit = Int where it >= 1

// `kerf` is the tubing that one cut wastes, and `max_sizes` is how many different sizes the machine
// can cut from one stock length, if it has a limit.
pub data Machine { stock: Length, kerf: Kerf, max_sizes: SizeLimit? = none }

pub data Demand { length: Length, quantity: Quantity }

// There's one demand for each size, longest first. An "item" is a position in `demands`.
pub data Job { machine: Machine, demands: List<Demand> }
  where every demand in demands { demand.length <= machine.stock },
    every item in 1..demands.size { demands[item - 1].length > demands[item].length }

pub spec fn is_rising(items: [Size]) -> Bool {
  every later in 0..items.size {
    every earlier in 0..later { items[earlier] < items[later] }
  }
}

pub spec fn Job.quantity_of(self, length: Int) -> Int {
  @demands.sum(demand => if demand.length == length { demand.quantity } else { 0 })
}

pub fn Job.quantities(self) -> List<Int> { @demands.map(demand => Int(demand.quantity)) }

// A piece takes up its own length and one cut, which together are its *span*. The last piece needs
// no cut after it, so the spans in a pattern may add up to the stock length and one cut.
pub fn Job.span(self, item: Size) -> Int { @demands[item].length + @machine.kerf }
pub fn Job.capacity(self) -> Int { @machine.stock + @machine.kerf }

// The most different sizes that a pattern may have.
pub fn Job.size_limit(self) -> Int { min(@machine.max_sizes else @demands.size, @demands.size) }

// The most pieces of an item that one stock length can give toward the order.
pub fn Job.most_per_length(self, item: Size) -> Int {
  min(@demands[item].quantity, @capacity() / @span(item))
}

// Whether a stock length has room for more different sizes than the machine allows.
pub fn Job.size_limit_matters(self) -> Bool {
  if @size_limit() == @demands.size { return false }
  shortest = @demands.last_items(@size_limit() + 1)
  shortest.sum(demand => i128(demand.length) + @machine.kerf) <= @capacity()
}
