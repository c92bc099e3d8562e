// What the planner asks for: the machine, the stocks, and the pieces to cut from them.

// A length or a price as people write it, in whatever unit they use. Inside the program, it's a
// whole number of ticks, which are ten-thousandths of that unit.
pub type Measurement = Decimal(4)

// These ranges keep every length and count exact in a float, and their products inside an i128.
pub const max_ticks = 1_000_000_000_000
pub const max_quantity = 1_000_000_000

// These are the stock list's limits. The price is in ticks.
pub const max_price = 10_000_000_000
pub const max_stocks = 1000

pub type Length = Int where 1 <= it <= max_ticks
pub type Kerf = Int where 0 <= it <= max_ticks
pub type Trim = Int where 0 <= it <= max_ticks
pub type Quantity = Int where 1 <= it <= max_quantity
pub type Price = Int where 0 <= it <= max_price
pub type OnHand = Int where 0 <= it <= max_quantity
pub type SizeLimit = Int where it >= 1

// `kerf` is the tubing that one cut wastes, and `max_sizes` is how many different sizes the machine
// can cut from one stock length, if it has a limit. `trim` is what comes off the front of each
// length first, including the cut that removes it.
pub data Machine { kerf: Kerf, max_sizes: SizeLimit? = none, trim: Trim = 0 }

// What's left of a stock length for the pieces and their cuts.
pub fn Machine.after_trim(self, length: Length) -> Int { max(length - @trim, 0) }

// `price` is for one length, and `on_hand` is none if there's no limit.
pub data Stock { length: Length, price: Price, on_hand: OnHand? = none }
  where on_hand is not none or price >= 1

// How many of the `wanted` lengths are there, once `taken` have gone.
pub fn Stock.available(self, taken: Int, wanted: Int) -> Int {
  if @on_hand is some(count) { min(wanted, count - taken) } else { wanted }
}

pub fn Stock.is_left(self, taken: Int) -> Bool { @available(taken, 1) >= 1 }

// The longest come first, and then the cheapest. Elsewhere, a `stock` number is a position here.
pub type Stocks = List<Stock>
  where any stock in it { stock.on_hand is none },
    every at in 1..it.size { comes_before(it[at - 1], it[at]) }

pub const longest_stock: Size = 0

pub fn comes_before(first: Stock, second: Stock) -> Bool {
  first.length > second.length or (first.length == second.length and first.price < second.price)
}

// One length, with no limit. It costs one tick, so a plan's cost is its number of lengths.
pub fn plain_stock(length: Length) -> Stocks { [Stock { length, price: 1 }] }

// What the planner is told about: the lengths of one plain stock, or the cost of a list's.
pub type Goal = fewest_lengths | least_cost

pub spec fn is_plain(stocks: [Stock]) -> Bool {
  stocks.size == 1 and stocks[0].price == 1 and stocks[0].on_hand is none
}

// The largest number that divides every price, and so every plan's cost.
pub fn price_step(stocks: Stocks) -> Int {
  claim result >= 1 and every stock in stocks { stock.price % result == 0 }
  claim every divisor: Int {
    if divisor >= 1 and (every stock in stocks { stock.price % divisor == 0 }) { divisor <= result }
  }

  var step = 0
  for done, stock in stocks {
    invariant step >= 0 and every earlier in stocks[..done] { divides(step, earlier.price) }
    invariant every divisor: Int {
      if divisor >= 1 and (every earlier in stocks[..done] { earlier.price % divisor == 0 }) {
        step % divisor == 0
      }
    }

    step = step.gcd(stock.price)
  }

  step
}

spec fn divides(divisor: Int, number: Int) -> Bool {
  number == 0 or (divisor >= 1 and number % divisor == 0)
}

// No piece may be longer than what the trim leaves of this, so that a plan always exists.
pub fn longest_unlimited(stocks: Stocks) -> Length {
  claim any stock in stocks { stock.on_hand is none and stock.length == result }
  claim every stock in stocks {
    if stock.on_hand is none { stock.length <= result }
  }

  stocks.filter(stock => stock.on_hand is none).map(stock => stock.length).max()
    else panic("some stock is unlimited")
}

pub data Demand { length: Length, quantity: Quantity }

// There's one demand for each size, longest first. An "item" is a position in `demands`.
pub data Job { machine: Machine, stocks: Stocks, demands: List<Demand> }
  where any stock in stocks {
    stock.on_hand is none
      and every demand in demands { machine.trim + demand.length <= stock.length }
  },
    every item in 1..demands.size { demands[item - 1].length > demands[item].length }

// A *stub* is a stock that the trim would use up. No plan can take one, but its price and its room
// could still lower the minimum. An empty order keeps its stocks, since they may all be stubs.
pub fn Job.without_stubs(self) -> Job {
  claim result.machine == @machine and result.demands == @demands
  claim if @machine.trim == 0 or @stocks.size == 1 { result == self }
  claim result.stocks == @stocks.first_items(result.stocks.size)
  claim every at, stock in @stocks {
    (at < result.stocks.size) == (stock.length > @machine.trim or @demands.is_empty())
  }

  if @demands.is_empty() { return self }
  first_stub = @stocks.find_where(stock => stock.length <= @machine.trim) else return self
  Job { ..self, stocks: copy @stocks[..first_stub] }
}

pub spec fn is_rising(items: [Size]) -> Bool {
  every later in 0..items.size {
    every earlier in 0..later { items[earlier] < items[later] }
  }
}

pub spec fn Job.quantity_of(self, length: Int) -> Int {
  @demands.sum(demand => if demand.length == length { demand.quantity } else { 0 })
}

pub fn Job.quantities(self) -> List<Int> { @demands.map(demand => Int(demand.quantity)) }

// A piece takes up its own length and one cut, which together are its *span*. The last piece needs
// no cut after it, so the spans in a pattern may add up to the trimmed length and one cut.
pub fn Job.span(self, item: Size) -> Int { @demands[item].length + @machine.kerf }

pub fn Job.capacity(self, stock: Size) -> Int {
  @machine.after_trim(@stocks[stock].length) + @machine.kerf
}

// The most different sizes that a pattern may have.
pub fn Job.size_limit(self) -> Int { min(@machine.max_sizes else @demands.size, @demands.size) }

// The most pieces of an item that one stock length can give toward the order.
pub fn Job.most_per_length(self, stock: Size, item: Size) -> Int {
  min(@demands[item].quantity, @capacity(stock) / @span(item))
}

// Whether a stock length has room for more different sizes than the machine allows.
pub fn Job.size_limit_matters(self, stock: Size) -> Bool {
  if @size_limit() == @demands.size { return false }
  shortest = @demands.last_items(@size_limit() + 1)
  shortest.sum(demand => i128(demand.length) + @machine.kerf) <= @capacity(stock)
}

// The search measures costs and values in lengths of the dearest stock.
pub fn Job.dearest_price(self) -> Int {
  @stocks.map(stock => Int(stock.price)).max() else panic("there's a stock")
}

pub fn Job.relative_prices(self) -> List<F64> {
  dearest = F64(@dearest_price())
  @stocks.map(stock => F64(stock.price) / dearest)
}

// How many steps make up the dearest price.
pub fn Job.dearest_in_steps(self) -> F64 { F64(@dearest_price() / price_step(@stocks)) }

// The unlimited stock on which an item's pieces cost the least, if they're cut by themselves.
pub fn Job.cheapest_alone(self, item: Size) -> Size {
  costs = List.filled_by(@stocks.size, stock => {
    most = if @stocks[stock].on_hand is none { @most_per_length(stock, item) } else { 0 }
    if most > 0 { F64(@stocks[stock].price) / F64(most) } else { F64.infinity() }
  })

  costs.find_min_by(cost => cost) else panic("there's a stock")
}
