// A plan that's still being put together. Whatever a search offers it, it finishes as a plan that
// the machine can cut from what's on hand, and that makes exactly the order.
import ./coil
import ./job { Job, max_quantity }
import ./pattern {
  Batch, Pattern, can_cut, is_listed_in_order, lay_out, piece_count, piece_length, wanted_part,
}
import ./plan {
  Cutting, Run, can_cut_all, Times, count_in, fills_exactly, is_on_hand, produced, taken_of,
}

// `wanted` has how many pieces of each item are still to be planned, and `taken` has how many
// lengths of each stock have been.
pub type Draft {
  pub readonly job: Job,
  pub readonly wanted: List<Int>,
  pub readonly taken: List<Int>,
  runs: List<Run> = [],
}
  claim @wanted.size == @job.demands.size and every item, count in @wanted {
    count >= 0 and produced(@runs, item) + count == @job.demands[item].quantity
  }
  claim @taken.size == @job.stocks.size
    and every stock, count in @taken { count == taken_of(@runs, stock) }
  claim can_cut_all(@job, @runs) and is_on_hand(@job, @runs)

pub fn Draft.new(job: Job) -> Draft {
  Draft { job, wanted: job.quantities(), taken: List.filled(job.stocks.size, 0) }
}

// Adds the wanted part of a pattern up to `limit` times, for as long as all of that part is wanted
// and the stock lasts. Returns how many times that was, which is 0 if the machine can't cut it.
pub fn Draft.add(edit self, stock: Size, offered: [Batch], limit: Int) -> Int {
  claim @job == old @job

  pattern = wanted_part(offered, @wanted)
  if limit < 1 or lay_out(@job, stock, pattern) is none or not @has_left(stock) { return 0 }
  @add_run(stock, pattern, limit)
}

pub fn Draft.has_left(self, stock: Size) -> Bool { @job.stocks[stock].is_left(@taken[stock]) }

fn Draft.add_run(edit self, stock: Size, take pattern: Pattern, limit: Times) -> Times {
  proved require can_cut(@job, stock, pattern) and @has_left(stock)
  proved require every batch in pattern { batch.count <= @wanted[batch.item] }
  claim @job == old @job
  claim @wanted.sum() < (old @wanted).sum()
  claim every item, count in @wanted { count <= (old @wanted)[item] }
  claim every item, count in @wanted {
    count == (old @wanted)[item] - result * count_in(pattern, item)
  }

  times = times_wanted(pattern, @wanted, @job.stocks[stock].available(@taken[stock], limit))
  proof counts_are_listed(pattern, @wanted.size)
  take_pieces(edit @wanted, pattern, times)
  @taken[stock] += times
  @runs.push(Run { stock, pattern, times })
  times
}

fn times_wanted(pattern: [Batch], wanted: [Int], limit: Times) -> Times {
  proved require every batch in pattern {
    batch.item < wanted.size and batch.count <= wanted[batch.item]
  }

  claim result <= limit
  claim every batch in pattern { result * batch.count <= wanted[batch.item] }

  var times = limit
  for batch in pattern { times = min(times, wanted[batch.item] / batch.count) }
  times
}

fn take_pieces(edit wanted: [Int], pattern: [Batch], times: Times) {
  claim wanted.sum() <= (old wanted).sum() - pattern.size
  claim every item, count in wanted {
    count == (old wanted)[item] - times * count_in(pattern, item)
  }

  for batch in pattern { wanted[batch.item] -= times * batch.count }
}

proof fn counts_are_listed(pattern: [Batch], items: Int) {
  require is_listed_in_order(pattern, items)
  claim every batch in pattern { count_in(pattern, batch.item) == batch.count }
  claim every item: Int {
    count_in(pattern, item) == 0 or any batch in pattern { batch.item == item }
  }

  if pattern.last() is some(last) { counts_are_listed(pattern[..pattern.size - 1], last.item) }
}

// Plans the rest as a person would by hand, with the longest pieces that fit each length. The
// limited stocks whose room is cheapest go first. After that, the longest piece gets the cheapest
// room that will hold it. In both passes, a coil is passed over if a short stock would give the
// tubing that's used for less.
pub fn Draft.finish_greedily(take self) -> List<Run> {
  claim fills_exactly(old @job, result)
  claim terminates

  var skips = List.filled_by(@wanted.size, item => item + 1)
  stocks = by_price_of_room(@job)
  for stock in stocks {
    if @job.stocks[stock].on_hand is none { break }
    while @has_left(stock) {
      decreases @wanted.sum()

      pattern = longest_first(@job, stock, @wanted, edit skips)
      if pattern.is_empty() or @cheaper_cutting(stock, pattern, stocks, edit skips) is not none {
        break
      }

      _ = @add_run(stock, pattern, max_quantity)
    }
  }

  while first_wanted(@wanted, edit skips, 0) is some(longest) {
    decreases @wanted.sum()

    var stock = @first_to_hold(longest, stocks)
    var pattern = longest_first(@job, stock, @wanted, edit skips)
    if @cheaper_cutting(stock, pattern, stocks, edit skips) is some(better) {
      (stock, pattern) = (better.stock, better.pattern)
    }

    _ = @add_run(stock, pattern, max_quantity)
  }

  @runs
}

fn by_price_of_room(job: Job) -> List<Size> {
  claim every stock in result { stock < job.stocks.size }

  stocks = List.filled_by(job.stocks.size, stock => Size(stock))
  stocks.sorted_by(stock => F64(job.stocks[stock].price) / F64(job.capacity(stock)))
}

fn Draft.first_to_hold(self, item: Size, stocks: [Size]) -> Size {
  stocks.first_where(stock => @job.span(item) <= @job.capacity(stock) and @has_left(stock))
    else panic("an unlimited stock holds any piece")
}

// The size limit, or the end of the order, can leave most of a coil as scrap, however cheap its
// room is. This tries the cheapest unlimited short stock that holds the first piece, in case that
// gives its tubing for less.
fn Draft.cheaper_cutting(
  self,
  stock: Size,
  pattern: [Batch],
  stocks: [Size],
  edit skips: [Int],
) -> Cutting? {
  proved require every batch in pattern {
    batch.item < @wanted.size and batch.count <= @wanted[batch.item]
  }

  proved require every other in stocks { other < @job.stocks.size }
  proved require skip_nothing_wanted(skips, @wanted)
  claim skip_nothing_wanted(skips, @wanted)
  claim if result is some(cutting) {
    can_cut(@job, cutting.stock, cutting.pattern)
      and @has_left(cutting.stock)
      and every batch in cutting.pattern { batch.count <= @wanted[batch.item] }
  }

  (span, room) = (@job.span(pattern[0].item), coil.longest_rival(@job, stock))
  short = try stocks.first_where(
    other => @job.stocks[other].on_hand is none and span <= @job.capacity(other) <= room
  )
  rival = longest_first(@job, short, @wanted, edit skips)
  if price_of_tubing(@job, short, rival) >= price_of_tubing(@job, stock, pattern) { return none }
  Cutting { stock: short, pattern: rival }
}

fn price_of_tubing(job: Job, stock: Size, pattern: [Batch]) -> F64 {
  F64(job.stocks[stock].price) / F64(pattern.sum(batch => batch.count * job.span(batch.item)))
}

// Each item points to a later one, or to the end, and none between them is still wanted.
spec fn skip_nothing_wanted(skips: [Int], wanted: [Int]) -> Bool {
  skips.size == wanted.size and every item, later in skips {
    item < later <= wanted.size and every between in item + 1..later { wanted[between] <= 0 }
  }
}

// The first item from `start` on that's still wanted. It lengthens the skips that it follows, so
// that later calls soon pass any run of finished items.
fn first_wanted(wanted: [Int], edit skips: [Int], start: Size) -> Size? {
  proved require skip_nothing_wanted(skips, wanted)
  claim skip_nothing_wanted(skips, wanted)
  claim if result is some(item) {
    start <= item < wanted.size and wanted[item] > 0
  } else {
    every item in start..wanted.size { wanted[item] <= 0 }
  }

  var item = start
  while item < wanted.size {
    decreases wanted.size - item

    if wanted[item] > 0 { return item }
    later = skips[item]
    if wanted.get(later) == 0 { skips[item] = skips[later] }
    item = skips[item]
  }

  none
}

// This is empty if the stock is too short for all that's wanted.
fn longest_first(job: Job, stock: Size, wanted: [Int], edit skips: [Int]) -> Pattern {
  proved require wanted.size == job.demands.size, stock < job.stocks.size
  proved require skip_nothing_wanted(skips, wanted)
  claim skip_nothing_wanted(skips, wanted)
  claim if result.is_empty() {
    every item, count in wanted {
      count <= 0 or job.machine.trim + job.demands[item].length > job.stocks[stock].length
    }
  } else {
    can_cut(job, stock, result)
  }

  claim every batch in result { batch.count <= wanted[batch.item] }

  var pattern = List<Batch>(), room = job.capacity(stock), next = 0
  while pattern.size < job.size_limit() {
    invariant is_listed_in_order(pattern, next) and 0 <= next <= wanted.size
    invariant pattern.is_empty() == (next == 0)
    invariant room >= 0
    invariant room
      == job.capacity(stock) - piece_length(job, pattern) - piece_count(pattern) * job.machine.kerf

    next += job.demands[next..].partition_point(demand => demand.length + job.machine.kerf > room)
    item = first_wanted(wanted, edit skips, next) else break
    count = min(wanted[item], room / job.span(item))
    pattern.push(Batch { item, count })
    room -= count * job.span(item)
    next = item + 1
  }

  pattern
}

pub fn greedy_plan(job: Job) -> List<Run> {
  claim fills_exactly(job, result)

  Draft(job).finish_greedily()
}
