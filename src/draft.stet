// A plan that's still being put together. Whatever a search offers it, it finishes as a plan that
// the machine can cut and that makes exactly the order.
import ./job { Job, max_quantity }
import ./pattern {
  Batch, Pattern, can_cut, is_listed_in_order, lay_out, piece_count, piece_length, trimmed,
}
import ./plan { Run, can_cut_all, Times, count_in, fills_exactly, produced }

// `wanted` has how many pieces of each item are still to be planned.
pub type Draft { pub readonly job: Job, pub readonly wanted: List<Int>, runs: List<Run> = [] }
  claim @wanted.size == @job.demands.size and every item, count in @wanted {
    count >= 0 and produced(@runs, item) + count == @job.demands[item].quantity
  }
  claim can_cut_all(@job, @runs)

pub fn Draft.new(job: Job) -> Draft { Draft { job, wanted: job.quantities() } }

// Adds the wanted part of a pattern up to `limit` times, for as long as all of that part is wanted.
// Returns how many times that was, which is 0 if the machine can't cut it.
pub fn Draft.add(edit self, offered: [Batch], limit: Int) -> Int {
  claim @job == old @job

  pattern = trimmed(offered, @wanted)
  if limit < 1 or lay_out(@job, 0, pattern) is none { return 0 }
  @add_run(pattern, limit)
}

fn Draft.add_run(edit self, take pattern: Pattern, limit: Times) -> Times {
  proved require can_cut(@job, 0, pattern)
  proved require every batch in pattern { batch.count <= @wanted[batch.item] }
  claim @job == old @job
  claim @wanted.sum() < (old @wanted).sum()
  claim every item, count in @wanted { count <= (old @wanted)[item] }
  claim every item, count in @wanted {
    count == (old @wanted)[item] - result * count_in(pattern, item)
  }

  times = times_wanted(pattern, @wanted, limit)
  proof counts_are_listed(pattern, @wanted.size)
  take_pieces(edit @wanted, pattern, times)
  @runs.push(Run { stock: 0, pattern, times })
  times
}

fn times_wanted(pattern: [Batch], wanted: [Int], limit: Times) -> Times {
  proved require every batch in pattern {
    batch.item < wanted.size and batch.count <= wanted[batch.item]
  }

  claim every batch in pattern { result * batch.count <= wanted[batch.item] }

  var times = limit
  for batch in pattern { times = min(times, wanted[batch.item] / batch.count) }
  times
}

fn take_pieces(edit wanted: [Int], pattern: [Batch], times: Times) {
  claim wanted.sum() <= (old wanted).sum() - pattern.size
  claim every item, count in wanted {
    count == (old wanted)[item] - times * count_in(pattern, item)
  }

  for batch in pattern { wanted[batch.item] -= times * batch.count }
}

proof fn counts_are_listed(pattern: [Batch], items: Int) {
  require is_listed_in_order(pattern, items)
  claim every batch in pattern { count_in(pattern, batch.item) == batch.count }
  claim every item: Int {
    count_in(pattern, item) == 0 or any batch in pattern { batch.item == item }
  }

  if pattern.last() is some(last) { counts_are_listed(pattern[..pattern.size - 1], last.item) }
}

// Plans the rest as a person would by hand, with the longest pieces that fit each length.
pub fn Draft.finish_greedily(take self) -> List<Run> {
  claim fills_exactly(old @job, result)
  claim terminates

  var skips = List.filled_by(@wanted.size, item => item + 1)
  while first_wanted(@wanted, edit skips, 0) is not none {
    decreases @wanted.sum()

    pattern = longest_first(@job, @wanted, edit skips)
    _ = @add_run(pattern, max_quantity)
  }

  @runs
}

// Each item points to a later one, or to the end, and none between them is still wanted.
spec fn skip_nothing_wanted(skips: [Int], wanted: [Int]) -> Bool {
  skips.size == wanted.size and every item, later in skips {
    item < later <= wanted.size and every between in item + 1..later { wanted[between] <= 0 }
  }
}

// The first item from `start` on that's still wanted. It lengthens the skips that it follows, so
// that later calls soon pass any run of finished items.
fn first_wanted(wanted: [Int], edit skips: [Int], start: Size) -> Size? {
  proved require skip_nothing_wanted(skips, wanted)
  claim skip_nothing_wanted(skips, wanted)
  claim if result is some(item) {
    start <= item < wanted.size and wanted[item] > 0
  } else {
    every item in start..wanted.size { wanted[item] <= 0 }
  }

  var item = start
  while item < wanted.size {
    decreases wanted.size - item

    if wanted[item] > 0 { return item }
    later = skips[item]
    if wanted.get(later) == 0 { skips[item] = skips[later] }
    item = skips[item]
  }

  none
}

fn longest_first(job: Job, wanted: [Int], edit skips: [Int]) -> Pattern {
  proved require wanted.size == job.demands.size, any count in wanted { count > 0 }
  proved require skip_nothing_wanted(skips, wanted)
  claim skip_nothing_wanted(skips, wanted)
  claim can_cut(job, 0, result)
  claim every batch in result { batch.count <= wanted[batch.item] }

  var pattern = List<Batch>(), room = job.capacity(0), next = 0
  while pattern.size < job.size_limit() {
    invariant is_listed_in_order(pattern, next) and 0 <= next <= wanted.size
    invariant pattern.is_empty() == (next == 0)
    invariant room >= 0
    invariant room
      == job.capacity(0) - piece_length(job, pattern) - piece_count(pattern) * job.machine.kerf

    next += job.demands[next..].partition_point(demand => demand.length + job.machine.kerf > room)
    item = first_wanted(wanted, edit skips, next) else break
    count = min(wanted[item], room / job.span(item))
    pattern.push(Batch { item, count })
    room -= count * job.span(item)
    next = item + 1
  }

  pattern
}

pub fn greedy_plan(job: Job) -> List<Run> {
  claim fills_exactly(job, result)

  Draft(job).finish_greedily()
}
