// A plan that's still being put together. Whatever a search offers it, it finishes as a plan that
// the machine can cut and that makes exactly the order.
import ./job { Job, is_rising, max_quantity }
import ./pattern {
  Batch, Pattern, can_cut, is_listed_in_order, lay_out, piece_count, piece_length, trimmed,
}
import ./plan { Run, Times, count_in, fills_exactly, produced }

// `wanted` has how many pieces of each item are still to be planned.
pub type Draft { pub readonly job: Job, pub readonly wanted: List<Int>, runs: List<Run> = [] }
  claim @wanted.size == @job.demands.size and every item, count in @wanted {
    count >= 0 and produced(@runs, item) + count == @job.demands[item].quantity
  }
  claim every run in @runs { can_cut(@job, run.pattern) }

pub fn Draft.new(job: Job) -> Draft { Draft { job, wanted: job.quantities() } }

// Adds the wanted part of a pattern up to `limit` times, for as long as all of that part is wanted.
// Returns how many times that was, which is 0 if the machine can't cut it.
pub fn Draft.add(edit self, offered: [Batch], limit: Int) -> Int {
  claim @job == old @job

  pattern = trimmed(offered, @wanted)
  if limit < 1 or lay_out(@job, pattern) is none { return 0 }
  @add_run(pattern, limit)
}

fn Draft.add_run(edit self, take pattern: Pattern, limit: Times) -> Times {
  proved require can_cut(@job, pattern)
  proved require every batch in pattern { batch.count <= @wanted[batch.item] }
  claim @job == old @job
  claim @wanted.sum() < (old @wanted).sum()
  claim every item, count in @wanted {
    count == (old @wanted)[item] - result * count_in(pattern, item)
  }

  times = times_wanted(pattern, @wanted, limit)
  proof counts_are_listed(pattern, @wanted.size)
  take_pieces(edit @wanted, pattern, times)
  @runs.push(Run { pattern, times })
  times
}

fn times_wanted(pattern: [Batch], wanted: [Int], limit: Times) -> Times {
  proved require every batch in pattern {
    batch.item < wanted.size and batch.count <= wanted[batch.item]
  }

  claim every batch in pattern { result * batch.count <= wanted[batch.item] }

  var times = limit
  for batch in pattern { times = min(times, wanted[batch.item] / batch.count) }
  times
}

fn take_pieces(edit wanted: [Int], pattern: [Batch], times: Times) {
  claim wanted.sum() <= (old wanted).sum() - pattern.size
  claim every item, count in wanted {
    count == (old wanted)[item] - times * count_in(pattern, item)
  }

  for batch in pattern { wanted[batch.item] -= times * batch.count }
}

proof fn counts_are_listed(pattern: [Batch], items: Int) {
  require is_listed_in_order(pattern, items)
  claim every batch in pattern { count_in(pattern, batch.item) == batch.count }
  claim every item: Int {
    count_in(pattern, item) == 0 or any batch in pattern { batch.item == item }
  }

  if pattern.last() is some(last) { counts_are_listed(pattern[..pattern.size - 1], last.item) }
}

// Plans the rest as a person would by hand, with the longest pieces that fit each length.
pub fn Draft.finish_greedily(take self) -> List<Run> {
  claim fills_exactly(old @job, result)
  claim terminates

  var open = List<Size>()
  for item, wanted in @wanted {
    invariant lists_wanted(open, @wanted[..item])

    if wanted > 0 { open.push(item) }
  }

  while not open.is_empty() {
    invariant lists_wanted(open, @wanted) and @job == old @job
    decreases @wanted.sum()

    pattern = longest_first(@job, @wanted, open)
    spec before = @wanted
    _ = @add_run(pattern, max_quantity)
    proof counts_are_listed(pattern, @wanted.size)
    close_finished(edit open, pattern, @wanted)
  }

  @runs
}

// `open` has the items that are still wanted, in order.
spec fn lists_wanted(open: [Size], wanted: [Int]) -> Bool {
  is_rising(open)
    and (every item in open { item < wanted.size and wanted[item] > 0 })
    and every item, count in wanted { count <= 0 or open.has(item) }
}

fn close_finished(edit open: List<Size>, pattern: [Batch], wanted: [Int]) {
  proved require is_rising(open), is_listed_in_order(pattern, wanted.size)
  proved require every batch in pattern { open.has(batch.item) }
  claim is_rising(open)
  claim every item: Size {
    open.has(item)
      == ((old open).has(item)
        and not (any batch in pattern { batch.item == item and wanted[item] == 0 }))
  }

  for done, batch in pattern {
    invariant every item: Size {
      open.has(item)
        == ((old open).has(item)
          and not (any earlier in pattern[..done] { earlier.item == item and wanted[item] == 0 }))
    }

    if wanted[batch.item] == 0 { remove_item(edit open, batch.item) }
  }
}

fn remove_item(edit open: List<Size>, closed: Size) {
  proved require is_rising(open), open.has(closed)
  claim is_rising(open)
  claim every item: Size { open.has(item) == ((old open).has(item) and item != closed) }

  _ = open.remove(open.partition_point(item => item < closed))
}

fn longest_first(job: Job, wanted: [Int], open: [Size]) -> Pattern {
  proved require wanted.size == job.demands.size, lists_wanted(open, wanted), open.size > 0
  claim can_cut(job, result)
  claim every batch in result { open.has(batch.item) and batch.count <= wanted[batch.item] }

  var pattern = List<Batch>(), room = job.capacity(), next = 0
  while pattern.size < job.size_limit() {
    invariant is_listed_in_order(pattern, if next == 0 { 0 } else { open[next - 1] + 1 })
    invariant pattern.is_empty() == (next == 0)
    invariant room >= 0
    invariant room
      == job.capacity() - piece_length(job, pattern) - piece_count(pattern) * job.machine.kerf

    next += open[next..].partition_point(item => job.span(item) > room)
    item = open.get(next) else break
    count = min(wanted[item], room / job.span(item))
    pattern.push(Batch { item, count })
    room -= count * job.span(item)
    next += 1
  }

  pattern
}

pub fn greedy_plan(job: Job) -> List<Run> {
  claim fills_exactly(job, result)

  Draft(job).finish_greedily()
}
