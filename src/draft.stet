// A plan that's still being put together.
import ./job { Job, max_quantity }
import ./pattern { Batch, Pattern, trimmed }
import ./plan { Run }

// `wanted` has how many pieces of each item are still to be planned.
pub type Draft { pub readonly wanted: List<Int>, pub readonly runs: List<Run> = [] }

pub fn Draft.new(job: Job) -> Draft { Draft { wanted: job.quantities() } }

// Adds the wanted part of a pattern up to `limit` times, for as long as all of that part is wanted.
// Returns how many times that was.
pub fn Draft.add(edit self, offered: [Batch], limit: Int) -> Int {
  pattern = trimmed(offered, @wanted)
  if pattern.is_empty() or limit < 1 { return 0 }
  var times = limit
  for batch in pattern { times = min(times, @wanted[batch.item] / batch.count) }
  for batch in pattern { @wanted[batch.item] -= times * batch.count }
  @runs.push(Run { pattern, times })
  times
}

// Plans the rest as a person would by hand, with the longest pieces that fit each length.
pub fn Draft.finish_greedily(edit self, job: Job) {
  var open = List<Size>()
  for item, wanted in @wanted {
    if wanted > 0 { open.push(item) }
  }

  while not open.is_empty() {
    pattern = longest_first(job, @wanted, open)
    _ = @add(pattern, max_quantity)
    for batch in pattern {
      if @wanted[batch.item] == 0 {
        _ = open.remove(open.partition_point(item => item < batch.item))
      }
    }
  }
}

fn longest_first(job: Job, wanted: [Int], open: [Size]) -> Pattern {
  var pattern = List<Batch>(), room = job.capacity(), next = 0
  while pattern.size < job.size_limit() {
    next += open[next..].partition_point(item => job.span(item) > room)
    item = open.get(next) else break
    count = min(wanted[item], room / job.span(item))
    pattern.push(Batch { item, count })
    room -= count * job.span(item)
    next += 1
  }

  pattern
}

pub fn greedy_plan(job: Job) -> List<Run> {
  var draft = Draft(job)
  draft.finish_greedily(job)
  draft.runs
}
