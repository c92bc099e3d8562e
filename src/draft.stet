// A plan that's still being put together.
import ./job { Job }
import ./pattern { Batch, Pattern }
import ./plan { Run }

// `wanted` has how many pieces of each item are still to be planned.
pub type Draft { pub readonly wanted: List<Int>, pub readonly runs: List<Run> = [] }

pub fn Draft.new(job: Job) -> Draft { Draft { wanted: job.quantities() } }

// Adds the pattern for as long as all of its pieces are wanted.
fn Draft.repeat(edit self, take pattern: Pattern) {
  times = pattern.map(batch => @wanted[batch.item] / batch.count).min()
    else panic("a pattern has a piece")
  for batch in pattern { @wanted[batch.item] -= times * batch.count }
  @runs.push(Run { pattern, times })
}

// Plans the rest as a person would by hand, with the longest pieces that fit each length.
pub fn Draft.finish_greedily(edit self, job: Job) {
  var open = List<Size>()
  for item, wanted in @wanted {
    if wanted > 0 { open.push(item) }
  }

  while not open.is_empty() {
    pattern = longest_first(job, @wanted, open)
    @repeat(pattern)
    for batch in pattern {
      if @wanted[batch.item] == 0 {
        _ = open.remove(open.partition_point(item => item < batch.item))
      }
    }
  }
}

fn longest_first(job: Job, wanted: [Int], open: [Size]) -> Pattern {
  var pattern = List<Batch>(), room = job.capacity(), next = 0
  while pattern.size < job.size_limit() {
    next += open[next..].partition_point(item => job.span(item) > room)
    item = open.get(next) else break
    count = min(wanted[item], room / job.span(item))
    pattern.push(Batch { item, count })
    room -= count * job.span(item)
    next += 1
  }

  pattern
}

pub fn greedy_plan(job: Job) -> List<Run> {
  var draft = Draft(job)
  draft.finish_greedily(job)
  draft.runs
}
