// A plan in whole stock lengths. Any search may propose one, and only `Plan.check` can accept it.
import ./job { Job }
import ./pattern { Batch, Pattern, can_cut, lay_out }

pub type Times = Int where it >= 1

// Some stock lengths that are all cut the same way.
pub data Run { pattern: Pattern, times: Times }

pub spec fn count_in(pattern: [Batch], item: Int) -> Int {
  pattern.sum(batch => if batch.item == item { batch.count } else { 0 })
}

pub spec fn produced(runs: [Run], item: Int) -> Int {
  runs.sum(run => run.times * count_in(run.pattern, item))
}

// Any way at all to fill the order on this machine, even one that makes spare pieces.
pub spec fn fills(job: Job, runs: [Run]) -> Bool {
  (every run in runs { can_cut(job, run.pattern) })
    and every item, demand in job.demands { produced(runs, item) >= demand.quantity }
}

// The machine can cut these runs, and they make exactly what was ordered.
pub spec fn fills_exactly(job: Job, runs: [Run]) -> Bool {
  (every run in runs { can_cut(job, run.pattern) })
    and every item, demand in job.demands { produced(runs, item) == demand.quantity }
}

pub spec fn stock_taken(runs: [Run]) -> Int { runs.sum(run => run.times) }

pub fn lengths_used(runs: [Run]) -> Int {
  claim result == stock_taken(runs)

  runs.sum(run => Int(run.times))
}

// Joins the runs that have the same pattern, and puts the longest run first.
pub fn tidied(runs: [Run]) -> List<Run> {
  claim every item: Int { produced(result, item) == produced(runs, item) }
  claim stock_taken(result) == stock_taken(runs)
  claim every run in result { runs.any(given => given.pattern == run.pattern) }

  var totals = Map<Pattern, Int>()
  for done, run in runs {
    invariant every pattern, _ in totals { runs.any(given => given.pattern == pattern) }
    invariant totals.values().sum() == stock_taken(runs[..done])
    invariant every item: Int {
      produced_in_all(totals, item) == produced(runs[..done], item)
    }

    add_run(edit totals, run)
  }

  totals.map((pattern, times) => Run { pattern, times }).sorted_by(run => -run.times)
}

spec fn produced_in_all(totals: Map<Pattern, Int>, item: Int) -> Int {
  totals.entry_list().sum(entry => entry.value * count_in(entry.key, item))
}

fn add_run(edit totals: Map<Pattern, Int>, run: Run) {
  claim every item: Int {
    produced_in_all(totals, item)
      == produced_in_all(old totals, item) + run.times * count_in(run.pattern, item)
  }

  totals.get_or_insert(run.pattern, 0) += run.times
}

pub type Plan { pub readonly job: Job, pub readonly runs: List<Run> }
  claim every run in @runs { can_cut(@job, run.pattern) }
  claim every item, demand in @job.demands { produced(@runs, item) == demand.quantity }

pub fn Plan.check(job: Job, runs: [Run]) -> Plan? {
  claim (result is not none) == fills_exactly(job, runs)
  claim if result is some(plan) { plan.job == job and plan.runs == runs }

  var made = List.filled(job.demands.size, 0)
  for done, run in runs {
    invariant every earlier in runs[..done] { can_cut(job, earlier.pattern) }
    invariant every item, count in made { count == produced(runs[..done], item) }

    _ = try lay_out(job, run.pattern)
    add_pieces(edit made, run)
  }

  if made != job.quantities() { return none }
  Plan { job, runs }
}

fn add_pieces(edit made: [Int], run: Run) {
  claim every item, count in made {
    count == (old made)[item] + run.times * count_in(run.pattern, item)
  }

  for batch in run.pattern { made[batch.item] += run.times * batch.count }
}
