// A plan, and the minimum that it's judged against.
import ./bound { Bound }
import ./budget { Budget }
import ./draft
import ./fractional { Fractional }
import ./improve
import ./job { Job }
import ./plan { Plan, Run, fills, lengths_used, stock_taken, tidied }
import ./points
import ./rounding

pub type Solution { pub readonly plan: Plan, pub readonly bound: Bound }
  claim @plan.job == @bound.job

pub type Verdict = best | above_minimum(Int)

pub fn Solution.verdict(self) -> Verdict {
  claim (result is :best) == (stock_taken(@plan.runs) == @bound.minimum())
  claim if result is :above_minimum(gap) {
    gap >= 1 and gap == stock_taken(@plan.runs) - @bound.minimum()
  }

  // Nobody can beat a plan that's called best.
  claim if result is :best {
    every rival: List<Run> {
      if fills(@plan.job, rival) { stock_taken(rival) >= stock_taken(@plan.runs) }
    }
  }

  prove fills(@plan.job, @plan.runs)
  gap = lengths_used(@plan.runs) - @bound.minimum()
  if gap == 0 { :best } else { :above_minimum(gap) }
}

pub fn solve(job: Job, steps: Int) -> Solution {
  claim result.plan.job == job

  var budget = Budget(steps / 2)
  fractional = Fractional.solve(job, edit budget)
  proven = strongest_bound(job, fractional, steps / 4)

  budget = Budget(budget.left + steps / 2)
  rounded = rounding.whole_lengths(job, fractional, edit budget)
  greedy = draft.greedy_plan(job)
  var runs = if lengths_used(greedy) < lengths_used(rounded) { greedy } else { rounded }
  improve.shorten(job, edit runs, proven.minimum(), edit budget)
  checked = Plan.check(job, tidied(runs)) else panic("the plan failed its check")
  Solution { plan: checked, bound: proven }
}

// Of two bounds with the same minimum, this prefers the one that's easier to check by hand.
fn strongest_bound(job: Job, fractional: Fractional, steps: Int) -> Bound {
  claim result.job == job

  simple = bound.by_tubing(job).or_stronger(bound.by_size_limit(job))
  if fractional.lengths(job.quantities()) <= F64(simple.minimum()) { return simple }
  valued = bound.by_points(job, points.from_values(job, fractional.basis.values), steps)
  simple.or_stronger(valued)
}
