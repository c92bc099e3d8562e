// A plan, and the minimum that it's judged against.
import ./bound { Bound }
import ./draft
import ./job { Job }
import ./plan { Plan, Run, fills, lengths_used, stock_taken }

pub type Solution { pub readonly plan: Plan, pub readonly bound: Bound }
  claim @plan.job == @bound.job

pub type Verdict = best | above_minimum(Int)

pub fn Solution.verdict(self) -> Verdict {
  claim (result is :best) == (stock_taken(@plan.runs) == @bound.minimum())
  claim if result is :above_minimum(gap) {
    gap >= 1 and gap == stock_taken(@plan.runs) - @bound.minimum()
  }

  // Nobody can beat a plan that's called best.
  claim if result is :best {
    every rival: List<Run> {
      if fills(@plan.job, rival) { stock_taken(rival) >= stock_taken(@plan.runs) }
    }
  }

  prove fills(@plan.job, @plan.runs)
  gap = lengths_used(@plan.runs) - @bound.minimum()
  if gap == 0 { :best } else { :above_minimum(gap) }
}

pub fn solve(job: Job) -> Solution {
  claim result.plan.job == job

  checked = Plan.check(job, draft.greedy_plan(job)) else panic("the plan failed its check")
  Solution { plan: checked, bound: bound.by_tubing(job) }
}
