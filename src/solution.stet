// A plan, and the minimum that it's judged against.
import ./bound { Bound }
import ./budget { Budget }
import ./draft
import ./effort
import ./fractional { Fractional }
import ./improve
import ./job { Job }
import ./minimum { raise_minimum }
import ./plan { Plan, Run, cost, cost_of, fills, fills_exactly, tidied }
import ./rounding
import ./thrift { economize, is_thrifty }

pub type Solution { pub readonly plan: Plan, pub readonly bound: Bound }
  claim @plan.job == @bound.job

pub type Verdict = best | above_minimum(i128)

pub fn Solution.verdict(self) -> Verdict {
  claim (result is :best) == (cost_of(@plan.job, @plan.runs) == @bound.minimum())
  claim if result is :above_minimum(gap) {
    gap >= 1 and gap == cost_of(@plan.job, @plan.runs) - @bound.minimum()
  }

  // Nobody can beat a plan that's called best.
  claim if result is :best {
    every rival: List<Run> {
      if fills(@plan.job, rival) { cost_of(@plan.job, rival) >= cost_of(@plan.job, @plan.runs) }
    }
  }

  gap = cost(@plan.job, @plan.runs) - @bound.minimum()
  if gap == 0 { :best } else { :above_minimum(gap) }
}

// `steps` is about how much work it may do. Each stage can only improve the plan or the minimum.
pub fn solve(job: Job, steps: Int) -> Solution {
  claim result.plan.job == job
  claim is_thrifty(job, result.plan.runs)

  // Whatever the search finds, and wherever its budget runs out, the check accepts its plan.
  claim before Plan.check(checked_job, proposed) { fills_exactly(checked_job, proposed) }

  // It's never worse than what a person would work out by hand.
  claim cost_of(job, result.plan.runs) <= cost_of(job, draft.greedy_plan(job))
  claim result.bound.minimum() >= bound.by_tubing(job).minimum()

  // The tubing is the argument whenever it proves as much.
  claim result.bound.measure is :tubing or result.bound.minimum() > bound.by_tubing(job).minimum()

  stage_steps = effort.for_stage(steps)
  var runs = draft.greedy_plan(job)
  economize(job, edit runs)
  var proven = bound.by_tubing(job).or_stronger(bound.by_size_limit(job))
  if cost(job, runs) > proven.minimum() and Fractional.is_affordable(job, stage_steps) {
    var budget = Budget(stage_steps)
    fractional = Fractional.solve(job, edit budget)
    raise_minimum(edit proven, fractional, stage_steps)

    budget = Budget(budget.left + stage_steps)
    var rounded = rounding.whole_lengths(job, fractional, edit budget)
    economize(job, edit rounded)
    if cost(job, rounded) < cost(job, runs) { runs = rounded }
  }

  var budget = Budget(stage_steps)
  improve.lower_cost(job, edit runs, proven.minimum(), edit budget)
  economize(job, edit runs)
  checked = Plan.check(job, tidied(proof_only(job), runs)) else panic("the plan failed its check")
  Solution { plan: checked, bound: proven }
}
