// A plan, and the minimum that it's judged against.
import ./bound { Bound }
import ./budget { Budget }
import ./draft
import ./fractional { Fractional }
import ./improve
import ./integers { Whole }
import ./job { Job, price_step }
import ./plan { Plan, Run, cost, cost_of, fills, fills_exactly, tidied }
import ./point_bound
import ./points
import ./rounding
import ./thrift { economize, is_thrifty }

pub type Solution { pub readonly plan: Plan, pub readonly bound: Bound }
  claim @plan.job == @bound.job

pub type Verdict = best | above_minimum(i128)

pub fn Solution.verdict(self) -> Verdict {
  claim (result is :best) == (cost_of(@plan.job, @plan.runs) == @bound.minimum())
  claim if result is :above_minimum(gap) {
    gap >= 1 and gap == cost_of(@plan.job, @plan.runs) - @bound.minimum()
  }

  // Nobody can beat a plan that's called best.
  claim if result is :best {
    every rival: List<Run> {
      if fills(@plan.job, rival) { cost_of(@plan.job, rival) >= cost_of(@plan.job, @plan.runs) }
    }
  }

  gap = cost(@plan.job, @plan.runs) - @bound.minimum()
  if gap == 0 { :best } else { :above_minimum(gap) }
}

// A fractional plan that's only this many steps above a minimum is no reason to look for a higher
// one.
const rounding_error = 1e-7

fn could_raise(fractional: Fractional, proven: Bound) -> Bool {
  job = proven.job
  minimum_in_steps = F64(proven.minimum() / price_step(job.stocks))
  fractional.cost(job) * job.dearest_in_steps() > minimum_in_steps + rounding_error
}

fn bound_from(job: Job, fractional: Fractional, piece_points: List<Whole>, steps: Int) -> Bound {
  claim result.job == job

  var proven = point_bound.by_points(job, piece_points, steps)
  for coils in coil_counts(job, fractional) {
    if could_raise(fractional, proven) {
      proven = proven.or_stronger(point_bound.with_coils_apart(job, piece_points, coils, steps))
    }
  }

  proven
}

// How many of the longest stocks to set apart: first those that are over twice as long as any that
// the plan uses, and then those that are over twice as long as any unlimited one that it uses.
fn coil_counts(job: Job, fractional: Fractional) -> List<Size> {
  used = fractional.stocks_in_use()
  unlimited = used.filter(stock => job.stocks[stock].on_hand is none)
  var counts = List<Size>()
  for longest in [used.min(), unlimited.min()] {
    short = longest else continue
    coils =
      job.stocks.count(stock => job.machine.after_trim(stock.length) > 2 * job.capacity(short))
    if coils > 0 { counts.push_unique(coils) }
  }

  counts
}

// `steps` is about how much work it may do. Each stage can only improve the plan or the minimum.
pub fn solve(job: Job, steps: Int) -> Solution {
  claim result.plan.job == job
  claim is_thrifty(job, result.plan.runs)

  // Whatever the search finds, and wherever its budget runs out, the check accepts its plan.
  claim before Plan.check(checked_job, proposed) { fills_exactly(checked_job, proposed) }

  // It's never worse than what a person would work out by hand.
  claim cost_of(job, result.plan.runs) <= cost_of(job, draft.greedy_plan(job))
  claim result.bound.minimum() >= bound.by_tubing(job).minimum()

  // The tubing is the argument whenever it proves as much.
  claim result.bound.measure is :tubing or result.bound.minimum() > bound.by_tubing(job).minimum()

  stage_steps = steps / 3
  var runs = draft.greedy_plan(job)
  economize(job, edit runs)
  var proven = bound.by_tubing(job).or_stronger(bound.by_size_limit(job))
  if cost(job, runs) > proven.minimum() and Fractional.is_affordable(job, stage_steps) {
    var budget = Budget(stage_steps)
    fractional = Fractional.solve(job, edit budget)
    if could_raise(fractional, proven) {
      exact = points.from_values(job, fractional.values(job))
      proven = proven.or_stronger(bound_from(job, fractional, exact, stage_steps))
    }

    if job.stocks.size > 1 and could_raise(fractional, proven) {
      finer = points.in_full(job, fractional.values(job))
      proven = proven.or_stronger(bound_from(job, fractional, finer, stage_steps / 4))
    }

    budget = Budget(budget.left + stage_steps)
    var rounded = rounding.whole_lengths(job, fractional, edit budget)
    economize(job, edit rounded)
    if cost(job, rounded) < cost(job, runs) { runs = rounded }
  }

  var budget = Budget(stage_steps)
  improve.lower_cost(job, edit runs, proven.minimum(), edit budget)
  economize(job, edit runs)
  checked = Plan.check(job, tidied(proof_only(job), runs)) else panic("the plan failed its check")
  Solution { plan: checked, bound: proven }
}
