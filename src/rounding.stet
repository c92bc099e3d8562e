// Turns a fractional plan into whole stock lengths. It settles one pattern at a time, and solves
// the fractional plan again for the pieces that are left, so that the rest makes up for each
// rounding.
import ./budget { Budget }
import ./draft { Draft }
import ./fractional { Fractional }
import ./job { Job }
import ./plan { Run, fills_exactly }
import ./simplex { Basis, Column }

// An amount that's this close to a whole number is taken to be it.
const tolerance = 1e-4

// If `opening` is the position of a pattern in the fractional plan, one length of it is settled
// first, however little of it is used.
pub fn whole_lengths(
  job: Job,
  take fractional: Fractional,
  edit budget: Budget,
  opening: Size? = none,
) -> List<Run> {
  claim fills_exactly(job, result)

  var draft = Draft(job)
  var first = opening.map(position => (position, 1))
  while not budget.is_spent() {
    (position, rounded) = first.take() else nearest_to_whole(fractional.basis, draft) else break
    times = add(edit draft, fractional.basis.columns[position], rounded)
    fractional.settle(position, times, draft)

    // There's about one more pattern to settle for each size that's still wanted.
    ration = budget.ration(1 + draft.wanted.count(count => count > 0))
    fractional.optimize(job, draft.wanted, ration, edit budget)
  }

  // There are only pieces left here if the budget ran out.
  for position, column in fractional.basis.columns {
    if column.role is :cut and fractional.basis.amounts[position].to_int() is some(whole) {
      _ = add(edit draft, column, whole)
    }
  }

  draft.finish_greedily()
}

fn add(edit draft: Draft, cut: Column, times: Int) -> Int {
  claim draft.job == old draft.job

  draft.add(cut.stock else panic("a cut has a stock"), cut.pattern, times)
}

// The position of the pattern that needs the least rounding up, and what it's rounded to.
fn nearest_to_whole(basis: Basis, draft: Draft) -> (Size, Int)? {
  var nearest: (Size, Int)? = none, least = F64.infinity()
  for position, column in basis.columns {
    amount = basis.amounts[position]
    if column.role is not :cut or column.pattern.all(batch => draft.wanted[batch.item] == 0) {
      continue
    }

    if column.stock is some(stock) and not draft.has_left(stock) { continue }
    rounded = (amount - tolerance).ceil().to_int() else continue
    if rounded >= 1 and F64(rounded) - amount < least {
      (nearest, least) = ((position, rounded), F64(rounded) - amount)
    }
  }

  nearest
}
