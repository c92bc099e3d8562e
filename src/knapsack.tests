import ./model
import ./samples { SmallJob }

// The proof says that the answer is never too low. One that was too high would weaken the minimum.
test "some pattern reaches the highest value" (small: SmallJob, values: [u16; 5]) {
  job = small.job()
  pieces = List.filled_by(job.demands.size, item => {
    Piece { weight: job.span(item), value: values[item], most: job.demands[item].quantity }
  })

  totals = model.all_patterns(job).map(counts => {
    List.filled_by(counts.size, item => counts[item] * values[item]).sum()
  })

  size_limit = job.machine.max_sizes.map(most => Size(most))
  expect highest_values(pieces, job.capacity(0), size_limit).max() == totals.max()
}
