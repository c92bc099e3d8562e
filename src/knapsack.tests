import ./model
import ./samples { SmallJob }

// The proof says that the answer is never too low. One that was too high would weaken the minimum.
test "some pattern reaches the highest value" (small: SmallJob, values: [u16; 5]) {
  job = small.job()
  pieces = List.filled_by(job.demands.size, item => {
    Piece { weight: job.span(item), value: values[item], most: job.demands[item].quantity }
  })

  size_limit = job.machine.max_sizes.map(most => Size(most))
  expect highest_values(pieces, job.capacity(0), size_limit).max()
    == model.most_points(job, values.map(value => Int(value)))
}
