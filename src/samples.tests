// Jobs and patterns for the tests to share.
import random
import ./job { Demand, Job, Machine, SizeLimit, Stock, plain_stock }
import ./pattern { Batch, Pattern }
import ./plan { Run }

// `demands` has a length in ticks and a quantity for each size, longest first.
pub fn job_of(stock: Int, kerf: Int, demands: [(Int, Int)], max_sizes: SizeLimit? = none) -> Job {
  job_with(plain_stock(stock), kerf, demands, max_sizes)
}

pub fn unlimited(length: Int, price: Int) -> Stock { Stock { length, price } }

pub fn limited(length: Int, price: Int, on_hand: Int) -> Stock { Stock { length, price, on_hand } }

pub fn job_with(
  stocks: [Stock],
  kerf: Int,
  demands: [(Int, Int)],
  max_sizes: SizeLimit? = none,
) -> Job {
  Job {
    machine: Machine { kerf, max_sizes },
    stocks: copy stocks,
    demands: demands.map(((length, quantity)) => Demand { length, quantity }),
  }
}

pub fn with_trim(job: Job, trim: Int) -> Job {
  Job { ..job, machine: Machine { ..job.machine, trim } }
}

// Makes every stock longer, and trims that much off again.
pub fn with_crushed_ends(job: Job, trim: Int) -> Job {
  stocks = job.stocks.map(stock => Stock { ..stock, length: stock.length + trim })
  with_trim(Job { ..job, stocks }, trim)
}

// The paper rolls in chapter 13 of Chvátal's "Linear Programming". They take 452.25 lengths in
// fractions, and 453 whole ones.
pub fn textbook() -> Job { job_of(100, 0, [(45, 97), (36, 610), (31, 395), (14, 211)]) }

pub fn pattern_of(batches: [(Int, Int)]) -> Pattern {
  batches.map(((item, count)) => Batch { item, count })
}

pub fn run_of(times: Int, batches: [(Int, Int)], stock: Size = 0) -> Run {
  Run { stock, pattern: pattern_of(batches), times }
}

pub type UpTo3 = Int where 0 <= it <= 3
pub type UpTo40 = Int where 1 <= it <= 40

// A job that's small enough to solve by trying everything. A `max_sizes` of 0 means no limit.
pub data SmallJob { stock: UpTo40, kerf: UpTo3, max_sizes: UpTo3, lines: [(UpTo40, UpTo3); 5] }

pub fn SmallJob.job(self) -> Job {
  var totals = Map<Int, Int>()
  for (length, quantity) in @lines {
    if quantity > 0 {
      totals.get_or_insert((length - 1) % @stock + 1, 0) += quantity
    }
  }

  demands = totals.map((length, quantity) => (length, quantity)).sorted().reversed()
  job_of(@stock, @kerf, demands, SizeLimit.of(@max_sizes))
}

// The same job on a scale that no table of lengths could hold, with each length a few ticks off. So
// a pattern that fitted exactly now fits, or misses, by a hair.
pub data FineJob { small: SmallJob, hairs: [UpTo3; 7] }

pub fn FineJob.job(self) -> Job {
  job = @small.job()
  scale = 1_000_000_007
  stock = job.stocks[0].length * scale + 3 + @hairs[5]
  demands = List.filled_by(job.demands.size, item => {
    (job.demands[item].length * scale + @hairs[item], Int(job.demands[item].quantity))
  })

  job_of(stock, job.machine.kerf * scale + @hairs[6], demands, job.machine.max_sizes)
}

// Its pieces are short enough to share a length in many ways.
pub fn crowded_job(edit rng: random.Rng) -> SmallJob {
  stock = rng.between(10, 40)
  var lines = [(UpTo40(1), UpTo3(1)); 5]
  for edit line in lines { line = (rng.between(1, stock * 6 / 10), rng.between(1, 3)) }
  SmallJob { stock, kerf: rng.between(0, 3), max_sizes: rng.between(0, 3), lines }
}

pub fn crowded_fine_jobs(count: Size) -> List<Job> {
  var rng = random.new(2), hairs = [UpTo3(0); 7]
  List.filled_by(count, _ => {
    for edit hair in hairs { hair = rng.between(0, 3) }
    FineJob { small: crowded_job(edit rng), hairs }.job()
  })
}

// A small job with up to four more stocks. An `on_hand` of 0 means no limit.
pub data ListJob { small: SmallJob, price: UpTo40, others: [Offer?; 4] }
pub data Offer { length: UpTo40, price: UpTo40?, on_hand: UpTo3 }

pub fn ListJob.job(self) -> Job {
  var stocks = [unlimited(@small.stock, @price)] + @others.filter_map(other => {
    offer = try other
    if offer.on_hand > 0 {
      return limited(offer.length, offer.price else 0, offer.on_hand)
    }

    unlimited(offer.length, try offer.price)
  })

  stocks.sort_by(stock => (-stock.length, stock.price))
  stocks.dedup_by(stock => (stock.length, stock.price))
  Job { ..@small.job(), stocks }
}

// A crowded job, whose stocks are priced about by their length, or else are cheap leftovers.
pub fn crowded_list_job(edit rng: random.Rng) -> ListJob {
  small = crowded_job(edit rng)
  var others: [Offer?; 4] = [none; 4]
  for edit other in others {
    (length, on_hand) = (rng.between(5, 40), rng.between(0, 2))
    price = length + rng.between(-3, 3) - if on_hand > 0 { rng.between(0, length) } else { 0 }
    other = Offer { length, price: UpTo40.of(price), on_hand }
  }

  ListJob { small, price: small.stock, others }
}

// Multiplies the lengths and the prices, and then puts each a few ticks off. Prices that were in
// proportion then nearly tie, and the step is a tick.
pub fn magnified(job: Job, length_scale: Int, price_scale: Int, edit rng: random.Rng) -> Job {
  hair = if length_scale > 1 { 3 } else { 0 }
  var stocks = job.stocks.map(stock => Stock {
    ..stock,
    length: stock.length * length_scale + hair + rng.between(0, hair),
    price: stock.price * price_scale + rng.between(0, 9),
  })

  stocks.sort_by(stock => (-stock.length, stock.price))
  demands = job.demands.map(demand => {
    (demand.length * length_scale + rng.between(0, hair), Int(demand.quantity))
  })

  job_with(
    stocks,
    job.machine.kerf * length_scale + rng.between(0, hair),
    demands,
    job.machine.max_sizes,
  )
}
