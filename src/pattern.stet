// One way to cut a stock length.
import ./job { Job, max_ticks }

pub type Count = Int where 1 <= it <= max_ticks

// Some pieces of one size.
pub data Batch { item: Size, count: Count }

// A pattern lists each of its sizes once, longest first.
pub type Pattern = List<Batch>

// The pattern without any pieces beyond those that are wanted.
pub fn wanted_part(pattern: [Batch], wanted: [Int]) -> Pattern {
  pattern.filter_map(batch => {
    Batch { item: batch.item, count: try Count.of(min(batch.count, wanted[batch.item])) }
  })
}

pub spec fn length_of(job: Job, item: Int) -> Int {
  if 0 <= item < job.demands.size { job.demands[item].length } else { 0 }
}

pub spec fn stock_length(job: Job, stock: Int) -> Int { job.stocks.get(stock)?.length else 0 }
pub spec fn piece_count(pattern: [Batch]) -> Int { pattern.sum(batch => batch.count) }

pub spec fn piece_length(job: Job, pattern: [Batch]) -> Int {
  pattern.sum(batch => batch.count * length_of(job, batch.item))
}

pub spec fn is_listed_in_order(pattern: [Batch], item_count: Int) -> Bool {
  (every batch in pattern { batch.item < item_count })
    and every at in 1..pattern.size { pattern[at - 1].item < pattern[at].item }
}

// What the machine can do: the trim, the pieces and the cuts between them fit, and there aren't too
// many sizes.
pub spec fn can_cut(job: Job, stock: Int, pattern: [Batch]) -> Bool {
  0 <= stock < job.stocks.size
    and is_listed_in_order(pattern, job.demands.size)
    and pattern.size >= 1
    and (if job.machine.max_sizes is some(most) { pattern.size <= most })
    and job.machine.trim
        + piece_length(job, pattern)
        + (piece_count(pattern) - 1) * job.machine.kerf
      <= stock_length(job, stock)
}

pub proof fn stubs_give_no_piece(job: Job, stock: Int, pattern: [Batch]) {
  claim can_cut(job.without_stubs(), stock, pattern) == can_cut(job, stock, pattern)
}

// Where the tubing of one stock length goes.
pub data Layout {
  in_pieces: Int,
  cuts: Int,
  in_cuts: Int,
  // The cut after the last piece takes less than the others if it runs off the end of the stock.
  last_cut: Int,
  scrap: Int,  // this includes the trim
}

// Returns none if the machine can't cut the pattern.
pub fn lay_out(job: Job, stock: Size, pattern: [Batch]) -> Layout? {
  claim (result is not none) == can_cut(job, stock, pattern)
  claim if result is some(layout) { adds_up(job, stock, pattern, layout) }

  // No piece or cut comes from the trimmed end.
  claim if result is some(layout) {
    piece_length(job, pattern) + layout.in_cuts <= stock_length(job, stock) - job.machine.trim
  }

  machine = job.machine
  if stock >= job.stocks.size or pattern.is_empty() { return none }
  if machine.max_sizes is some(most) and pattern.size > most { return none }

  var in_pieces: i128 = 0, pieces: i128 = 0
  for at, batch in pattern {
    invariant is_listed_in_order(pattern[..at], job.demands.size)
    invariant in_pieces == piece_length(job, pattern[..at]) and pieces == piece_count(pattern[..at])

    if batch.item >= job.demands.size { return none }
    if at > 0 and pattern[at - 1].item >= batch.item { return none }
    in_pieces += i128(batch.count) * job.demands[batch.item].length
    pieces += batch.count
  }

  between_pieces = (pieces - 1) * machine.kerf
  left = job.stocks[stock].length - machine.trim - in_pieces - between_pieces
  if left < 0 { return none }
  last_cut = min(Int(left), machine.kerf)
  Layout {
    in_pieces: Int(in_pieces),
    cuts: Int(if left == 0 { pieces - 1 } else { pieces }),
    in_cuts: Int(between_pieces) + last_cut,
    last_cut,
    scrap: machine.trim + Int(left) - last_cut,
  }
}

pub spec fn adds_up(job: Job, stock: Int, pattern: [Batch], layout: Layout) -> Bool {
  tail = layout.scrap - job.machine.trim
  layout.in_pieces + layout.in_cuts + layout.scrap == stock_length(job, stock)
    and layout.in_pieces == piece_length(job, pattern)
    and layout.in_cuts == (piece_count(pattern) - 1) * job.machine.kerf + layout.last_cut
    and 0 <= layout.last_cut <= job.machine.kerf
    and tail >= 0
    and (if tail > 0 { layout.last_cut == job.machine.kerf })
    and layout.cuts == piece_count(pattern) - (if layout.last_cut + tail == 0 { 1 } else { 0 })
}
