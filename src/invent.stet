// Invents patterns whose pieces are worth more than the stock length that they're cut from.
//
// This is a knapsack problem with a limit on the different sizes. It takes the items one at a time,
// and keeps a *front* of partial patterns in which each is longer and worth more than the last.
import ./budget { Budget, Ration }
import ./job { Job, longest_stock }
import ./pattern { Batch, Pattern }
import ./plan { Cutting }

// A front keeps one partial pattern for each slice of the stock length. A coarse search is much
// quicker and usually finds something, so the finer ones only run when it doesn't. On a long or
// finely divided stock they could take the whole budget for no real gain, so they keep to a
// ration.
const slice_counts = [64, 1024, 16_384, 131_072]

// The finest search has the last word, so it skips nothing in a front that's no longer than this.
const short_front = 1024

// `values` has each piece's value, and `charges` has what a pattern must be worth on each stock, or
// none if that stock can't be used. It has to beat that by `least_gain`. No pattern has more of an
// item than is `wanted`.
pub fn better_patterns(
  job: Job,
  wanted: [Int],
  values: [F64],
  charges: [F64?],
  least_gain: F64,
  ration: Ration,
  edit budget: Budget,
) -> List<Cutting> {
  candidates = by_density(job, wanted, values)
  var to_search = copy charges, found = List<Cutting>()
  for slices in slice_counts {
    for stock in 0..to_search.size {
      charge = to_search[stock] else continue
      var search = Search(job.capacity(stock), charge, least_gain, slices, ration)
      size_limit: Int? = if job.size_limit_matters(stock) { job.size_limit() } else { none }

      // The candidates were made for the longest stock, so only the others pay to have them cut
      // down.
      if stock == longest_stock {
        search.run(candidates, size_limit, edit budget)
      } else {
        fitting = search.fitting(candidates, edit budget)
        search.run(fitting, size_limit, edit budget)
      }

      for pattern in take search.found { found.push(Cutting { stock, pattern }) }
      if not search.has_skipped { to_search[stock] = none }
    }

    if not found.is_empty() or budget.has_spent(ration) { break }
  }

  found
}

data Candidate { item: Size, span: Int, most: Int, value: F64, density: F64 }

// `most` is for the longest stock.
fn by_density(job: Job, wanted: [Int], values: [F64]) -> List<Candidate> {
  var candidates = List<Candidate>()
  for item, value in values {
    span = job.span(item)
    most = min(wanted[item], job.most_per_length(longest_stock, item))
    if most > 0 and value > 0.0 {
      candidates.push(Candidate { item, span, most, value, density: value / F64(span) })
    }
  }

  candidates.sorted_by(candidate => -candidate.density)
}

// A partial pattern is `count` pieces of the current item, after the chain of batches at `link`.
data Partial { span: Int = 0, value: F64 = 0.0, link: Int = no_link, count: Int = 0 }
data Link { batch: Batch, previous: Int }

const no_link = -1

type Search {
  capacity: Int,
  slice_bits: Int,
  is_coarsest: Bool,
  is_finest: Bool,
  ration: Ration,
  charge: F64,
  tie: F64,  // values that are this close count as equal
  to_beat: F64,
  links: List<Link> = [],
  found: List<Pattern> = [],
  has_skipped: Bool = false,  // whether a finer search could find more
}

fn Search.new(capacity: Int, charge: F64, least_gain: F64, slices: Int, ration: Ration) -> Search {
  var slice_bits = 0
  while capacity >> slice_bits > slices { slice_bits += 1 }
  Search {
    capacity,
    slice_bits,
    is_coarsest: slices == slice_counts.first(),
    is_finest: slices == slice_counts.last(),
    ration,
    charge,
    tie: least_gain / 1000.0,
    to_beat: charge + least_gain,
  }
}

// The candidates that fit this stock, each with the most of it that does.
fn Search.fitting(self, candidates: [Candidate], edit budget: Budget) -> List<Candidate> {
  budget.spend(200 + 8 * candidates.size)
  candidates.filter_map(candidate => {
    if candidate.span > @capacity { return none }
    Candidate { ..candidate, most: min(candidate.most, @capacity / candidate.span) }
  })
}

// With a size limit, `fronts[n]` has at most n sizes. Without one, a single front does for all.
fn Search.run(edit self, candidates: [Candidate], size_limit: Int?, edit budget: Budget) {
  start: List<Partial> = [Partial {}]
  var fronts = List.filled(size_limit else 1, start)
  for at, candidate in candidates {
    if budget.is_spent() or (budget.has_spent(@ration) and not @is_coarsest) { return }
    for edit front in fronts {
      front.retain(partial => @promise(partial, candidate.density) > @to_beat)
    }

    if fronts.all(front => front.is_empty()) { return }
    @complete_best(fronts[fronts.size - 1], candidate, edit budget)
    next = candidates.get(at + 1) else return
    if size_limit is none {
      fronts[0] = @extended(fronts[0], candidate, next.density, edit budget)
    }

    for sizes in reverse 1..fronts.size {
      longer = @extended(fronts[sizes - 1], candidate, next.density, edit budget)
      fronts[sizes] = @merged(fronts[sizes], longer, next.density, edit budget)
    }

    for edit front in fronts { @close_batches(edit front, candidate.item, edit budget) }
  }
}

// What a partial pattern would be worth if all of its room were filled at this density.
fn Search.promise(self, partial: Partial, density: F64) -> F64 {
  partial.value + F64(@capacity - partial.span) * density
}

// Fills each partial pattern with the candidate, and keeps the best if it's good enough.
fn Search.complete_best(edit self, front: [Partial], candidate: Candidate, edit budget: Budget) {
  budget.spend(50 + 8 * front.size)
  var best = Partial {}
  for partial in front {
    count = min(candidate.most, (@capacity - partial.span) / candidate.span)
    full = partial.plus(candidate, count)
    if count > 0 and full.value > best.value { best = full }
  }

  if best.value <= @to_beat { return }
  var pattern: Pattern = [Batch { item: candidate.item, count: best.count }], link = best.link
  while link != no_link {
    pattern.push(@links[link].batch)
    link = @links[link].previous
  }

  @found.push(pattern.sorted_by(batch => batch.item))

  // Several good patterns help more than just the best, so later ones only need half of this gain.
  @to_beat = max(@to_beat, (@charge + best.value) / 2.0)
}

fn Partial.plus(self, candidate: Candidate, count: Int) -> Partial {
  Partial {
    span: @span + count * candidate.span,
    value: @value + F64(count) * candidate.value,
    link: @link,
    count: @count + count,
  }
}

// Adds every number of the candidate's pieces to a front, by offering 1, 2, 4 and so on in turn.
fn Search.extended(
  edit self,
  front: [Partial],
  candidate: Candidate,
  next_density: F64,
  edit budget: Budget,
) -> List<Partial> {
  var grown = copy front, offered = 0
  while offered < candidate.most and not grown.is_empty() {
    count = min(offered + 1, candidate.most - offered)
    with_room = grown.partition_point(partial => partial.span + count * candidate.span <= @capacity)
    longer = grown[..with_room].map(partial => partial.plus(candidate, count))
    grown = @merged(grown, longer, next_density, edit budget)
    offered += count
  }

  grown
}

fn Search.merged(
  edit self,
  left: [Partial],
  right: [Partial],
  next_density: F64,
  edit budget: Budget,
) -> List<Partial> {
  budget.spend(100 + 8 * (left.size + right.size))
  slice_bits = if @is_finest and left.size + right.size <= short_front { 0 } else { @slice_bits }
  var front = List<Partial>(), left_at = 0, right_at = 0
  front.reserve(left.size + right.size)
  while left_at < left.size or right_at < right.size {
    is_left =
      right_at == right.size or (left_at < left.size and left[left_at].span <= right[right_at].span)
    partial = if is_left { left[left_at] } else { right[right_at] }
    if is_left { left_at += 1 } else { right_at += 1 }
    @append(edit front, partial, slice_bits, next_density)
  }

  front
}

// Adds a partial pattern that's at least as long as all of those in the front.
inline fn Search.append(
  edit self,
  edit front: List<Partial>,
  partial: Partial,
  slice_bits: Int,
  next_density: F64,
) {
  last = front.last() else return front.push(partial)
  if partial.value <= last.value + @tie { return }
  if partial.span >> slice_bits != last.span >> slice_bits { return front.push(partial) }
  if partial.span != last.span { @has_skipped = true }
  if @promise(partial, next_density) > @promise(last, next_density) {
    front[front.size - 1] = partial
  }
}

// Moves the pieces of the current item into each partial pattern's chain.
fn Search.close_batches(edit self, edit front: [Partial], item: Size, edit budget: Budget) {
  budget.spend(4 * front.size)
  for edit partial in front {
    if partial.count == 0 { continue }
    @links.push(Link { batch: Batch { item, count: partial.count }, previous: partial.link })
    partial.link = @links.size - 1
    partial.count = 0
  }
}
