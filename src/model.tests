// The true answers for tiny jobs, found by trying everything. This calls none of the program's
// code.
import ./job { Job }

// Whether one stock length can give `counts[item]` pieces of each item.
pub fn is_possible(job: Job, counts: [Int]) -> Bool {
  if job.machine.max_sizes is some(most) and counts.count(count => count > 0) > most {
    return false
  }

  var position = 0
  for item, count in counts {
    for _ in 0..count {
      position += job.demands[item].length
      if position > job.machine.stock { return false }
      position += job.machine.kerf
    }
  }

  true
}

// Every way to cut one stock length into pieces that were ordered, including not cutting it at all.
pub fn all_patterns(job: Job) -> List<List<Int>> {
  var patterns: List<List<Int>> = [[]]
  for demand in job.demands {
    var longer = List<List<Int>>()
    for counts in patterns {
      for count in 0..=demand.quantity { longer.push(counts + [count]) }
    }

    patterns = longer.filter(counts => is_possible(job, counts))
  }

  patterns
}

pub fn fewest_lengths(job: Job) -> Int {
  var known = Map<List<Int>, Int>()
  fewest_for(job.demands.map(demand => Int(demand.quantity)), all_patterns(job), edit known)
}

fn fewest_for(wanted: List<Int>, patterns: [List<Int>], edit known: Map<List<Int>, Int>) -> Int {
  first = wanted.find_where(count => count > 0) else return 0
  if known.get(wanted) is some(answer) { return answer }
  var fewest = wanted.sum()
  for counts in patterns {
    if counts[first] == 0 { continue }
    rest = List.filled_by(wanted.size, item => max(wanted[item] - counts[item], 0))
    fewest = min(fewest, 1 + fewest_for(rest, patterns, edit known))
  }

  known[wanted] = fewest
  fewest
}
