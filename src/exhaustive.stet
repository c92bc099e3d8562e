// Finds the most that a pattern is worth by trying them all. That only suits a small order, but
// unlike the knapsack's table it rounds nothing, however finely the lengths are divided.
import ./budget { Budget }
import ./integers { Whole }
import ./knapsack { Piece, value_of, weight_of }
import ./pattern { Batch, is_listed_in_order }

const steps_per_call = 10

pub spec fn fits(pieces: [Piece], pattern: [Batch], items: Int, sizes: Int, room: Int) -> Bool {
  is_listed_in_order(pattern, items)
    and pattern.size <= sizes
    and weight_of(pieces, pattern) <= room
}

// The highest value of a pattern of the first `items` items, with at most `sizes` of them. Returns
// none if the budget runs out.
pub fn highest_value(
  pieces: [Piece],
  items: Size,
  sizes: Whole,
  room: Whole,
  edit budget: Budget,
) -> Whole? {
  require items <= pieces.size
  claim if result is some(highest) {
    every pattern: List<Batch> {
      if fits(pieces, pattern, items, sizes, room) { value_of(pieces, pattern) <= highest }
    }
  }

  budget.spend(steps_per_call)
  if budget.is_spent() { return none }
  if items == 0 or sizes == 0 { return 0 }

  piece = pieces[items - 1]
  var highest = try highest_value(pieces, items - 1, sizes, room, edit budget)
  var count = 1
  proof last_batch_comes_off(pieces, items, sizes, room)
  while count <= piece.most and count * piece.weight <= room {
    invariant count >= 1 and every pattern: List<Batch> {
      if fits(pieces, pattern, items, sizes, room) and counted(pieces, pattern, items - 1) < count {
        value_of(pieces, pattern) <= highest
      }
    }

    rest = try highest_value(pieces, items - 1, sizes - 1, room - count * piece.weight, edit budget)
    highest = max(highest, rest + count * piece.value)
    count += 1
  }

  highest
}

// How many pieces of this item count, if it's the pattern's last.
spec fn counted(pieces: [Piece], pattern: [Batch], item: Int) -> Int {
  if pattern.last() is some(last) and last.item == item {
    min(last.count, pieces.get(item)?.most else 0)
  } else {
    0
  }
}

spec fn without(pattern: [Batch], item: Int) -> [Batch] {
  if pattern.last() is some(last) and last.item == item {
    pattern[..pattern.size - 1]
  } else {
    pattern
  }
}

proof fn last_batch_comes_off(pieces: [Piece], items: Int, sizes: Int, room: Int) {
  require 1 <= items <= pieces.size
  claim every pattern: List<Batch> {
    count = counted(pieces, pattern, items - 1)
    rest = without(pattern, items - 1)
    piece = pieces[items - 1]
    if fits(pieces, pattern, items, sizes, room) {
      fits(
        pieces,
        rest,
        items - 1,
        if count > 0 { sizes - 1 } else { sizes },
        room - count * piece.weight,
      )
        and count * piece.weight <= room
        and value_of(pieces, pattern) == value_of(pieces, rest) + count * piece.value
    }
  }
}
