// The most that a pattern could be worth if its last piece could be a fraction. That's loose for a
// short stock, but close for a coil, which holds too many pieces for the exact ways to measure it.
import ./integers { Positive, Whole }
import ./knapsack { Piece, value_of, weight_of }
import ./pattern { Batch, is_listed_in_order }

// So much value for so much weight.
data Rate { value: Whole = 0, weight: Positive = 1 }

// It values all of the room at one rate, and adds what each piece is worth beyond that.
pub fn highest_in_fractions(pieces: [Piece], room: Whole) -> Whole {
  claim every pattern: List<Batch> {
    if is_listed_in_order(pattern, pieces.size) and weight_of(pieces, pattern) <= room {
      value_of(pieces, pattern) <= result
    }
  }

  rate = last_rate(pieces, room)
  var scaled = i128(room) * rate.value
  for done, piece in pieces {
    invariant scaled == room * rate.value + pieces[..done].sum(each => excess(each, rate))

    beyond = i128(piece.value) * rate.weight - i128(piece.weight) * rate.value
    if beyond > 0 { scaled += beyond * piece.most }
  }

  prove every pattern: List<Batch> {
    if is_listed_in_order(pattern, pieces.size) and weight_of(pieces, pattern) <= room {
      value_of(pieces, pattern) * rate.weight <= scaled
    }
  } by {
    excess_is_limited(pieces, rate, pattern, pieces.size)
  }

  Whole(scaled / rate.weight)
}

// The rate of the piece that fills the room, if the densest go in first. Any other rate would give
// a true answer too, but a higher one.
fn last_rate(pieces: [Piece], room: Whole) -> Rate {
  var left: Int = room
  for piece in pieces.sorted_by(piece => -F64(piece.value) / F64(piece.weight)) {
    left -= piece.most * piece.weight
    if left < 0 { return Rate { value: piece.value, weight: piece.weight } }
  }

  Rate {}
}

// This is multiplied by the rate's weight, to keep it whole.
spec fn excess(piece: Piece, rate: Rate) -> Int {
  claim result >= 0

  max(piece.value * rate.weight - piece.weight * rate.value, 0) * piece.most
}

proof fn excess_is_limited(pieces: [Piece], rate: Rate, pattern: [Batch], items: Int) {
  require 0 <= items <= pieces.size, is_listed_in_order(pattern, items)
  claim value_of(pieces, pattern) * rate.weight
    <= weight_of(pieces, pattern) * rate.value + pieces[..items].sum(piece => excess(piece, rate))

  if pattern.last() is some(last) and last.item == items - 1 {
    excess_is_limited(pieces, rate, pattern[..pattern.size - 1], items - 1)
    piece = pieces[last.item]
    batch_is_limited(piece, rate, min(last.count, piece.most))
  } else if items > 0 {
    excess_is_limited(pieces, rate, pattern, items - 1)
  }
}

proof fn batch_is_limited(piece: Piece, rate: Rate, count: Int) {
  require 0 <= count <= piece.most
  claim count * piece.value * rate.weight <= count * piece.weight * rate.value + excess(piece, rate)
}
