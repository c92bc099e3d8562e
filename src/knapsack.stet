// Finds, in whole numbers, a worth that no pattern can exceed. The minimum rests on this module, so
// it's proved, and shares no code with the search that invents patterns.
import ./integers { Whole }
import ./pattern { Batch, is_listed_in_order }

// One piece of an item. Only the first `most` of them in a pattern count.
pub data Piece { weight: Whole, value: Int, most: Whole }

pub spec fn weight_of(pieces: [Piece], pattern: [Batch]) -> Int {
  pattern.sum(batch => if pieces.get(batch.item) is some(piece) {
    min(batch.count, piece.most) * piece.weight
  } else {
    0
  })
}

pub spec fn value_of(pieces: [Piece], pattern: [Batch]) -> Int {
  pattern.sum(batch => if pieces.get(batch.item) is some(piece) {
    min(batch.count, piece.most) * piece.value
  } else {
    0
  })
}

// The pattern fills exactly this much room.
pub spec fn is_allowed(
  pieces: [Piece],
  pattern: [Batch],
  items: Int,
  sizes: Int?,
  room: Int,
) -> Bool {
  is_listed_in_order(pattern, items)
    and (if sizes is some(most) { pattern.size <= most })
    and weight_of(pieces, pattern) == room
}

// The highest value of a pattern of each weight, from 0 to `room`. If no pattern has some weight,
// the value there is far below any pattern's.
pub fn highest_values(pieces: [Piece], room: Size, size_limit: Size?) -> List<Int> {
  claim result.size == room + 1 and covers(result, pieces, pieces.size, size_limit)

  if size_limit is some(limit) {
    limited_row(pieces, room, limit)
  } else {
    unlimited_row(pieces, room)
  }
}

// No pattern of the first `items` items, with at most `sizes` of them, beats `row[room]`.
pub spec fn covers(row: [Int], pieces: [Piece], items: Int, sizes: Int?) -> Bool {
  every pattern: List<Batch> {
    every room in 0..row.size {
      if is_allowed(pieces, pattern, items, sizes, room) { value_of(pieces, pattern) <= row[room] }
    }
  }
}

// This leaves room to add values of either sign.
const no_pattern = Int.min_value() / 2

fn empty_row(room: Size) -> List<Int> {
  List.filled_by(room + 1, weight => if weight == 0 { 0 } else { no_pattern })
}

fn unlimited_row(pieces: [Piece], room: Size) -> List<Int> {
  claim result.size == room + 1 and covers(result, pieces, pieces.size, none)

  var row = empty_row(room)
  for item, piece in pieces {
    grown = with_piece(row, piece)
    proof next_item_is_covered(grown, row, row, pieces, item, none, none)
    row = grown
  }

  row
}

fn limited_row(pieces: [Piece], room: Size, limit: Size) -> List<Int> {
  claim result.size == room + 1 and covers(result, pieces, pieces.size, limit)

  var rows = List.filled(limit + 1, empty_row(room))
  for item in 0..pieces.size { add_item(edit rows, pieces, item, room) }

  rows[limit]
}

fn add_item(edit rows: [List<Int>], pieces: [Piece], item: Size, room: Size) {
  proved require item < pieces.size and rows.size >= 1
  proved require every sizes, row in rows {
    row.size == room + 1 and covers(row, pieces, item, sizes)
  }

  claim every sizes, row in rows {
    row.size == room + 1 and covers(row, pieces, item + 1, sizes)
  }

  for at in reverse 1..rows.size {
    // Going downward means that the row with one size fewer doesn't have this item yet.
    invariant every sizes, row in rows {
      row.size == room + 1 and covers(row, pieces, if sizes >= at { item + 1 } else { item }, sizes)
    }

    var grown = with_piece(rows[at - 1], pieces[item])
    raise_to(edit grown, rows[at])
    proof next_item_is_covered(grown, rows[at], rows[at - 1], pieces, item, at, at - 1)
    rows[at] = grown
  }
}

// At this room, the row is as good as `base` with `count` more pieces.
spec fn reaches(row: [Int], base: [Int], piece: Piece, count: Int, room: Int) -> Bool {
  rest = room - count * piece.weight
  if 0 <= rest < base.size and 0 <= room < row.size {
    row[room] >= base[rest] + count * piece.value
  }
}

spec fn extends(row: [Int], base: [Int], piece: Piece, most: Int) -> Bool {
  row.size == base.size and every count in 0..=most {
    every room in 0..row.size { reaches(row, base, piece, count, room) }
  }
}

// Offers 1, 2, 4 and so on of the piece, from which every count up to its `most` can be made.
fn with_piece(base: [Int], piece: Piece) -> List<Int> {
  claim extends(result, base, piece, piece.most)
  claim every room in 0..base.size { result[room] >= base[room] }

  var row = copy base, offered = 0
  while offered < piece.most {
    count = min(offered + 1, piece.most - offered)
    spec before = row
    offer(edit row, count * piece.weight, count * piece.value)
    proof offer_extends(row, before, base, piece, offered, count)
    offered += count
  }

  row
}

spec fn is_offered(row: [Int], before: [Int], weight: Int, value: Int) -> Bool {
  row.size == before.size and weight >= 0 and every room in 0..row.size {
    row[room] >= before[room] and (if room >= weight { row[room] >= before[room - weight] + value })
  }
}

fn offer(edit row: [Int], weight: Whole, value: Int) {
  claim is_offered(row, old row, weight, value)

  if weight >= row.size { return }
  for room in reverse weight..row.size { row[room] = max(row[room], row[room - weight] + value) }
}

fn raise_to(edit row: [Int], floor: [Int]) {
  require row.size == floor.size
  claim every room in 0..row.size { row[room] == max((old row)[room], floor[room]) }

  for room in 0..row.size { row[room] = max(row[room], floor[room]) }
}

proof fn offer_extends(
  row: [Int],
  before: [Int],
  base: [Int],
  piece: Piece,
  offered: Int,
  added: Int,
) {
  require extends(before, base, piece, offered), 1 <= added <= offered + 1
  require is_offered(row, before, added * piece.weight, added * piece.value)
  claim extends(row, base, piece, offered + added)

  prove every count in 0..=offered + added {
    every room in 0..row.size { reaches(row, base, piece, count, room) }
  } by {
    if count > offered {
      prove reaches(before, base, piece, count - added, room - added * piece.weight)
    }
  }
}

// A pattern either leaves the new item out, or adds it to a pattern with one size fewer.
proof fn next_item_is_covered(
  row: [Int],
  same: [Int],
  fewer: [Int],
  pieces: [Piece],
  item: Int,
  sizes: Int?,
  fewer_sizes: Int?,
) {
  require 0 <= item < pieces.size, row.size == same.size
  require if fewer_sizes is some(few) { sizes == few + 1 }
  require covers(same, pieces, item, sizes), every room in 0..row.size { row[room] >= same[room] }
  require covers(fewer, pieces, item, fewer_sizes),
    extends(row, fewer, pieces[item], pieces[item].most)
  claim covers(row, pieces, item + 1, sizes)

  prove every pattern: List<Batch> {
    every room in 0..row.size {
      if is_allowed(pieces, pattern, item + 1, sizes, room) {
        value_of(pieces, pattern) <= row[room]
      }
    }
  } by {
    if pattern.last() is some(last) and last.item == item {
      count = min(last.count, pieces[item].most)
      prove reaches(row, fewer, pieces[item], count, room)
    }
  }
}
