import ./samples { job_of, job_with, pattern_of, unlimited, with_trim }

fn three_pieces_from(stock: Int, trim: Int = 0) -> Layout? {
  lay_out(with_trim(job_of(stock, 3, [(40, 1), (20, 2)]), trim), 0, pattern_of([(0, 1), (1, 2)]))
}

test "each piece takes a cut, and the rest is scrap" {
  expect three_pieces_from(100)
    == Layout { in_pieces: 80, cuts: 3, in_cuts: 9, last_cut: 3, scrap: 11 }
}

test "the last cut may run off the end of the stock" {
  expect three_pieces_from(88)
    == Layout { in_pieces: 80, cuts: 3, in_cuts: 8, last_cut: 2, scrap: 0 }
}

test "a piece that ends with the stock needs no cut" {
  expect three_pieces_from(86)
    == Layout { in_pieces: 80, cuts: 2, in_cuts: 6, last_cut: 0, scrap: 0 }
}

test "pieces don't fit unless the cuts between them do" { expect three_pieces_from(85) is none }

test "the trim is all scrap, adds no cut, and gives no piece" {
  expect three_pieces_from(100, trim: 10) == three_pieces_from(100)
  expect three_pieces_from(100, trim: 12)
    == Layout { in_pieces: 80, cuts: 3, in_cuts: 8, last_cut: 2, scrap: 12 }
  expect three_pieces_from(100, trim: 14)
    == Layout { in_pieces: 80, cuts: 2, in_cuts: 6, last_cut: 0, scrap: 14 }
  expect three_pieces_from(100, trim: 15) is none
}

test "a pattern that the machine can't take is refused" {
  job = job_of(100, 0, [(3, 9), (2, 9), (1, 9)], max_sizes: 2)
  expect lay_out(job, 0, pattern_of([(0, 1), (2, 1)])) is not none
  expect lay_out(job, 0, pattern_of([(0, 1), (1, 1), (2, 1)])) is none
  expect lay_out(job, 0, pattern_of([(0, 1), (0, 1)])) is none
  expect lay_out(job, 0, pattern_of([(3, 1)])) is none
  expect lay_out(job, 0, []) is none
}

test "a pattern is laid out on its own stock" {
  job = job_with([unlimited(100, 10), unlimited(60, 7)], 0, [(30, 9)])
  expect lay_out(job, 0, pattern_of([(0, 2)]))?.scrap == 40
  expect lay_out(job, 1, pattern_of([(0, 2)]))?.scrap == 0
  expect lay_out(job, 1, pattern_of([(0, 3)])) is none
  expect lay_out(job, 2, pattern_of([(0, 1)])) is none
}
