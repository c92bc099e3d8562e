import ./samples { job_of, pattern_of }

fn three_pieces_from(stock: Int) -> Layout? {
  lay_out(job_of(stock, 3, [(40, 1), (20, 2)]), pattern_of([(0, 1), (1, 2)]))
}

test "each piece takes a cut, and the rest is scrap" {
  expect three_pieces_from(100)
    == Layout { in_pieces: 80, cuts: 3, in_cuts: 9, last_cut: 3, scrap: 11 }
}

test "the last cut may run off the end of the stock" {
  expect three_pieces_from(88)
    == Layout { in_pieces: 80, cuts: 3, in_cuts: 8, last_cut: 2, scrap: 0 }
}

test "a piece that ends with the stock needs no cut" {
  expect three_pieces_from(86)
    == Layout { in_pieces: 80, cuts: 2, in_cuts: 6, last_cut: 0, scrap: 0 }
}

test "pieces don't fit unless the cuts between them do" { expect three_pieces_from(85) is none }

test "a pattern that the machine can't take is refused" {
  job = job_of(100, 0, [(3, 9), (2, 9), (1, 9)], max_sizes: 2)
  expect lay_out(job, pattern_of([(0, 1), (2, 1)])) is not none
  expect lay_out(job, pattern_of([(0, 1), (1, 1), (2, 1)])) is none
  expect lay_out(job, pattern_of([(0, 1), (0, 1)])) is none
  expect lay_out(job, pattern_of([(3, 1)])) is none
  expect lay_out(job, []) is none
}
