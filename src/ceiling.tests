// The proof says that the answer is never too low. One that was too high would weaken the minimum.
test "the densest pieces go in first, and a fraction of the next fills the room" {
  pieces = [Piece { weight: 10, value: 20, most: 5 }, Piece { weight: 4, value: 12, most: 2 }]
  (room, highest) = each((0, 0), (5, 15), (8, 24), (33, 74), (58, 124), (1000, 124))
  expect highest_in_fractions(pieces, room) == highest
}
