import ./samples { textbook }

test "simple fractions are recovered through rounding error" {
  expect from_values(textbook(), [0.5 + 1e-15, 1.0 / 3.0, 2.0 / 7.0, -1e-17]) == [21, 14, 12, 0]
}

test "values that aren't simple fractions are rounded to twelve places" {
  expect from_values(textbook(), [0.2.sqrt(), 0.1.sqrt(), 0.03.sqrt(), 0.0])
    == [447_213_595_500, 316_227_766_017, 173_205_080_757, 0]
}

test "any floats at all give points" (values: [F64; 4]) {
  expect from_values(textbook(), values).all(points => points <= finest)
}

test "points in full are never rounded up" {
  expect in_full(textbook(), [0.5, 2e-10 / 3.0, 0.0, -1e-17])
    == [5_000_000_000_000_000, 666_666, 0, 0]
}
