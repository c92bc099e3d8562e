// How lengths and percentages are written.

// The ticks that a person reads in a numeral such as 12 or 0.0625, or none if it isn't one.
pub spec fn ticks_in(numeral: [u8]) -> Int? {
  (whole, after_point) = numeral.cut('.')
  units = try parsed_int(whole)
  places = after_point else return units * 10_000
  if places.size > 4 { return none }
  units * 10_000 + (try parsed_int(places)) * pow10(4 - places.size)
}

// A length has no more decimal places than it needs.
pub spec fn length_numeral(ticks: Int) -> [u8] {
  fraction = ticks % 10_000
  if fraction == 0 { return decimal(max(ticks, 0) / 10_000) }
  places = if fraction % 1000 == 0 {
    1
  } else if fraction % 100 == 0 {
    2
  } else if fraction % 10 == 0 {
    3
  } else {
    4
  }

  decimal(max(ticks, 0) / 10_000) + "." + zero_padded(fraction / pow10(4 - places), places)
}

// Totals can be too large for a Measurement, so this places the decimal point itself.
pub fn length_text(ticks: i128) -> Text {
  require ticks >= 0
  claim result == length_numeral(ticks)

  var fraction = Int(ticks % 10_000), places = 4
  if fraction == 0 { return "{ticks / 10_000}" }
  while fraction % 10 == 0 {
    invariant 1 <= places <= 4 and fraction * pow10(4 - places) == ticks % 10_000

    fraction /= 10
    places -= 1
  }

  "{ticks / 10_000}.{fraction.zero_pad(places)}"
}

// No length is rounded, or has its point in the wrong place.
pub proof fn lengths_read_back(ticks: Int) {
  require ticks >= 0
  claim ticks_in(length_numeral(ticks)) == ticks

  fraction = ticks % 10_000
  int_reads_back(ticks / 10_000, 0)
  number_reads_back(fraction / 1000, 1)
  number_reads_back(fraction / 100, 2)
  number_reads_back(fraction / 10, 3)
  number_reads_back(fraction, 4)
  int_reads_back(fraction / 1000, 1)
  int_reads_back(fraction / 100, 2)
  int_reads_back(fraction / 10, 3)
  int_reads_back(fraction, 4)
}

// The nearest hundredth of a percent, with a half rounded up.
pub spec fn hundredths_of_percent(share: Int, whole: Int) -> Int {
  claim if share >= 0 and whole > 0 { -whole < 2 * (result * whole - share * 10_000) <= whole }

  (share * 20_000 + whole) / max(2 * whole, 1)
}

pub spec fn percent_numeral(share: Int, whole: Int) -> [u8] {
  if share == 0 { return "none" }
  fixed_point_text(hundredths_of_percent(share, whole), 2) + "%"
}

pub fn percent_text(share: i128, whole: i128) -> Text {
  require 0 <= share <= whole
  claim result == percent_numeral(share, whole)

  if share == 0 { return "none" }
  hundredths = Int((share * 10_000 + whole / 2) / whole)
  prove hundredths == hundredths_of_percent(share, whole)
  "{hundredths / 100}.{(hundredths % 100).zero_pad(2)}%"
}
