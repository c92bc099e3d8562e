// What a stock list's text offers. These are the rules that stock_list.stet is proved to follow,
// and they share none of its code.
import ./cell_rules { Row, cell_under, has_column, is_marked_as_total, length_on, ticks_under }
import ./job { Stock, max_price, max_quantity, max_stocks, max_ticks }

pub spec fn price_on(header: Row, line: Row) -> Int? { ticks_under(header, "price", line) }

pub spec fn has_no_limit(header: Row, line: Row) -> Bool {
  cell_under(header, "on_hand", line).is_empty()
}

pub spec fn count_on(header: Row, line: Row) -> Int? {
  parsed_int(cell_under(header, "on_hand", line))
}

pub spec fn is_skipped(header: Row, line: Row) -> Bool { count_on(header, line) == 0 }

pub spec fn is_valid_offer(header: Row, line: Row) -> Bool {
  line.size == header.size
    and (is_skipped(header, line)
      or (not is_marked_as_total(line)
        and length_on(header, line) is some(length)
        and 1 <= length <= max_ticks
        and price_on(header, line) is some(price)
        and 0 <= price <= max_price
        and if has_no_limit(header, line) {
          price > 0
        } else {
          count_on(header, line) is some(count) and 1 <= count <= max_quantity
        }))
}

pub spec fn offers(header: Row, line: Row, length: Int, price: Int) -> Bool {
  length_on(header, line) == length
    and price_on(header, line) == price
    and not is_skipped(header, line)
}

pub spec fn is_listed(header: Row, lines: [Row], length: Int, price: Int) -> Bool {
  lines.any(line => offers(header, line, length, price))
}

pub spec fn is_unlimited(header: Row, lines: [Row], length: Int, price: Int) -> Bool {
  lines.any(line => offers(header, line, length, price) and has_no_limit(header, line))
}

pub spec fn count_listed(header: Row, lines: [Row], length: Int, price: Int) -> Int {
  lines.sum(line => if offers(header, line, length, price) {
    max(count_on(header, line) else 0, 0)
  } else {
    0
  })
}

// How many different stocks the lines offer.
pub spec fn stock_count(header: Row, lines: [Row]) -> Int {
  last = lines.last() else return 0
  earlier = lines[..lines.size - 1]
  is_new = not is_skipped(header, last)
    and not is_listed(
      header,
      earlier,
      length_on(header, last) else 0,
      price_on(header, last) else 0,
    )
  stock_count(header, earlier) + if is_new { 1 } else { 0 }
}

pub spec fn are_valid_offers(header: Row, lines: [Row]) -> Bool {
  (every line in lines { is_valid_offer(header, line) })
    and stock_count(header, lines) <= max_stocks
    and every length: Int {
      every price: Int { count_listed(header, lines, length, price) <= max_quantity }
    }
}

pub spec fn is_valid_list(rows: [Row]) -> Bool {
  rows.size >= 1
    and has_column(rows[0], "length")
    and has_column(rows[0], "price")
    and has_column(rows[0], "on_hand")
    and are_valid_offers(rows[0], rows[1..])
    and any line in rows[1..] { has_no_limit(rows[0], line) }
}

// The lines offer this stock, and just so many of it.
pub spec fn is_as_listed(stock: Stock, header: Row, lines: [Row]) -> Bool {
  is_listed(header, lines, stock.length, stock.price)
    and (stock.on_hand is none) == is_unlimited(header, lines, stock.length, stock.price)
    and if stock.on_hand is some(count) {
      count == count_listed(header, lines, stock.length, stock.price)
    }
}

// These are all of the list's stocks, and no others.
pub spec fn are_stocks_for(stocks: [Stock], rows: [Row]) -> Bool {
  rows.size >= 1
    and (every stock in stocks { is_as_listed(stock, rows[0], rows[1..]) })
    and every length: Int {
      every price: Int {
        if is_listed(rows[0], rows[1..], length, price) {
          any stock in stocks { stock.length == length and stock.price == price }
        }
      }
    }
}

pub proof fn next_line_adds(header: Row, lines: [Row], line: Row) {
  claim stock_count(header, lines + [line])
    == stock_count(header, lines)
      + if is_skipped(header, line)
          or is_listed(
            header,
            lines,
            length_on(header, line) else 0,
            price_on(header, line) else 0,
          ) {
            0
          } else {
            1
          }

  claim every length: Int {
    every price: Int {
      is_offered = offers(header, line, length, price)
      is_listed(header, lines + [line], length, price)
          == (is_listed(header, lines, length, price) or is_offered)
        and is_unlimited(header, lines + [line], length, price)
          == (is_unlimited(header, lines, length, price)
            or (is_offered and has_no_limit(header, line)))
        and count_listed(header, lines + [line], length, price)
          == count_listed(header, lines, length, price)
            + if is_offered { max(count_on(header, line) else 0, 0) } else { 0 }
    }
  }
}

// No later line can make up for a bad one, or bring a total back under its limit.
pub proof fn valid_offers_start_well(header: Row, start: [Row], rest: [Row]) {
  claim if are_valid_offers(header, start + rest) { are_valid_offers(header, start) }

  if rest.last() is some(last) {
    earlier = start + rest[..rest.size - 1]
    valid_offers_start_well(header, start, rest[..rest.size - 1])
    next_line_adds(header, earlier, last)
  }
}
