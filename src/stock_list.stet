// Reads the stock list, which is CSV with the columns `length`, `price` and `on_hand`.
import ./cell_rules {
  Row, are_well_formed, column_of, filled_rows, has_column, is_marked_as_total, length_on, rows_of,
}
import ./cells { Reader, cells_in, find_column, next_filled_row, should_read }
import ./job { Length, Measurement, OnHand, Price, Stock, Stocks, max_stocks }
import ./refusal { BadLine, Problem }
import ./stock_list_rules {
  are_stocks_for, are_valid_offers, count_listed, count_on, has_no_limit, is_listed, is_skipped,
  is_unlimited, is_valid_list, is_valid_offer, next_line_adds, offers, price_on, stock_count,
  valid_offers_start_well,
}

pub data NothingUnlimited {}

// The positions of the three columns that matter, and how many columns there are in all.
data Columns { length: Size, price: Size, on_hand: Size, count: Size }

data Kind { length: Length, price: Price }

// The counts still add up once a stock is unlimited, so the order of its lines can't matter.
data Supply { count: OnHand = 0, is_unlimited: Bool = false }

// Joins the lines that have the same length and price, and ignores any other columns.
pub fn parse(text: Str) -> Stocks {
  spec rows = rows_of(text)

  // Every good list is accepted, and no other is.
  claim succeeds == (are_well_formed(text.lines()) and is_valid_list(rows))
  claim if succeeds { are_stocks_for(result, rows) }

  // No total is ever taken as stock.
  claim if succeeds {
    every line in rows[1..] {
      if is_marked_as_total(line) { is_skipped(rows[0], line) }
    }
  }

  var reader = Reader(text)
  if not next_filled_row(edit reader) { fail BadLine { line: 1, problem: :missing_column } }
  columns = find_columns(reader.row) catch problem { fail BadLine { line: reader.line, problem } }

  spec header = cells_in(reader.row)
  spec var done: List<Row> = []
  var supplies = Map<Kind, Supply>()
  while next_filled_row(edit reader) {
    invariant rows == [header] + done + filled_rows(reader.remaining())
    invariant are_well_formed(text.lines()) == are_well_formed(reader.remaining())

    // The lines so far are a good start to a list, and the map says what they offer.
    invariant are_valid_offers(header, done) and are_supplies_of(supplies, header, done)

    spec earlier = done
    spec done += [cells_in(reader.row)]
    add_line(
      edit supplies,
      reader.row,
      columns,
      proof_only(header),
      proof_only(earlier),
    ) catch problem {
      proof valid_offers_start_well(header, done, filled_rows(reader.remaining()))
      fail BadLine { line: reader.line, problem }
    }
  }

  if not has_unlimited(supplies, proof_only(header), proof_only(done)) { fail NothingUnlimited {} }
  stocks_from(supplies, proof_only(rows))
}

spec fn supply_of(supplies: Map<Kind, Supply>, length: Int, price: Int) -> Supply? {
  supplies.get(Kind { length: try Length.of(length), price: try Price.of(price) })
}

spec fn is_supply_of(supply: Supply?, header: Row, lines: [Row], length: Int, price: Int) -> Bool {
  (supply is not none) == is_listed(header, lines, length, price)
    and (supply?.count else 0) == count_listed(header, lines, length, price)
    and (supply?.is_unlimited else false) == is_unlimited(header, lines, length, price)
}

spec fn are_supplies_of(supplies: Map<Kind, Supply>, header: Row, lines: [Row]) -> Bool {
  supplies.size == stock_count(header, lines) and every length: Int {
    every price: Int {
      is_supply_of(supply_of(supplies, length, price), header, lines, length, price)
    }
  }
}

fn has_unlimited(
  supplies: Map<Kind, Supply>,
  header: ProofOnly<Row>,
  lines: ProofOnly<List<Row>>,
) -> Bool {
  proved require are_valid_offers(header, lines), are_supplies_of(supplies, header, lines)
  claim result == any line in lines { has_no_limit(header, line) }

  prove every line in lines {
    if has_no_limit(header, line) {
      supply_of(
        supplies,
        length_on(header, line) else 0,
        price_on(header, line) else 0,
      )?.is_unlimited == true
    }
  }

  supplies.any((_, supply) => supply.is_unlimited)
}

fn stocks_from(supplies: Map<Kind, Supply>, rows: ProofOnly<List<Row>>) -> Stocks {
  proved require rows.size >= 1 and are_supplies_of(supplies, rows[0], rows[1..])
  claim are_stocks_for(result, rows)

  stocks = supplies.map((kind, supply) => Stock {
    length: kind.length,
    price: kind.price,
    on_hand: if supply.is_unlimited { none } else { supply.count },
  })

  stocks.sorted_by(stock => (-stock.length, stock.price))
}

spec fn are_columns_of(columns: Columns, header: Row) -> Bool {
  columns.length == column_of(header, "length")
    and columns.price == column_of(header, "price")
    and columns.on_hand == column_of(header, "on_hand")
    and columns.count == header.size
}

fn find_columns(header: [Text]) -> Columns {
  spec names = cells_in(header)
  claim succeeds
    == (has_column(names, "length") and has_column(names, "price") and has_column(names, "on_hand"))
  claim if succeeds { are_columns_of(result, names) }

  Columns {
    length: find_column(header, "length"),
    price: find_column(header, "price"),
    on_hand: find_column(header, "on_hand"),
    count: header.size,
  }
}

fn add_line(
  edit supplies: Map<Kind, Supply>,
  row: [Text],
  columns: Columns,
  header: ProofOnly<Row>,
  lines: ProofOnly<List<Row>>,
) {
  proved require are_columns_of(columns, header)
  proved require are_valid_offers(header, lines), are_supplies_of(supplies, header, lines)
  spec line = cells_in(row)
  claim succeeds == are_valid_offers(header, lines + [line])
  claim if succeeds { are_supplies_of(supplies, header, lines + [line]) }

  proof next_line_adds(header, lines, line)
  stock = read_stock(row, columns, header) else return
  kind = Kind { length: stock.length, price: stock.price }
  earlier = supplies.get(kind) else Supply {}
  prove earlier.count == count_listed(header, lines, stock.length, stock.price)
  prove count_listed(header, lines + [line], stock.length, stock.price)
    == earlier.count + (stock.on_hand else 0)
  count = OnHand.of(earlier.count + (stock.on_hand else 0)) else fail Problem.too_many_lengths
  supplies[kind] = Supply { count, is_unlimited: earlier.is_unlimited or stock.on_hand is none }
  if supplies.size > max_stocks { fail Problem.too_many_stocks }
}

// Returns none for a line that's skipped.
fn read_stock(row: [Text], columns: Columns, header: ProofOnly<Row>) -> Stock? {
  proved require are_columns_of(columns, header)
  spec line = cells_in(row)
  claim succeeds == (is_valid_offer(header, line))
  claim if succeeds { (result is none) == is_skipped(header, line) }
  claim if succeeds and result is some(stock) {
    offers(header, line, stock.length, stock.price)
      and (stock.on_hand is none) == has_no_limit(header, line)
      and (stock.on_hand else 0) == (count_on(header, line) else 0)
  }

  if not should_read(row, columns.count, columns.on_hand) { return none }
  on_hand = read_on_hand(row[columns.on_hand].trim())

  measured = Measurement.read(row[columns.length].trim()) else fail Problem.bad_length
  length = Length.of(measured.units) else fail Problem.bad_length
  priced = Measurement.read(row[columns.price].trim()) else fail Problem.bad_price
  price = Price.of(priced.units) else fail Problem.bad_price
  if price == 0 and on_hand is none { fail Problem.free_unlimited }
  Stock { length, price, on_hand }
}

// Returns none for no limit.
fn read_on_hand(cell: Str) -> OnHand? {
  if cell.is_empty() { return none }
  number = cell.to_int() else fail Problem.bad_count
  count = OnHand.of(number) else fail Problem.bad_count
  count
}
