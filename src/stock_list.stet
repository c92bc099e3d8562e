// Reads the stock list, which is CSV with the columns `length`, `price` and `on_hand`.
import ./cells { Reader, cells_in, find_column, next_filled_row }
import ./job { Length, Measurement, OnHand, Price, Stock, Stocks, max_stocks }
import ./listed { are_stocks_for, is_valid_list }
import ./ordered { are_well_formed, rows_of }

pub table Problem  | message: LogLine {
  missing_column   | "the header needs the columns length, price and on_hand, with commas between them"
  repeated_column  | "the header has more than one column for length, price or on_hand"
  wrong_cell_count | "the line has a different number of cells than the header"
  bad_length       | "the length has to be a number from 0.0001 to 100000000, with no commas and at most 4 decimal places"
  bad_price        | "the price has to be a number from 0 to 1000000, with no commas and at most 4 decimal places"
  bad_count        | "on_hand has to be blank, or a whole number from 0 to 1000000000, with no commas or point"
  free_unlimited   | "an unlimited stock can't be free"
  too_many_lengths | "more than 1,000,000,000 lengths of one stock"
  too_many_stocks  | "more than 1,000 different stocks"
}

pub data BadLine { line: Int, problem: Problem }
pub data NothingUnlimited {}

// The positions of the three columns that matter, and how many columns there are in all.
data Columns { length: Size, price: Size, on_hand: Size, count: Size }

data Kind { length: Length, price: Price }

// The counts still add up once a stock is unlimited, so the order of its lines can't matter.
data Supply { count: OnHand = 0, is_unlimited: Bool = false }

// Joins the lines that have the same length and price, and ignores any other columns.
pub fn parse(text: Str) -> Stocks {
  spec rows = rows_of(text)

  // Every good list is accepted, and no other is.
  claim succeeds == (are_well_formed(text.lines()) and is_valid_list(rows))
  claim if succeeds { are_stocks_for(result, rows) }

  var reader = Reader(text)
  if not next_filled_row(edit reader) { fail BadLine { line: 1, problem: :missing_column } }
  columns = find_columns(reader.row) catch problem { fail BadLine { line: reader.line, problem } }

  var supplies = Map<Kind, Supply>()
  while next_filled_row(edit reader) {
    add_line(edit supplies, reader.row, columns) catch problem {
      fail BadLine { line: reader.line, problem }
    }
  }

  if not supplies.any((_, supply) => supply.is_unlimited) { fail NothingUnlimited {} }
  stocks_from(supplies)
}

fn stocks_from(supplies: Map<Kind, Supply>) -> Stocks {
  stocks = supplies.map((kind, supply) => Stock {
    length: kind.length,
    price: kind.price,
    on_hand: if supply.is_unlimited { none } else { supply.count },
  })

  stocks.sorted_by(stock => (-stock.length, stock.price))
}

fn find_columns(header: [Text]) -> Columns {
  Columns {
    length: find_column(header, "length"),
    price: find_column(header, "price"),
    on_hand: find_column(header, "on_hand"),
    count: header.size,
  } catch e {
    fail match e {
      :missing => Problem.missing_column
      :repeated => Problem.repeated_column
    }
  }
}

fn add_line(edit supplies: Map<Kind, Supply>, row: [Text], columns: Columns) {
  stock = read_stock(row, columns) else return
  kind = Kind { length: stock.length, price: stock.price }
  earlier = supplies.get(kind) else Supply {}
  count = OnHand.of(earlier.count + (stock.on_hand else 0)) else fail Problem.too_many_lengths
  supplies[kind] = Supply { count, is_unlimited: earlier.is_unlimited or stock.on_hand is none }
  if supplies.size > max_stocks { fail Problem.too_many_stocks }
}

// Returns none for a line that's skipped.
fn read_stock(row: [Text], columns: Columns) -> Stock? {
  if row.size != columns.count { fail Problem.wrong_cell_count }
  on_hand = read_on_hand(row[columns.on_hand].trim())
  if on_hand == 0 { return none }

  measured = Measurement.read(row[columns.length].trim()) else fail Problem.bad_length
  length = Length.of(measured.units) else fail Problem.bad_length
  priced = Measurement.read(row[columns.price].trim()) else fail Problem.bad_price
  price = Price.of(priced.units) else fail Problem.bad_price
  if price == 0 and on_hand is none { fail Problem.free_unlimited }
  Stock { length, price, on_hand }
}

// Returns none for no limit.
fn read_on_hand(cell: Str) -> OnHand? {
  if cell.is_empty() { return none }
  number = cell.to_int() else fail Problem.bad_count
  count = OnHand.of(number) else fail Problem.bad_count
  count
}
