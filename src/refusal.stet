// Why a line refuses an order or a stock list, and what the planner is told.

pub type InputFile = order | stock_list

pub type Problem =
  // In either file
  | missing_column
  | repeated_column
  | total
  | wrong_cell_count
  | bad_length
  // In an order
  | too_long
  | bad_quantity
  | too_many
  // In a stock list
  | bad_price
  | bad_count
  | free_unlimited
  | too_many_lengths
  | too_many_stocks

pub data BadLine { line: Int, problem: Problem }

pub table message(problem: Problem, file: InputFile) -> LogLine {
  :missing_column   | :order      => "the header needs the columns length and quantity, with a comma between them"
  :missing_column   | :stock_list => "the header needs the columns length, price and on_hand, with commas between them"
  :repeated_column  | :order      => "the header has more than one column for the length or the quantity"
  :repeated_column  | :stock_list => "the header has more than one column for length, price or on_hand"
  :total            | _           => "the line is marked as a total, so remove the total from the file"
  :wrong_cell_count | _           => "the line has a different number of cells than the header"
  :bad_length       | _           => "the length has to be a number from 0.0001 to 100000000, with no commas and at most 4 decimal places"
  :too_long         | _           => "the piece is longer than the stock"
  :bad_quantity     | _           => "the quantity has to be a whole number from 0 to 1000000000, with no commas or point"
  :too_many         | _           => "more than 1,000,000,000 pieces of one size"
  :bad_price        | _           => "the price has to be a number from 0 to 1000000, with no commas and at most 4 decimal places"
  :bad_count        | _           => "on_hand has to be blank, or a whole number from 0 to 1000000000, with no commas or point"
  :free_unlimited   | _           => "an unlimited stock can't be free"
  :too_many_lengths | _           => "more than 1,000,000,000 lengths of one stock"
  :too_many_stocks  | _           => "more than 1,000 different stocks"
}
