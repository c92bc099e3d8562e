// The command line. This is the only module that reads or writes anything.
import cli
import csv
import io
import system
import ./cell_rules { rows_of }
import ./job { Goal, Machine, Measurement, SizeLimit, Stocks, max_ticks, plain_stock }
import ./order
import ./order_rules { is_job_for }
import ./refusal { BadLine, message }
import ./report
import ./solution
import ./stock_list
import ./stock_list_rules { are_stocks_for }

type StockOption = Measurement
  where 1 <= it.units <= max_ticks, "must be above 0 and at most 100000000"

type WasteOption = Measurement where 0 <= it.units <= max_ticks, "must be from 0 to 100000000"
type Effort = Int where 1 <= it <= 1_000_000

const steps_per_effort = 1_000_000_000

// Plans how to cut stock lengths into ordered pieces, and proves how few lengths any plan could
// use, or with a stock list, how little it could cost. Give every length in the same unit.
data Options {
  // a CSV file with the columns length and quantity, or - for standard input
  order: cli.FileOrDash,
  // in place of --stock, a CSV file with the columns length, price and on_hand
  stock_list: cli.File?,
  stock: StockOption?,  // the length of the stock
  kerf: WasteOption,    // the length that each cut wastes
  // the length to cut off the front of each stock length, including that cut
  trim: WasteOption = 0,
  max_sizes: SizeLimit?,  // the most different sizes in one pattern (default: no limit)
  effort: Effort = 30,    // how long to search a hard order, very roughly in seconds
}
  where stock is not none or stock_list is not none, "--stock or --stock-list is needed",
    stock is none or stock_list is none, "give --stock or --stock-list, and not both"

Options is cli.Cli {
  order as "ORDER",
  stock as "--stock LENGTH",
  stock_list as "--stock-list FILE",
  kerf as "--kerf LENGTH",
  trim as "--trim LENGTH"
}

spec fn is_machine_for(machine: Machine, options: Options) -> Bool {
  machine.kerf == options.kerf.units
    and machine.max_sizes == options.max_sizes
    and machine.trim == options.trim.units
}

fn main() -> u8 {
  // What's printed is the help, if that was asked for. Otherwise it's the report for the order that
  // was read, on the machine and from the stocks that were asked for, less any stubs.
  claim before io.write_stdout(output) {
    (any cli.read<Options>(_, _, _, _, _) failed request {
      request.reason is :help and output == help_text(request)
    })
      or any solution.solve(_, _) returned solved {
        any order.parse(_, _, _) returned asked {
          solved.plan.job == asked.without_stubs()
            and (any io.Reader.read_all(_, _) returned input {
              is_job_for(asked, rows_of(input.utf8_lossy()))
            })
            and any cli.read<Options>(_, _, _, _, _) returned options {
              is_machine_for(asked.machine, options)
                and if options.stock is some(stock) {
                  asked.stocks == plain_stock(stock.units)
                    and output == report.render(solved, :fewest_lengths)
                } else {
                  (any io.read(_, _) returned list {
                    are_stocks_for(asked.stocks, rows_of(list.utf8_lossy()))
                  }) and output == report.render(solved, :least_cost)
                }
            }
        }
      }
  }

  claim io.write_stdout.calls.size <= 1
  claim if result == 0 { io.write_stdout returned _ }

  // Nothing is printed in any other way, so lost output always gives 3.
  claim never uses Stdout except [io.write_stdout, cli.read]
  claim before cli.read<Options>(_, _, _, _, prints_help) { not prints_help }
  claim if io.write_stdout failed _ { result == 3 }

  // Nothing but their readers can refuse a list or an order, and a report that was printed is a
  // success.
  claim after io.read(_, _) returned _ { stock_list.parse called }
  claim after io.Reader.read_all(_, _) returned _ { order.parse called }
  claim after order.parse(_, _) returned _ { io.write_stdout called }
  claim if io.write_stdout returned _ { result == 0 }

  options = cli.read<Options>("cutplan", reject_repeats: true, prints_help: false) catch e {
    if e.reason is :help { return print(help_text(e)) }
    return io.report(2, "cutplan: {e} (see --help)")
  }

  machine = Machine {
    kerf: options.kerf.units,
    max_sizes: options.max_sizes,
    trim: options.trim.units,
  }

  goal: Goal = if options.stock is none { :least_cost } else { :fewest_lengths }
  stocks = read_stocks(options) catch e {
    return match e {
      io.Error(error) => io.report(2, "cutplan: {error}")
      BadLine(bad) =>
        io.report(1, "cutplan: stock list: line {bad.line}: {message(bad.problem, :stock_list)}")
      stock_list.NothingUnlimited(_) =>
        io.report(1, "cutplan: stock list: at least one stock needs a blank on_hand, for no limit")
      csv.ParseError(error) => io.report(1, system.unquoted_line("cutplan: stock list: {error}"))
    }
  }

  input = io.reader_or_stdin(options.order.path()).read_all() catch e {
    return io.report(2, "cutplan: {e}")
  }

  // A spreadsheet may save accents in another encoding, but only in columns that we ignore.
  job = order.parse(input.utf8_lossy(), machine, stocks) catch e {
    return match e {
      BadLine(bad) =>
        io.report(1, "cutplan: line {bad.line}: {order.message_for(bad.problem, goal, machine)}")
      csv.ParseError(error) => io.report(1, system.unquoted_line("cutplan: {error}"))
    }
  }

  solved = solution.solve(job.without_stubs(), options.effort * steps_per_effort)
  text = report.render(solved, goal)

  // The first claim names each goal, so its proof takes them one at a time.
  prove if options.stock is none { text == report.render(solved, :least_cost) }
  prove if options.stock is not none { text == report.render(solved, :fewest_lengths) }
  print(text)
}

fn read_stocks(options: Options) -> Stocks {
  if options.stock is some(stock) { return plain_stock(stock.units) }
  file = options.stock_list else panic("the options have one or the other")
  stock_list.parse(io.read(file.path()).utf8_lossy())
}

fn help_text(request: cli.Error) -> Text { request.help.map(line => "{line}\n").join("") }

// Returns the exit code.
fn print(output: Str) -> u8 {
  io.write_stdout(output) catch e {
    return io.report(3, "cutplan: the output is incomplete: {e}")
  }

  0
}
