// The command line. This is the only module that reads or writes anything.
import cli
import csv
import io
import system
import ./job { Job, Machine, Measurement, SizeLimit, max_ticks, plain_stock }
import ./order
import ./ordered { is_job_for, rows_of }
import ./report
import ./solution

type StockOption = Measurement
  where 1 <= it.units <= max_ticks, "must be above 0 and at most 100000000"

type KerfOption = Measurement where 0 <= it.units <= max_ticks, "must be from 0 to 100000000"
type Effort = Int where 1 <= it <= 1_000_000

const steps_per_effort = 1_000_000_000

// Plans how to cut stock lengths into ordered pieces, and proves how few lengths any plan could
// use. Give every length in the same unit.
data Options {
  // a CSV file with the columns length and quantity, or - for standard input
  order: cli.FileOrDash,
  stock: StockOption,     // the length of the stock
  kerf: KerfOption,       // the length that each cut wastes
  max_sizes: SizeLimit?,  // the most different sizes in one pattern (default: no limit)
  effort: Effort = 30,    // how long to search a hard order, very roughly in seconds
}

Options is cli.Cli {
  order as "ORDER", stock as "--stock LENGTH", kerf as "--kerf LENGTH"
}

spec fn is_machine_for(job: Job, options: Options) -> Bool {
  job.stocks == plain_stock(options.stock.units)
    and job.machine.kerf == options.kerf.units
    and job.machine.max_sizes == options.max_sizes
}

fn main() -> u8 {
  // What's printed is the help, if that was asked for. Otherwise it's the report for the order that
  // was read, on the machine that was asked for.
  claim before io.write_stdout(output) {
    (any cli.read<Options>(_, _, _, _, _) failed request {
      request.reason is :help and output == help_text(request)
    })
      or any solution.solve(_, _) returned solved {
        output == report.render(solved, :fewest_lengths)
          and (any io.Reader.read_all(_, _) returned input {
            is_job_for(solved.plan.job, rows_of(input.utf8_lossy()))
          })
          and any cli.read<Options>(_, _, _, _, _) returned options {
            is_machine_for(solved.plan.job, options)
          }
      }
  }

  claim io.write_stdout.calls.size <= 1
  claim if result == 0 { io.write_stdout returned _ }

  // Nothing is printed in any other way, so lost output always gives 3.
  claim never uses Stdout except [io.write_stdout, cli.read]
  claim before cli.read<Options>(_, _, _, _, prints_help) { not prints_help }
  claim if io.write_stdout failed _ { result == 3 }

  // Nothing but the reader can refuse an order, and a report that was printed is a success.
  claim after io.Reader.read_all(_, _) returned _ { order.parse called }
  claim after order.parse(_, _) returned _ { io.write_stdout called }
  claim if io.write_stdout returned _ { result == 0 }

  options = cli.read<Options>("cutplan", reject_repeats: true, prints_help: false) catch e {
    if e.reason is :help { return print(help_text(e)) }
    return io.report(2, "cutplan: {e} (see --help)")
  }

  machine = Machine { kerf: options.kerf.units, max_sizes: options.max_sizes }
  stocks = plain_stock(options.stock.units)
  input = io.reader_or_stdin(options.order.path()).read_all() catch e {
    return io.report(2, "cutplan: {e}")
  }

  // A spreadsheet may save accents in another encoding, but only in columns that we ignore.
  job = order.parse(input.utf8_lossy(), machine, stocks) catch e {
    return match e {
      order.BadLine(bad) => io.report(1, "cutplan: line {bad.line}: {bad.problem.message}")
      csv.ParseError(error) => io.report(1, system.unquoted_line("cutplan: {error}"))
    }
  }

  print(report.render(solution.solve(job, options.effort * steps_per_effort), :fewest_lengths))
}

fn help_text(request: cli.Error) -> Text { request.help.map(line => "{line}\n").join("") }

// Returns the exit code.
fn print(output: Str) -> u8 {
  io.write_stdout(output) catch e {
    return io.report(3, "cutplan: the output is incomplete: {e}")
  }

  0
}
