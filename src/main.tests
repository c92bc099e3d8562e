// The command line's tests, and the helpers that they share with each feature's tests in
// end_to_end/. All of them run the real main on a simulated machine.
import server/scenarios { CommandResult, run_command, start_command }

with scenarios

const sample = "length,quantity\n450,97\n360,610\n310,395\n140,211\n"

// Runs the command on a new machine that has just these files.
pub fn run_main(
  arguments: Str,
  files: [(Str, [u8])] = [("order.csv", sample)],
  input: Str = "",
) -> CommandResult {
  var outcome: CommandResult? = none
  scenarios.run(main, autostart: false, files: files, () => {
    outcome = run_command(arguments, input: input)
  })

  outcome else panic("the command has run")
}

pub fn run_order(order: Str, options: Str) -> CommandResult { run_main("- {options}", [], order) }

pub fn run_with_list(list: Str, order: Str, options: Str = "--kerf 2") -> CommandResult {
  run_main("- --stock-list stock.csv {options}", [("stock.csv", list)], order)
}

const reports = embed "end_to_end/reports/"

// What a run gives if it succeeds, and prints just what's in end_to_end/reports/NAME.txt.
pub fn saved_report(name: Str) -> CommandResult {
  (_, text) = reports.first_where(((file, _)) => file == "{name}.txt") else panic("no such report")
  CommandResult { stdout: text.utf8_lossy() }
}

test "an order is read from a file or from standard input" {
  from_file = run_main("order.csv --stock 1000 --kerf 0.5")
  expect from_file.stdout.starts_with("Order:    1,313 pieces in 4 sizes\n")
  expect run_order(sample, "--stock 1000 --kerf 0.5") == from_file
}

test "the help goes to standard output" {
  outcome = run_main(each("--help", "-h", "order.csv --stock 1000 --help"))
  expect outcome.exit_code == 0 and outcome.stderr == ""
  expect outcome.stdout.starts_with("usage: cutplan [options] ORDER\nPlans how")
  expect outcome.stdout.contains("\n  --trim LENGTH ")
  expect outcome.stdout.ends_with("(30 by default)\n  -h, --help\n")
}

test "a mistake on the command line exits with 2" {
  (arguments, mention) = each(
    ("order.csv --kerf 1", "--stock"),
    ("order.csv --stock 1000", "--kerf"),
    ("order.csv --stock 0 --kerf 1", "--stock"),
    ("order.csv --stock 100000001 --kerf 1", "--stock"),
    ("order.csv --stock 1000 --kerf -1", "--kerf"),
    ("order.csv --stock 1000 --kerf 0.00001", "--kerf"),
    ("order.csv --stock 1000 --kerf 2 --trim 0.00001", "--trim"),
    ("order.csv --stock 1000 --kerf 2 --trim -1", "--trim"),
    ("order.csv --stock 1000 --kerf 2 --trim 100000000.0001", "--trim"),
    ("order.csv --stock 1000 --kerf 2 --trim 1 --trim 2", "--trim"),
    ("order.csv --stock 1000 --kerf 1 --max-sizes 0", "--max-sizes"),
    ("order.csv --stock 1000 --kerf 1 --max-sizes 2 --max-sizes 3", "--max-sizes"),
    ("order.csv --stock 1000 --kerf 1 --effort 0", "--effort"),
    ("order.csv --stock-list missing.csv --kerf 1", "no such file"),
    ("order.csv --stock-list - --kerf 1", "--stock-list"),
    ("missing.csv --stock 1000 --kerf 1", "no such file"),
  )
  outcome = run_main(arguments)
  expect outcome.exit_code == 2 and outcome.stdout == "" and outcome.stderr.contains(mention)
}

test "a wrong option's message names the program, and points to the help" {
  expect run_main("order.csv --stock 9").stderr == "cutplan: --kerf is needed (see --help)\n"
  expect run_main("order.csv --kerf 1").stderr
    == "cutplan: --stock or --stock-list is needed (see --help)\n"
}

test "a list can't be given along with --stock" {
  expect run_with_list(
    "length,price,on_hand\n1000,10,\n",
    "length,quantity\n400,2\n",
    "--kerf 2 --stock 1000",
  )
    == CommandResult {
      exit_code: 2,
      stderr: "cutplan: give --stock or --stock-list, and not both (see --help)\n",
    }
}

test "output that's lost exits with 3" {
  scenarios.run(main, autostart: false, () => {
    process = start_command("- --stock 1000 --kerf 1", has_piped_output: true)
    process.close_output()
    process.type_text(sample)
    process.close_input()
    expect process.wait_for_exit(5s) == 3
    expect process.stderr().starts_with("cutplan: the output is incomplete")
  })
}
