// These tests run the real main on a simulated machine.
import tasks
import server/scenarios { CommandResult, run_command, start_command, write_file }

const sample = "length,quantity\n450,97\n360,610\n310,395\n140,211\n"

fn with_tool(scene: fn()) {
  scenarios.run(main, autostart: false, files: [("order.csv", sample)], scene)
}

const reports = embed "end_to_end/reports/"

// What a run gives if it succeeds, and prints just what's in end_to_end/reports/NAME.txt.
fn saved_report(name: Str) -> CommandResult {
  (_, text) = reports.first_where(((file, _)) => file == "{name}.txt") else panic("no such report")
  CommandResult { stdout: text.utf8_lossy() }
}

test "an order is read from a file or from standard input" with scenarios {
  with_tool(() => {
    from_file = run_command("order.csv --stock 1000 --kerf 0.5")
    expect from_file.stdout.starts_with("Order:    1,313 pieces in 4 sizes\n")
    expect run_command("- --stock 1000 --kerf 0.5", input: sample) == from_file
  })
}

test "part names needn't be UTF-8" with scenarios {
  with_tool(() => {
    write_file("latin1.csv", concat(["part,length,quantity\narn", [0xe9], "s,40,2\n"]))
    expect run_command("latin1.csv --stock 100 --kerf 1").stdout.contains("2 pieces in 1 size\n")
  })
}

test "a mistake in the order exits with 1" with scenarios {
  with_tool(() => {
    expect run_command("order.csv --stock 400 --kerf 1") == CommandResult {
      exit_code: 1,
      stderr: "cutplan: line 2: the piece is longer than the stock\n",
    }

    // A decimal comma mustn't be read as 5 pieces of 12.
    split = run_command("- --stock 400 --kerf 1", input: "length,quantity\n12,5,30\n")
    expect split.exit_code == 1 and split.stdout == "" and split.stderr.contains("line 2")
  })
}

test "a refusal names the line, and a rule that the line does break" with scenarios {
  (line, message) = each(
    ("5,99999999999999999999,a", "the quantity has to be a whole number from 0 to 1000000000"),
    ("5,\"1,200\",a", "the quantity has to be a whole number from 0 to 1000000000, with no commas"),
    ("99999999999999999999,1,a", "the length has to be a number from 0.0001 to 100000000"),
    ("\"12,5\",1,a", "the length has to be a number from 0.0001 to 100000000, with no commas"),
  )
  with_tool(() => {
    outcome = run_command("- --stock 400 --kerf 1", input: "length,quantity,part\n{line}\n")
    expect outcome.exit_code == 1 and outcome.stdout == ""
    expect outcome.stderr.starts_with("cutplan: line 2: {message}")
  })
}

test "an order that isn't CSV is refused in plain words" with scenarios {
  with_tool(() => {
    outcome = run_command("- --stock 400 --kerf 1", input: "length,quantity,part\n5,1,\"door\n")
    expect outcome
      == CommandResult { exit_code: 1, stderr: "cutplan: a quote isn't closed, on line 2\n" }
  })
}

test "a quote that isn't closed on its own line refuses the order" with scenarios {
  (input, line) = each(
    ("part,length,quantity\nloom,400,2\n\",300,3\n\",200,4\n", 3),
    ("length,quantity,part\r\n400,2,loom\r\n\r\n300,0,\"\r\n200,4,\"\r\n", 4),
    ("length,quantity,remark\n400,2,\"rush\nfor Monday\"\n", 2),
    ("length,quantity,\"part\n400,2,loom 1/2\"\n300,3,loom\n", 1),
  )
  with_tool(() => {
    expect run_command("- --stock 1000 --kerf 2", input: input)
      == CommandResult { exit_code: 1, stderr: "cutplan: a quote isn't closed, on line {line}\n" }
  })
}

test "an inch mark is an ordinary character" with scenarios {
  input = "part,length,quantity\n1/2\" loom,400,2\n1/2\" loom,190,1\n"
  with_tool(() => {
    outcome = run_command("- --stock 1000 --kerf 2", input: input)
    expect outcome.stdout.contains("Order:    3 pieces in 2 sizes\n")
    expect outcome == saved_report("inch_marks")
  })
}

test "a cell is quoted only if a quote is its very first character" with scenarios {
  input = "length,quantity,part\n\"300\",1,\"1/2\"\" loom, black\"\n300, 2, \"\n300, 3, \"\n"
  with_tool(() => {
    outcome = run_command("- --stock 1000 --kerf 2", input: input)
    expect outcome.stdout.contains("Order:    6 pieces in 1 size\n")
    expect outcome == saved_report("quoted_cells")
  })
}

test "an order with inch marks is refused for what's really wrong with it" with scenarios {
  (input, message) = each(
    ("part,length,quantity\nloom,12\",2\n", "line 2: the length has to be a number"),
    (
      "part,length,quantity,color\n1/2\" loom,400,2,black\n\",300,3,\"\n\",200,4,red\n",
      "line 3: the line has a different number of cells",
    ),
  )
  with_tool(() => {
    outcome = run_command("- --stock 1000 --kerf 2", input: input)
    expect outcome.exit_code == 1 and outcome.stdout == ""
    expect outcome.stderr.starts_with("cutplan: {message}")
  })
}

test "a mistake on the command line exits with 2" with scenarios {
  (arguments, mention) = each(
    ("order.csv --kerf 1", "--stock"),
    ("order.csv --stock 1000", "--kerf"),
    ("order.csv --stock 0 --kerf 1", "--stock"),
    ("order.csv --stock 100000001 --kerf 1", "--stock"),
    ("order.csv --stock 1000 --kerf -1", "--kerf"),
    ("order.csv --stock 1000 --kerf 0.00001", "--kerf"),
    ("order.csv --stock 1000 --kerf 2 --trim 0.00001", "--trim"),
    ("order.csv --stock 1000 --kerf 2 --trim -1", "--trim"),
    ("order.csv --stock 1000 --kerf 2 --trim 100000000.0001", "--trim"),
    ("order.csv --stock 1000 --kerf 2 --trim 1 --trim 2", "--trim"),
    ("order.csv --stock 1000 --kerf 1 --max-sizes 0", "--max-sizes"),
    ("order.csv --stock 1000 --kerf 1 --max-sizes 2 --max-sizes 3", "--max-sizes"),
    ("order.csv --stock 1000 --kerf 1 --effort 0", "--effort"),
    ("order.csv --stock-list missing.csv --kerf 1", "no such file"),
    ("order.csv --stock-list - --kerf 1", "--stock-list"),
    ("missing.csv --stock 1000 --kerf 1", "no such file"),
  )
  with_tool(() => {
    outcome = run_command(arguments)
    expect outcome.exit_code == 2 and outcome.stdout == "" and outcome.stderr.contains(mention)
  })
}

test "a wrong option's message names the program, and points to the help" with scenarios {
  with_tool(() => {
    expect run_command("order.csv --stock 9").stderr == "cutplan: --kerf is needed (see --help)\n"
    expect run_command("order.csv --kerf 1").stderr
      == "cutplan: --stock or --stock-list is needed (see --help)\n"
  })
}

test "output that's lost exits with 3" with scenarios {
  with_tool(() => {
    process = start_command("- --stock 1000 --kerf 1", has_piped_output: true)
    process.close_output()
    process.type_text(sample)
    process.close_input()
    expect process.wait_for_exit(5s) == 3
    expect process.stderr().starts_with("cutplan: the output is incomplete")
  })
}

test "the help goes to standard output" with scenarios {
  with_tool(() => {
    outcome = run_command(each("--help", "-h", "order.csv --stock 1000 --help"))
    expect outcome.exit_code == 0 and outcome.stderr == ""
    expect outcome.stdout.starts_with("usage: cutplan [options] ORDER\nPlans how")
    expect outcome.stdout.contains("\n  --trim LENGTH ")
    expect outcome.stdout.ends_with("(30 by default)\n  -h, --help\n")
  })
}

fn run_with_list(list: Str, order: Str, options: Str = "--kerf 2") -> CommandResult {
  write_file("stock.csv", list)
  run_command("- --stock-list stock.csv {options}", input: order)
}

test "mixing lengths can be cheapest" with scenarios {
  list = "length,price,on_hand\n1000,10,\n600,6,\n"
  with_tool(() => {
    outcome = run_with_list(list, "length,quantity\n499,4\n590,1\n")
    expect outcome.stdout.contains("Take:     2 of 1000 at 10\nTake:     1 of 600 at 6\n")
    expect outcome == saved_report("mixed_lengths")
  })
}

test "free leftovers are taken, as far as they go" with scenarios {
  list = "length,price,on_hand\n1000,10,\n610,0,2\n150,0,5\n"
  with_tool(() => {
    outcome = run_with_list(list, "length,quantity\n300,7\n", "--kerf 2 --max-sizes 2")
    expect outcome.stdout.contains("Take:     2 of 610 at 0, leaving 0\n")
    expect outcome == saved_report("free_leftovers")
  })
}

test "a spreadsheet's list is read, and its lines are added up" with scenarios {
  list = "Where, On_Hand ,PRICE,Length\r\nshelf,1,4.25,1000\r\n\"supplier, north\",,12.75,1000\r\n\r\nsold out,0,0.01,5000\r\nfloor,2,4.25,1000.0\r\n"
  with_tool(() => {
    outcome = run_with_list(list, "length,quantity\n332,12\n", "--kerf 1.5")
    expect outcome.stdout.contains("Take:     3 of 1000 at 4.25, leaving 0\n")
    expect outcome == saved_report("spreadsheet_list")
  })
}

test "the shortest free leftover that holds the pieces is taken" with scenarios {
  list = "length,price,on_hand\n1000,10,\n900,0,1\n410,0,3\n700,0,1\n390,0,4\n"
  with_tool(() => {
    outcome = run_with_list(list, "length,quantity\n400,1\n")
    expect outcome.stdout.contains("Take:     1 of 410 at 0, leaving 2\n")
    expect outcome == saved_report("shortest_leftover")
  })
}

test "a list keeps to the machine's limit on sizes" with scenarios {
  list = "length,price,on_hand\n1000,10,\n500,6,\n520,5,1\n"
  with_tool(() => {
    outcome = run_with_list(list, "length,quantity\n498,4\n240,2\n", "--kerf 2 --max-sizes 1")
    expect outcome.stdout.contains("  2  x  498\n  996 in pieces")
    expect outcome.stdout.contains("  2  x  240\n  480 in pieces")
    expect outcome == saved_report("list_with_size_limit")
  })
}

test "an empty order costs 0, and has no argument" with scenarios {
  list = "length,price,on_hand\n1000,10,\n"
  with_tool(() => {
    outcome = run_with_list(list, "length,quantity\n")
    expect outcome.stdout.contains("Cost:     0\n")
    expect not outcome.stdout.contains("Why no plan")
    expect outcome == saved_report("empty_order_with_list")
  })
}

test "a piece that only a limited stock would hold refuses the order" with scenarios {
  with_tool(() => {
    list = "length,price,on_hand\n1000,10,\n1500,0,3\n"
    expect run_with_list(list, "length,quantity\n400,2\n1200,1\n") == CommandResult {
      exit_code: 1,
      stderr: "cutplan: line 3: the piece is longer than every unlimited stock\n",
    }
  })
}

test "a bad list exits with 1, before the order is judged" with scenarios {
  (lines, message) = each(
    ("1000,10,\n600,0,2\n800,0,\n", "line 4: an unlimited stock can't be free"),
    ("1000,10,\n\",0,2\n", "a quote isn't closed, on line 3"),
    ("1000,10,5\n", "at least one stock needs a blank on_hand, for no limit"),
  )
  order = each("length,quantity\n400,2\n", "no header\n")
  with_tool(() => {
    expect run_with_list("length,price,on_hand\n{lines}", order)
      == CommandResult { exit_code: 1, stderr: "cutplan: stock list: {message}\n" }
  })
}

test "a list can't be given along with --stock" with scenarios {
  with_tool(() => {
    expect run_with_list(
      "length,price,on_hand\n1000,10,\n",
      "length,quantity\n400,2\n",
      "--kerf 2 --stock 1000",
    )
      == CommandResult {
        exit_code: 2,
        stderr: "cutplan: give --stock or --stock-list, and not both (see --help)\n",
      }
  })
}

test "each length is trimmed, and the trim is scrap" with scenarios {
  input = "length,quantity\n300,6\n"
  with_tool(() => {
    outcome = run_command("- --stock 1000 --kerf 2 --trim 10", input: input)
    expect outcome.stdout.contains("trim 10 off each")
    expect outcome.stdout.contains("900 in pieces + 6 in 3 cuts + 94 scrap = 1000\n")
    expect outcome == saved_report("trim_is_scrap")
  })
}

test "pieces that would share a whole length may not share a trimmed one" with scenarios {
  input = "length,quantity\n495,2\n"
  with_tool(() => {
    outcome = run_command("- --stock 1000 --kerf 2 --trim 10", input: input)
    expect outcome.stdout.contains("Plan:     2 stock lengths")
    expect outcome == saved_report("trim_parts_pieces")
  })
}

test "a trimmed length's last cut may be missing or short" with scenarios {
  input = "length,quantity\n494,4\n989,1\n"
  with_tool(() => {
    outcome = run_command("- --stock 1000 --kerf 2 --max-sizes 2 --trim 10", input: input)
    expect outcome.stdout.contains("The last piece ends with the stock")
    expect outcome.stdout.contains("The last cut runs off the end, so it takes only 1.")
    expect outcome == saved_report("trim_and_last_cut")
  })
}

test "each stock on a list is trimmed, and named by its full length" with scenarios {
  list = "length,price,on_hand\n1000,10,\n600,6,\n"
  input = "length,quantity\n490,4\n580,1\n"
  with_tool(() => {
    outcome = run_with_list(list, input, "--kerf 2 --max-sizes 2 --trim 10")
    expect outcome.stdout.contains("of 1000 at 10, trim 10 off each")
    expect outcome.stdout.contains("of 600 at 6, trim 10 off each")
    expect outcome == saved_report("trimmed_list")
  })
}

test "leftovers are trimmed too" with scenarios {
  list = "length,price,on_hand\n1000,10,\n700,0,1\n410,0,3\n"
  input = "length,quantity\n400,1\n"
  with_tool(() => {
    outcome = run_with_list(list, input, "--kerf 1.5 --trim 12.5")
    expect outcome.stdout.contains("Take:     1 of 700 at 0")
    expect outcome == saved_report("trimmed_leftover")
  })
}

test "a trim of 0 isn't mentioned" with scenarios {
  list = "length,price,on_hand\n1000,10,\n"
  input = "length,quantity\n499,2\n"
  with_tool(() => {
    outcome = run_with_list(list, input, "--kerf 2 --trim 0")
    expect not outcome.stdout.contains("trim")
    expect outcome == saved_report("trim_of_zero")
  })
}

test "a piece that only an untrimmed length would hold refuses the order" with scenarios {
  options = "--kerf 2 --trim {each("10.0001", "1000", "100000000")}"
  input = "length,quantity\n990,1\n"
  with_tool(() => {
    expect run_command("- --stock 1000 {options}", input: input) == CommandResult {
      exit_code: 1,
      stderr: "cutplan: line 2: the piece is longer than the stock, after the trim\n",
    }

    expect run_with_list("length,price,on_hand\n1000,10,\n2500,0,3\n", input, options)
      == CommandResult {
        exit_code: 1,
        stderr: "cutplan: line 2: the piece is longer than every unlimited stock, after the trim\n",
      }
  })
}

test "an empty order is planned even if the trim uses up every stock" with scenarios {
  options = "--kerf {each(0, 2)} --max-sizes 1 --trim {each(1000, 100_000_000)}"
  input = "length,quantity\n"
  with_tool(() => {
    plain = run_command("- --stock 1000 {options}", input: input)
    listed = run_with_list("length,price,on_hand\n1000,10,\n5,0,3\n", input, options)
    for outcome in [plain, listed] {
      expect outcome.exit_code == 0 and outcome.stdout.contains("0 scrap = 0\nScrap:    none\n")
    }
  })
}

test "stocks that the trim uses up are as if they weren't listed" with scenarios {
  (list, input) = ("length,price,on_hand\n1000,10,\n", "length,quantity\n300,7\n")
  with_tool(() => {
    outcome = run_with_list("{list}10,0.01,\n4,0,900\n", input, "--kerf 2 --trim 10")
    expect outcome.stdout.contains("Cost:     30\nMinimum:  30\n")
    expect outcome == run_with_list(list, input, "--kerf 2 --trim 10")
  })
}

const remove_the_total = "the line is marked as a total, so remove the total from the file"

test "a total refuses the order" with scenarios {
  (input, line) = each(
    ("part,length,quantity\na,400,3\nb,250,5\nTotal,650,8\n", 4),
    ("length,quantity,part\r\n400,3,a\r\n400,3,\"total\"\r\n250,x,b\r\n", 3),
  )
  with_tool(() => {
    expect run_command("- --stock 3000 --kerf 1.5", input: input)
      == CommandResult { exit_code: 1, stderr: "cutplan: line {line}: {remove_the_total}\n" }
  })
}

test "a total refuses the stock list" with scenarios {
  list = "where,length,price,on_hand\nnorth,3000,23,\nrack,1400,0,5\nrack,950,0,7\n"
  with_tool(() => {
    expect run_with_list("{list} TOTAL ,5350,23,12\n", "length,quantity\n1300,50\n", "--kerf 1.5")
      == CommandResult { exit_code: 1, stderr: "cutplan: stock list: line 5: {remove_the_total}\n" }
  })
}

test "a column or a part may have total in its name, and a total of 0 is skipped" with scenarios {
  input = "part,length,quantity,Total\ntotal loom,400,3,1200\nTotal,650,0,0\nb,250,5,1250\n"
  with_tool(() => {
    outcome = run_command("- --stock 3000 --kerf 1.5", input: input)
    expect outcome.stdout.contains("Order:    8 pieces in 2 sizes\n")
    expect outcome == saved_report("not_a_total")
  })
}

test "a finely measured kerf is used exactly as it was typed" with scenarios {
  input = "length,quantity\n761.21,400\n"
  with_tool(() => {
    outcome = run_command("- --stock 152400 --kerf 0.7938 --max-sizes 5", input: input)
    expect outcome.stdout.contains("  200  x  761.21\n")
    expect outcome.stdout.contains("so it takes only 0.0338.")
    expect outcome == saved_report("fine_kerf")
  })
}

test "a coil is taken where it's cheapest" with scenarios {
  list = "length,price,on_hand\n3000,23,\n100000,700,\n"
  input = "length,quantity\n2498.5,80\n"
  with_tool(() => {
    outcome = run_with_list(list, input, "--kerf 1.5 --max-sizes 6")
    expect outcome.stdout.contains("Take:     2 of 100000 at 700\n")
    expect outcome == saved_report("cheap_coil")
  })
}

test "a coil that's too dear is left alone" with scenarios {
  list = "length,price,on_hand\n1219.2,9.01,\n304800,4500,\n"
  input = "length,quantity\n304.2,8\n"
  with_tool(() => {
    outcome = run_with_list(list, input, "--kerf 0.7938")
    expect not outcome.stdout.contains("of 304800")
    expect outcome == saved_report("dear_coil")
  })
}

test "a stock that the trim uses up doesn't count toward the step" with scenarios {
  list = "length,price,on_hand\n1000,10,\n10,0.01,5\n"
  input = "length,quantity\n300,6\n"
  with_tool(() => {
    outcome = run_with_list(list, input, "--kerf 2 --trim 10")
    expect outcome.stdout.contains("in steps of 10.\n")
    expect outcome == saved_report("trim_and_step")
  })
}

const example_order: [u8] = embed "../examples/door-harness.csv"
const example_list: [u8] = embed "../examples/stock.csv"
const example_report: [u8] = embed "../examples/door-harness.txt"

test "the README's example" with scenarios {
  with_tool(() => {
    write_file("door-harness.csv", example_order)
    expect run_command("door-harness.csv --stock 3000 --kerf 1.5 --max-sizes 2")
      == CommandResult { stdout: example_report.utf8_lossy() }
  })
}

test "the README's example of a list" with scenarios {
  with_tool(() => {
    outcome = run_with_list(
      example_list.utf8_lossy(),
      example_order.utf8_lossy(),
      "--kerf 1.5 --max-sizes 2",
    )
    expect outcome.stdout.contains("Plan:     484 stock lengths in 7 patterns\n")
    expect outcome.stdout.contains("Cost:     9140\nMinimum:  9138.5\n")
  })
}

// The effort only limits the search, so all the rest has to be quick however many sizes there are.
test "with little effort, an order of 100,000 sizes takes little time and memory" {
  set_time_limit(120s)
  (stock, max_sizes) = each((230_000, 0), (230_000, 3), (5_000_000, 100), (100_000_000, 2000))
  machine = Machine { kerf: 1, max_sizes: SizeLimit.of(max_sizes) }
  var text = "length,quantity\n"
  for line in 0..100_000 { text.add("{1000 + line * 7919 % 100_000},{1 + line % 2}\n") }

  output = tasks.isolated(tasks.Limits { cpu: :total(2s), memory: 256 << 20 }, () => {
    report.render(
      solution.solve(order.parse(text, machine, plain_stock(stock * 10_000)), 100_000_000),
      :fewest_lengths,
    )
  })

  expect output.starts_with("Order:    150,000 pieces in 100,000 sizes\n")
}
