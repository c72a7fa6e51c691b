// These tests run the real main on a simulated machine.
import tasks
import server/scenarios { CommandResult, run_command, start_command, write_file }
import ./helpers { two_weeks }

const elm_street: [u8] = embed "../examples/elm-street.txt"

// Its figures were checked against a separate calculation, so don't just paste in a new report.
const elm_street_report: [u8] = embed "golden/elm-street.txt"

fn with_tool(scene: fn()) {
  small = (two_weeks + "cost: 10; closing: 1 week; collapse: 25%").replace(";", "\n")
  scenarios.run(main, autostart: false, files: [("small", small)], scene)
}

// Accepting nets 90 with a chance of 3/4, and waiting nets 100 with a chance of 1/2 * 3/4.
const small_report = """
  ACCEPT: today's offer is 100.00, and the lowest worth accepting is 70.00.

  If today's offer closes, it nets 90.00. The fallback nets 20.00.

                                 Accept    Wait
  Average net proceeds            72.50   50.00
  Sells by week 2                75.00%  37.50%
  Ends worse than today's offer  25.00%  62.50%
  Ends the same                  75.00%   0.00%
  Ends better                     0.00%  37.50%

  Exact odds
  Accepting sells by week 2  3/4
  Refusing sells by week 2   3/8
  Refusing ends worse        5/8

   Week  Accept at least
  today            70.00
      1            40.00
  A later offer can't close by week 2.

  Net proceeds if you accept
  90.00  75.00%  ##############################
  20.00  25.00%  ##########

  Net proceeds if you wait
  100.00  37.50%  ###############
   20.00  62.50%  #########################

  """

test "a whole report, worked out by hand" with scenarios {
  with_tool(() => {
    expect run_command("small") == CommandResult { stdout: small_report }
  })
}

test "a whole report, with a real house's figures" with scenarios {
  with_tool(() => {
    write_file("elm", elm_street)
    expect run_command("elm") == CommandResult { stdout: elm_street_report.utf8_lossy() }
  })
}

test "--exact gives each amount's chance as a fraction" with scenarios {
  with_tool(() => {
    output = run_command("--exact small").stdout
    expect output.ends_with("if you wait\n100.00  37.50%  3/8\n 20.00  62.50%  5/8\n")
  })
}

test "a cent decides the advice" with scenarios {
  (offer, verdict) = each(("100", "ACCEPT:"), ("99.99", "KEEP WAITING:"))
  description = two_weeks.replace("100", offer).replace(";", "\n")
  arguments = each("", "-")
  with_tool(() => {
    expect run_command(arguments, input: description).stdout.starts_with(verdict)
  })
}

test "each exit code" with scenarios {
  with_tool(() => {
    expect run_command("", input: "offer: 1\noffer: 2")
      == CommandResult { exit_code: 1, stderr: "keep-waiting: line 2: 'offer' is given twice\n" }
    expect run_command("", input: "offer: 1")
      == CommandResult { exit_code: 1, stderr: "keep-waiting: there's no 'deadline:' line\n" }
    expect run_command("x")
      == CommandResult { exit_code: 2, stderr: "keep-waiting: \"x\": no such file or folder\n" }
    expect run_command("--wrong").exit_code == 2
    expect run_command("--help").stdout.contains("deadline: 12 weeks")
  })
}

test "a reader that goes away ends the tool with 141" with scenarios {
  with_tool(() => {
    process = start_command("small")
    process.close_output()
    expect process.wait_for_exit(1m) == 141
  })
}

// Changes one byte of a valid input, or truncates the input there.
test "damaged input is refused or answered" (position: u16, new_byte: u8?) {
  var bytes = copy elm_street
  index = Int(position) % bytes.size
  if new_byte is some(byte) { bytes[index] = byte } else { bytes.truncate(index) }
  _ = tasks.isolated(limits: tasks.Limits { cpu: :total(1s), memory: 1 << 28 }, () => {
    sale = input.read_sale(bytes.utf8_lossy()) catch _ { return 0 }
    report.write(Plan(sale)).size
  })
}

fn expect_result(arguments: Str, description: Str, expected: CommandResult) {
  with_tool(() => {
    expect run_command(arguments, input: description) == expected
  })
}

test "each buyer has a column of thresholds" with scenarios {
  description = """
    offer: 305,000
    deadline: 4 weeks
    fallback: 200,000
    closing: 3 weeks
    collapse: 50%
    Buyer: Cash, closing 1 week, collapse 0%
    chance: 50% of 300,000 from cash in weeks 2-4
    cost: 1,000
    """
  stdout = """
    KEEP WAITING: today's offer is 305,000.00 from usual, and the lowest worth accepting is 350,000.00.

    If today's offer closes, it nets 302,000.00. The fallback nets 196,000.00.

                                       Accept        Wait
    Average net proceeds           249,000.00  271,500.00
    Sells by week 4                    50.00%      75.00%
    Ends worse than today's offer      50.00%     100.00%
    Ends the same                      50.00%       0.00%
    Ends better                         0.00%       0.00%

    Exact odds
    Accepting sells by week 4  1/2
    Refusing sells by week 4   3/4
    Refusing ends worse        1

    Accept at least
     Week       usual        cash
    today  350,000.00  272,500.00
        1  351,000.00  273,500.00
        2           -  249,000.00
        3           -  200,000.00
    A later offer can't close by week 4.

    Net proceeds if you accept
    302,000.00  50.00%  1/2
    196,000.00  50.00%  1/2

    Net proceeds if you wait
    297,000.00  50.00%  1/2
    296,000.00  25.00%  1/4
    196,000.00  25.00%  1/4

    """
  expect_result("--exact", description, CommandResult { stdout })
}

test "a misspelled buyer is named" with scenarios {
  description = """
    offer: 300,000
    deadline: 4 weeks
    fallback: 250,000
    buyer: cash, closing 1 week, collapse 0%
    chance: 10% of 310,000 from csah
    """
  stderr = "keep-waiting: line 5: no 'buyer:' line describes 'csah'\n"
  expect_result("", description, CommandResult { exit_code: 1, stderr })
}
