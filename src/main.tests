// These tests run the real main on a simulated machine.
import tasks
import server/scenarios { CommandResult, run_command, start_command, write_file }
import ./helpers { two_weeks }

const elm_street: [u8] = embed "../examples/elm-street.txt"
const cash_offer: [u8] = embed "../examples/cash-offer.txt"

// Its figures were checked against a separate calculation, so don't just paste in a new report.
const elm_street_report: [u8] = embed "golden/elm-street.txt"

fn with_tool(scene: fn()) {
  small = (two_weeks + "cost: 10; closing: 1 week; collapse: 25%").replace(";", "\n")
  scenarios.run(main, autostart: false, files: [("small", small)], scene)
}

// Accepting nets 90 with a chance of 3/4, and waiting nets 100 with a chance of 1/2 * 3/4.
const small_report = """
  ACCEPT: today's offer is 100.00, and the lowest worth accepting is 70.00.

  If today's offer closes, it nets 90.00. The fallback nets 20.00.

                                 Accept    Wait
  Average net proceeds            72.50   50.00
  Sells by week 2                75.00%  37.50%
  Ends worse than today's offer  25.00%  62.50%
  Ends the same                  75.00%   0.00%
  Ends better                     0.00%  37.50%

  Exact odds
  Accepting sells by week 2  3/4
  Refusing sells by week 2   3/8
  Refusing ends worse        5/8

   Week  Accept at least
  today            70.00
      1            40.00
  A later offer can't close by week 2.

  Net proceeds if you accept
  90.00  75.00%  ##############################
  20.00  25.00%  ##########

  Net proceeds if you wait
  100.00  37.50%  ###############
   20.00  62.50%  #########################

  """

test "a whole report, worked out by hand" with scenarios {
  with_tool(() => {
    expect run_command("small") == CommandResult { stdout: small_report }
  })
}

test "a whole report, with a real house's figures" with scenarios {
  with_tool(() => {
    write_file("elm", elm_street)
    expect run_command("elm") == CommandResult { stdout: elm_street_report.utf8_lossy() }
  })
}

test "--exact gives each amount's chance as a fraction" with scenarios {
  with_tool(() => {
    output = run_command("--exact small").stdout
    expect output.ends_with("if you wait\n100.00  37.50%  3/8\n 20.00  62.50%  5/8\n")
  })
}

test "a cent decides the advice" with scenarios {
  (offer, verdict) = each(("100", "ACCEPT:"), ("99.99", "KEEP WAITING:"))
  description = two_weeks.replace("100", offer).replace(";", "\n")
  arguments = each("", "-")
  with_tool(() => {
    expect run_command(arguments, input: description).stdout.starts_with(verdict)
  })
}

test "each exit code" with scenarios {
  with_tool(() => {
    expect run_command("", input: "offer: 1\ndeadline: 1 week\ndeadline: 2 weeks")
      == CommandResult { exit_code: 1, stderr: "keep-waiting: line 3: 'deadline' is given twice\n" }
    expect run_command("", input: "offer: 1")
      == CommandResult { exit_code: 1, stderr: "keep-waiting: there's no 'deadline:' line\n" }
    expect run_command("x")
      == CommandResult { exit_code: 2, stderr: "keep-waiting: \"x\": no such file or folder\n" }
    expect run_command("--wrong").exit_code == 2
    expect run_command("--help").stdout.contains("deadline: 12 weeks")
    expect run_command("--help").stdout.contains("buyer: cash, closing 2 weeks, collapse 3%")
    expect run_command("--help").stdout.contains("commission: 1.5% or 2% from 320,000")
  })
}

test "a reader that goes away ends the tool with 141" with scenarios {
  with_tool(() => {
    process = start_command("small")
    process.close_output()
    expect process.wait_for_exit(1m) == 141
  })
}

// Changes one byte of a valid input, or truncates the input there.
test "damaged input is refused or answered" (position: u16, new_byte: u8?) {
  var bytes = copy each(elm_street, cash_offer)
  index = Int(position) % bytes.size
  if new_byte is some(byte) { bytes[index] = byte } else { bytes.truncate(index) }
  _ = tasks.isolated(limits: tasks.Limits { cpu: :total(1s), memory: 1 << 28 }, () => {
    sale = input.read_sale(bytes.utf8_lossy()) catch _ { return 0 }
    report.write(Plan(sale)).size
  })
}

fn expect_result(arguments: Str, description: Str, expected: CommandResult) {
  with_tool(() => {
    expect run_command(arguments, input: description) == expected
  })
}

test "each buyer has a column of thresholds" with scenarios {
  description = """
    offer: 305,000
    deadline: 4 weeks
    fallback: 200,000
    closing: 3 weeks
    collapse: 50%
    Buyer: Cash, closing 1 week, collapse 0%
    chance: 50% of 300,000 from cash in weeks 2-4
    cost: 1,000
    """
  stdout = """
    KEEP WAITING: today's offer is 305,000.00 from usual, and the lowest worth accepting is 350,000.00.

    If today's offer closes, it nets 302,000.00. The fallback nets 196,000.00.

                                       Accept        Wait
    Average net proceeds           249,000.00  271,500.00
    Sells by week 4                    50.00%      75.00%
    Ends worse than today's offer      50.00%     100.00%
    Ends the same                      50.00%       0.00%
    Ends better                         0.00%       0.00%

    Exact odds
    Accepting sells by week 4  1/2
    Refusing sells by week 4   3/4
    Refusing ends worse        1

    Accept at least
     Week       usual        cash
    today  350,000.00  272,500.00
        1  351,000.00  273,500.00
        2           -  249,000.00
        3           -  200,000.00
    A later offer can't close by week 4.

    Net proceeds if you accept
    302,000.00  50.00%  1/2
    196,000.00  50.00%  1/2

    Net proceeds if you wait
    297,000.00  50.00%  1/2
    296,000.00  25.00%  1/4
    196,000.00  25.00%  1/4

    """
  expect_result("--exact", description, CommandResult { stdout })
}

test "a misspelled buyer is named" with scenarios {
  description = """
    offer: 300,000
    deadline: 4 weeks
    fallback: 250,000
    buyer: cash, closing 1 week, collapse 0%
    chance: 10% of 310,000 from csah
    """
  stderr = "keep-waiting: line 5: no 'buyer:' line describes 'csah'\n"
  expect_result("", description, CommandResult { exit_code: 1, stderr })
}

test "a quick, safe offer beats a higher one" with scenarios {
  description = """
    offer: 397,000
    offer: 392,000 from cash
    deadline: 20 weeks
    fallback: 350,000
    closing: 6 weeks
    collapse: 25%
    buyer: cash, closing 2 weeks, collapse 3%
    chance: 4% of 425,000
    chance: 8% of 410,000
    chance: 12% of 395,000
    chance: 10% of 380,000
    cost: 600
    """
  stdout = """
    ACCEPT: today's offer is 392,000.00 from cash, and the lowest worth accepting is 391,228.90.

         Offer  From   Average if accepted
    392,000.00  cash            390,672.16
    397,000.00  usual           389,534.28

    If today's offer closes, it nets 390,800.00. The fallback nets 338,000.00.

                                       Accept        Wait
    Average net proceeds           390,672.16  389,924.19
    Sells by week 20                   99.49%      85.02%
    Ends worse than today's offer       1.81%      50.53%
    Ends the same                      97.00%       0.00%
    Ends better                         1.19%      49.47%

    Exact odds
    Accepting sells by week 20  379533250428838880011/381469726562500000000
    Refusing sells by week 20   4054095309800967028341/4768371582031250000000
    Refusing ends worse         1204777959175867325881/2384185791015625000000

    Accept at least
     Week       usual        cash
    today  397,519.89  391,228.90
        1  396,715.23  390,190.22
        2  395,667.00  389,060.44
        3  394,609.86  387,802.37
        4  393,504.12  386,343.30
        5  392,424.52  384,682.95
        6  391,675.47  382,872.69
        7  391,841.41  381,108.50
        8  393,804.49  379,728.71
        9  391,058.53  377,865.82
       10  387,445.44  375,379.81
       11  382,691.36  372,092.81
       12  375,896.00  367,350.52
       13  365,600.00  359,525.78
       14  350,000.00  347,600.00
       15           -  348,200.00
       16           -  348,800.00
       17           -  349,400.00
       18           -  350,000.00
    A later offer can't close by week 20.

    Net proceeds if you accept
    418,400.00 to 419,600.00   0.21%
    416,000.00 to 417,800.00   0.11%
    414,200.00 to 415,400.00   0.05%
    413,000.00 to 413,600.00   0.02%
    404,000.00 to 404,600.00   0.32%
    402,200.00 to 403,400.00   0.24%
    400,400.00 to 401,600.00   0.12%
    398,000.00 to 399,800.00   0.12%
                  390,800.00  97.00%  #######################################
    388,400.00 to 389,600.00   0.63%
    386,000.00 to 387,800.00   0.33%
    384,200.00 to 385,400.00   0.16%
    383,000.00 to 383,600.00   0.07%
    368,000.00 to 369,200.00   0.10%
                  338,000.00   0.51%

    Net proceeds if you wait
    420,200.00 to 420,800.00   5.64%  ##
    418,400.00 to 419,600.00   5.43%  ##
    416,000.00 to 417,800.00   3.07%  #
    414,200.00 to 415,400.00   1.65%  #
    413,000.00 to 413,600.00   0.70%
    404,000.00 to 405,800.00  19.46%  ########
    402,200.00 to 403,400.00   6.27%  ###
    400,400.00 to 401,600.00   3.73%  #
    398,000.00 to 399,800.00   3.52%  #
    388,400.00 to 389,600.00  16.29%  #######
    386,000.00 to 387,800.00   9.21%  ####
    384,200.00 to 385,400.00   4.95%  ##
    383,000.00 to 383,600.00   2.10%  #
    368,000.00 to 369,200.00   3.00%  #
                  338,000.00  14.98%  ######

    """
  expect_result("", description, CommandResult { stdout })
  expect_result("", cash_offer.utf8_lossy(), CommandResult { stdout })
}

test "several offers from the usual buyer" with scenarios {
  description = """
    offer: 290,000
    offer: 300,000
    offer: 290,000
    deadline: 2 weeks
    fallback: 280,000
    closing: 0 weeks
    collapse: 20%
    lost: 1 week
    chance: 50% of 320,000
    """
  stdout = """
    KEEP WAITING: today's offer is 300,000.00, and the lowest worth accepting is 306,000.00.

         Offer  From   Average if accepted
    300,000.00  usual           299,200.00
    290,000.00  usual           291,200.00
    290,000.00  usual           291,200.00

    If today's offer closes, it nets 300,000.00. The fallback nets 280,000.00.

                                       Accept        Wait
    Average net proceeds           299,200.00  304,000.00
    Sells by week 2                    88.00%      60.00%
    Ends worse than today's offer      12.00%      40.00%
    Ends the same                      80.00%       0.00%
    Ends better                         8.00%      60.00%

    Exact odds
    Accepting sells by week 2  22/25
    Refusing sells by week 2   3/5
    Refusing ends worse        2/5

     Week  Accept at least
    today       306,000.00
        1       300,000.00
        2       280,000.00

    Net proceeds if you accept
    320,000.00   8.00%  2/25
    300,000.00  80.00%  4/5
    280,000.00  12.00%  3/25

    Net proceeds if you wait
    320,000.00  60.00%  3/5
    280,000.00  40.00%  2/5

    """
  expect_result("--exact", description, CommandResult { stdout })
}

test "the offer that stays may return" with scenarios {
  description = """
    offer: 310,000
    offer: 300,000 from cash
    deadline: 2 weeks
    fallback: 200,000
    closing: 1 week
    collapse: 50%
    buyer: cash, closing 0 weeks, collapse 0%
    chance: 25% of 440,000 in week 1
    chance: 50% of 320,000 in week 1
    cost: 1,000
    returns: 100% in week 1
    """
  stdout = """
    KEEP WAITING: today's offer is 300,000.00 from cash, and the lowest worth accepting is 315,000.00.

         Offer  From   Average if accepted
    300,000.00  cash            300,000.00
    310,000.00  usual           253,500.00

    If today's offer closes, it nets 300,000.00. The fallback nets 198,000.00.

                                       Accept        Wait
    Average net proceeds           300,000.00  303,750.00
    Sells by week 2                   100.00%      87.50%
    Ends worse than today's offer       0.00%      87.50%
    Ends the same                     100.00%       0.00%
    Ends better                         0.00%      12.50%

    Exact odds
    Accepting sells by week 2  1
    Refusing sells by week 2   7/8
    Refusing ends worse        7/8

    Accept at least
     Week       usual        cash
    today  436,000.00  315,000.00
        1  200,000.00  199,000.00
        2           -  200,000.00

    Net proceeds if you accept
    300,000.00  100.00%  1

    Net proceeds if you wait
    438,000.00  12.50%  1/8
    299,000.00  75.00%  3/4
    198,000.00  12.50%  1/8

    """
  expect_result("--exact", description, CommandResult { stdout })
}

test "one offer is too late, and the other's buyer has no threshold" with scenarios {
  description = """
    offer: 350,000
    offer: 330,000 from dreamer
    deadline: 2 weeks
    fallback: 200,000
    closing: 3 weeks
    collapse: 10%
    buyer: dreamer, closing 1 week, collapse 100%, lost 1 week
    buyer: cash, closing 0 weeks, collapse 20%, lost 1 week
    chance: 50% of 300,000 from cash
    """
  stdout = """
    KEEP WAITING: today's offer is 330,000.00 from dreamer, and no price is worth accepting.

         Offer  From     Average if accepted
    330,000.00  dreamer           240,000.00
    350,000.00  usual               too late

    If today's offer closes, it nets 330,000.00. The fallback nets 200,000.00.

                                       Accept        Wait
    Average net proceeds           240,000.00  260,000.00
    Sells by week 2                    40.00%      60.00%
    Ends worse than today's offer     100.00%     100.00%
    Ends the same                       0.00%       0.00%
    Ends better                         0.00%       0.00%

    Exact odds
    Accepting sells by week 2  2/5
    Refusing sells by week 2   3/5
    Refusing ends worse        1

    Accept at least
     Week  usual  dreamer        cash
    today      -        -  265,000.00
        1      -        -  250,000.00
        2      -        -  200,000.00

    Net proceeds if you accept
    300,000.00  40.00%  2/5
    200,000.00  60.00%  3/5

    Net proceeds if you wait
    300,000.00  60.00%  3/5
    200,000.00  40.00%  2/5

    """
  expect_result("--exact", description, CommandResult { stdout })
}

test "ties go to the safer buyer, and then to the one listed first" with scenarios {
  description = """
    offer: 300,000
    offer: 400,000 from jones
    offer: 400,000 from smith
    deadline: 1 week
    fallback: 200,000
    closing: 0 weeks
    collapse: 0%
    buyer: smith, closing 1 week, collapse 50%
    buyer: jones, closing 1 week, collapse 50%
    """
  stdout = """
    ACCEPT: today's offer is 300,000.00 from usual, and the lowest worth accepting is 200,000.00.

         Offer  From   Average if accepted
    300,000.00  usual           300,000.00
    400,000.00  smith           300,000.00
    400,000.00  jones           300,000.00

    If today's offer closes, it nets 300,000.00. The fallback nets 200,000.00.

                                       Accept        Wait
    Average net proceeds           300,000.00  200,000.00
    Sells by week 1                   100.00%       0.00%
    Ends worse than today's offer       0.00%     100.00%
    Ends the same                     100.00%       0.00%
    Ends better                         0.00%       0.00%

    Exact odds
    Accepting sells by week 1  1
    Refusing sells by week 1   0
    Refusing ends worse        1

    Accept at least
     Week       usual       smith       jones
    today  200,000.00  200,000.00  200,000.00
        1  200,000.00           -           -

    Net proceeds if you accept
    300,000.00  100.00%  ########################################

    Net proceeds if you wait
    200,000.00  100.00%  ########################################

    """
  expect_result("", description, CommandResult { stdout })
}

test "none of today's offers can close in time" with scenarios {
  description = """
    offer: 300,000 from chain
    offer: 310,000 from chain
    deadline: 4 weeks
    fallback: 250,000
    buyer: chain, closing 5 weeks, collapse 30%
    """
  stderr =
    "keep-waiting: closing takes too long for any of today's offers to close by the deadline\n"
  expect_result("", description, CommandResult { exit_code: 1, stderr })
}

test "thresholds are what the buyer pays, and net proceeds are after commission" with scenarios {
  description = """
    offer: 300,000
    deadline: 12 weeks
    fallback: 270,000
    closing: 4 weeks
    collapse: 15%
    lost: 2 weeks
    chance: 15% of 320,000 in weeks 1-4
    chance: 20% of 310,000
    chance: 25% of 295,000
    cost: 450
    cost: 1,200 in week 9
    commission: 1.5%
    """
  stdout = """
    KEEP WAITING: today's offer is 300,000.00, and the lowest worth accepting is 307,825.36.

    If today's offer closes, it nets 293,700.00, after commission of 4,500.00. The fallback nets 259,350.00.

                                       Accept        Wait
    Average net proceeds           293,914.37  300,466.15
    Sells by week 12                   98.63%      94.82%
    Ends worse than today's offer       5.77%      21.29%
    Ends the same                      85.00%       0.00%
    Ends better                         9.23%      78.71%

    Exact odds
    Accepting sells by week 12  6312038749/6400000000
    Refusing sells by week 12   60686789771/64000000000
    Refusing ends worse         3405670581/16000000000

     Week  Accept at least
    today       307,825.36
        1       306,179.39
        2       304,179.34
        3       300,297.27
        4       294,246.28
        5       293,414.31
        6       291,379.38
        7       283,793.15
        8       270,000.00
    A later offer can't close by week 12.

    Net proceeds if you accept
    312,050.00   1.91%  #
    311,600.00   1.24%
    302,200.00   2.55%  #
    301,750.00   1.66%  #
    300,100.00   0.66%
    299,650.00   0.50%
    299,200.00   0.42%
    298,750.00   0.28%
    293,700.00  85.00%  ##################################
    286,975.00   2.07%  #
    285,325.00   0.83%
    284,875.00   0.62%
    284,425.00   0.53%
    283,975.00   0.35%
    259,350.00   1.37%  #

    Net proceeds if you wait
    312,950.00  12.75%  #####
    312,500.00   8.29%  ###
    312,050.00   5.39%  ##
    311,600.00   4.17%  ##
    303,100.00  17.00%  #######
    302,650.00  11.05%  ####
    302,200.00   7.18%  ###
    301,750.00   5.56%  ##
    300,100.00   2.80%  #
    299,650.00   1.92%  #
    299,200.00   1.56%  #
    298,750.00   1.05%
    286,975.00   6.95%  ###
    285,325.00   3.51%  #
    284,875.00   2.40%  #
    284,425.00   1.95%  #
    283,975.00   1.31%  #
    259,350.00   5.18%  ##

    """
  expect_result("", description, CommandResult { stdout })
}

test "half a cent of commission goes up" with scenarios {
  description = """
    offer: 300,001
    deadline: 1 week
    fallback: 290,000
    closing: 0 weeks
    collapse: 0%
    chance: 50% of 310,000
    commission: 1.5%
    """
  stdout = """
    ACCEPT: today's offer is 300,001.00, and the lowest worth accepting is 300,000.00.

    If today's offer closes, it nets 295,500.98, after commission of 4,500.02. The fallback nets 285,650.00.

                                       Accept        Wait
    Average net proceeds           295,500.98  295,500.00
    Sells by week 1                   100.00%      50.00%
    Ends worse than today's offer       0.00%      50.00%
    Ends the same                     100.00%       0.00%
    Ends better                         0.00%      50.00%

    Exact odds
    Accepting sells by week 1  1
    Refusing sells by week 1   1/2
    Refusing ends worse        1/2

     Week  Accept at least
    today       300,000.00
        1       290,000.00

    Net proceeds if you accept
    295,500.98  100.00%  1

    Net proceeds if you wait
    305,350.00  50.00%  1/2
    285,650.00  50.00%  1/2

    """
  expect_result("--exact", description, CommandResult { stdout })
}

test "a commission of 0% is still mentioned" with scenarios {
  description = """
    offer: 300,000
    deadline: 0 weeks
    fallback: 270,000
    closing: 0 weeks
    collapse: 0%
    commission: 0%
    """
  stdout = """
    ACCEPT: today's offer is 300,000.00, and the lowest worth accepting is 270,000.00.

    If today's offer closes, it nets 300,000.00, after commission of 0.00. The fallback nets 270,000.00.

                                       Accept        Wait
    Average net proceeds           300,000.00  270,000.00
    Sells by week 0                   100.00%       0.00%
    Ends worse than today's offer       0.00%     100.00%
    Ends the same                     100.00%       0.00%
    Ends better                         0.00%       0.00%

    Exact odds
    Accepting sells by week 0  1
    Refusing sells by week 0   0
    Refusing ends worse        1

     Week  Accept at least
    today       270,000.00

    Net proceeds if you accept
    300,000.00  100.00%  ########################################

    Net proceeds if you wait
    270,000.00  100.00%  ########################################

    """
  expect_result("", description, CommandResult { stdout })
}

const four_weeks = "offer: 300,000\ndeadline: 4 weeks\nfallback: 270,000\n"

test "commission may be given only once" with scenarios {
  description = four_weeks + "commission: 1.5%\ncost: 450\ncommission: 2%\n"
  stderr = "keep-waiting: line 6: 'commission' is given twice\n"
  expect_result("", description, CommandResult { exit_code: 1, stderr })
}

test "a price that reaches the target pays the second rate, from any buyer" with scenarios {
  description = """
    offer: 300,000
    offer: 296,000 from cash
    deadline: 4 weeks
    fallback: 270,000
    closing: 2 weeks
    collapse: 20%
    lost: 1 week
    buyer: cash, closing 1 week, collapse 3%
    chance: 20% of 330,000
    chance: 30% of 290,000 from cash
    cost: 500
    returns: 25%
    commission: 1.5% or 2% from 320,000
    """
  stdout = """
    ACCEPT: today's offer is 300,000.00 from usual, and the lowest worth accepting is 297,402.81.
    If you wait, the offer to keep open is 296,000.00 from cash.

         Offer  From   Average if accepted
    300,000.00  usual           291,977.31
    296,000.00  cash            290,784.80

    If today's offer closes, it nets 294,500.00, after commission of 4,500.00. The fallback nets 263,950.00.

                                       Accept        Wait
    Average net proceeds           291,977.31  289,930.72
    Sells by week 4                    91.93%      81.13%
    Ends worse than today's offer      16.80%      78.00%
    Ends the same                      80.00%       0.00%
    Ends better                         3.20%      22.00%

    Exact odds
    Accepting sells by week 4  9193/10000
    Refusing sells by week 4   3245151/4000000
    Refusing ends worse        39/50

    Accept at least
     Week       usual        cash
    today  297,402.81  294,939.25
        1  292,731.58  289,304.12
        2  277,275.01  276,657.44
        3           -  270,000.00
    A later offer can't close by week 4.

    Net proceeds if you accept
    321,400.00   3.20%  #
    294,500.00  80.00%  ################################
    284,150.00   5.82%  ##
    283,650.00   2.91%  #
    263,950.00   8.07%  ###

    Net proceeds if you wait
    321,900.00  16.00%  ######
    321,400.00   6.00%  ##
    290,560.00  19.40%  ########
    284,650.00  21.83%  #########
    284,150.00  10.91%  ####
    283,650.00   6.99%  ###
    263,950.00  18.87%  ########

    """
  expect_result("", description, CommandResult { stdout })
}

test "a lower second rate can make the target itself the threshold" with scenarios {
  description = """
    offer: 499,000
    deadline: 1 week
    fallback: 480,000
    closing: 0 weeks
    collapse: 0%
    chance: 50% of 516,000
    chance: 10% of 500,000
    commission: 3% or 2% from 500,000
    """
  stdout = """
    KEEP WAITING: today's offer is 499,000.00, and the lowest worth accepting is 500,000.00.

    If today's offer closes, it nets 484,030.00, after commission of 14,970.00. The fallback nets 465,600.00.

                                       Accept        Wait
    Average net proceeds           484,030.00  488,080.00
    Sells by week 1                   100.00%      60.00%
    Ends worse than today's offer       0.00%      40.00%
    Ends the same                     100.00%       0.00%
    Ends better                         0.00%      60.00%

    Exact odds
    Accepting sells by week 1  1
    Refusing sells by week 1   3/5
    Refusing ends worse        2/5

     Week  Accept at least
    today       500,000.00
        1       480,000.00

    Net proceeds if you accept
    484,030.00  100.00%  1

    Net proceeds if you wait
    505,680.00  50.00%  1/2
    490,000.00  10.00%  1/10
    465,600.00  40.00%  2/5

    """
  expect_result("--exact", description, CommandResult { stdout })
}

test "a second rate is below 100%, and has a target" with scenarios {
  (contract, message) = each(
    ("1.5% or 100% from 320,000", "a rate below 100%, such as 1.5% or 1/60, but found '100%'"),
    ("1.5% or 2%", "a second rate and its target, such as 2% from 320,000, but found '2%'"),
  )
  stderr = "keep-waiting: line 4: expected {message}\n"
  expect_result("", four_weeks + "commission: {contract}\n", CommandResult { exit_code: 1, stderr })
}

// Waiting nets 319,000 less 1.5%. At 2%, it takes 320,627.55 to net as much.
test "an offer above the lowest worth accepting may fall in a gap" with scenarios {
  description = """
    offer: 320,000
    deadline: 1 week
    fallback: 300,000
    chance: 100% of 319,000
    commission: 1.5% or 2% from 320,000
    """
  stdout = """
    KEEP WAITING: today's offer is 320,000.00, and the lowest worth accepting is 319,000.00.
    Prices from 320,000.00 to 320,627.54 aren't worth accepting, as they pay the higher commission.

    If today's offer closes, it nets 313,600.00, after commission of 6,400.00. The fallback nets 295,500.00.

                                       Accept        Wait
    Average net proceeds           313,600.00  314,215.00
    Sells by week 1                   100.00%     100.00%
    Ends worse than today's offer       0.00%       0.00%
    Ends the same                     100.00%       0.00%
    Ends better                         0.00%     100.00%

    Exact odds
    Accepting sells by week 1  1
    Refusing sells by week 1   1
    Refusing ends worse        0

     Week                               Accept at least
    today  319,000.00 to 319,999.99, or from 320,627.55
        1                                    300,000.00

    Net proceeds if you accept
    313,600.00  100.00%  1

    Net proceeds if you wait
    314,215.00  100.00%  1

    """
  expect_result("--exact", description, CommandResult { stdout })
}

test "waiting keeps the best offer open, even when the advice is to accept another" with scenarios {
  description = """
    offer: 300,000
    offer: 280,000 from cash
    deadline: 1 week
    fallback: 250,000
    closing: 1 week
    collapse: 0%
    buyer: cash, closing 0 weeks, collapse 0%
    chance: 20% of 330,000 from cash
    returns: 100%
    """
  stdout = """
    ACCEPT: today's offer is 300,000.00 from usual, and the lowest worth accepting is 290,000.00.
    If you wait, the offer to keep open is 280,000.00 from cash.

         Offer  From   Average if accepted
    300,000.00  usual           300,000.00
    280,000.00  cash            280,000.00

    If today's offer closes, it nets 300,000.00. The fallback nets 250,000.00.

                                       Accept        Wait
    Average net proceeds           300,000.00  290,000.00
    Sells by week 1                   100.00%     100.00%
    Ends worse than today's offer       0.00%      80.00%
    Ends the same                     100.00%       0.00%
    Ends better                         0.00%      20.00%

    Exact odds
    Accepting sells by week 1  1
    Refusing sells by week 1   1
    Refusing ends worse        4/5

    Accept at least
     Week       usual        cash
    today  290,000.00  330,000.00
        1           -  250,000.00

    Net proceeds if you accept
    300,000.00  100.00%  1

    Net proceeds if you wait
    330,000.00  20.00%  1/5
    280,000.00  80.00%  4/5

    """
  expect_result("--exact", description, CommandResult { stdout })
}

test "the odds are measured against the offer that's worth most to accept" with scenarios {
  description = """
    offer: 389,000
    offer: 377,000 from cash
    deadline: 26 weeks
    fallback: 350,000
    closing: 6 weeks
    collapse: 25%
    buyer: cash, closing 2 weeks, collapse 3%
    chance: 4% of 425,000
    chance: 8% of 410,000
    chance: 12% of 395,000
    chance: 10% of 380,000
    cost: 600
    returns: 25%
    """
  stdout = """
    KEEP WAITING: today's offer is 389,000.00 from usual, and the lowest worth accepting is 401,484.12.
    If you wait, the offer to keep open is 377,000.00 from cash.

         Offer  From   Average if accepted
    389,000.00  usual           385,635.68
    377,000.00  cash            376,293.94

    If today's offer closes, it nets 385,400.00. The fallback nets 334,400.00.

                                       Accept        Wait
    Average net proceeds           385,635.68  394,880.41
    Sells by week 26                   96.35%      90.50%
    Ends worse than today's offer       9.37%      24.51%
    Ends the same                      76.27%       2.92%
    Ends better                        14.36%      72.57%

    Exact odds
    Accepting sells by week 26  39463313675221846656060815473161/40960000000000000000000000000000
    Refusing sells by week 26   94899012052108732411605082681233494191140703/104857600000000000000000000000000000000000000
    Refusing ends worse         12851559338783013873464890236972827492634023/52428800000000000000000000000000000000000000

    Accept at least
     Week       usual        cash
    today  401,484.12  396,352.42
        1  400,935.39  395,689.99
        2  400,347.55  394,974.80
        3  399,718.36  394,203.03
        4  399,079.79  393,373.86
        5  398,432.26  392,486.62
        6  397,764.38  391,540.12
        7  397,026.60  390,527.33
        8  395,955.18  389,416.03
        9  394,870.61  388,181.90
       10  393,751.89  386,746.79
       11  392,620.53  385,122.47
       12  391,709.72  383,306.08
       13  391,909.18  381,488.86
       14  394,494.38  380,199.14
       15  391,964.05  378,493.80
       16  388,623.29  376,199.32
       17  384,158.67  373,107.26
       18  377,930.54  368,896.73
       19  368,682.64  361,882.37
       20  350,000.00  347,600.00
       21           -  348,200.00
       22           -  348,800.00
       23           -  349,400.00
       24           -  350,000.00
    A later offer can't close by week 26.

    Net proceeds if you accept
    416,000.00 to 417,200.00   1.99%  #
    414,200.00 to 415,400.00   0.99%
    412,400.00 to 413,600.00   0.49%
    410,000.00 to 411,800.00   0.51%
                  409,400.00   0.07%
                  402,200.00   1.50%  #
    400,400.00 to 401,600.00   3.33%  #
    398,000.00 to 399,800.00   1.83%  #
    396,200.00 to 397,400.00   0.86%
    394,400.00 to 395,600.00   0.58%
                  386,000.00   2.20%  #
    384,200.00 to 385,400.00  77.97%  ###############################
    382,400.00 to 383,600.00   1.48%  #
    380,000.00 to 381,800.00   1.52%  #
                  379,400.00   0.22%
    364,400.00 to 365,600.00   0.80%
                  334,400.00   3.65%  #

    Net proceeds if you wait
    420,200.00 to 420,800.00   5.64%  ##
    415,400.00 to 419,600.00  12.67%  #####
    410,000.00 to 414,800.00   4.14%  ##
    405,200.00 to 409,400.00  11.47%  #####
    400,400.00 to 404,600.00  25.34%  ##########
    395,000.00 to 399,800.00   8.28%  ###
                  394,400.00   0.38%
    385,400.00 to 386,000.00   7.57%  ###
    380,000.00 to 384,800.00  12.42%  #####
                  379,400.00   0.57%
    365,000.00 to 366,200.00   1.55%  #
                  364,400.00   0.48%
                  334,400.00   9.50%  ####

    """
  expect_result("", description, CommandResult { stdout })
}

test "today's threshold is no lower than waiting with another buyer's offer kept open"
    with scenarios {
  description = """
    offer: 280,000
    offer: 280,000 from cash
    deadline: 1 week
    fallback: 250,000
    closing: 1 week
    collapse: 0%
    buyer: cash, closing 0 weeks, collapse 0%
    chance: 20% of 330,000 from cash
    returns: 100%
    """
  stdout = """
    KEEP WAITING: today's offer is 280,000.00 from usual, and the lowest worth accepting is 290,000.00.
    If you wait, the offer to keep open is 280,000.00 from cash.

         Offer  From   Average if accepted
    280,000.00  usual           280,000.00
    280,000.00  cash            280,000.00

    If today's offer closes, it nets 280,000.00. The fallback nets 250,000.00.

                                       Accept        Wait
    Average net proceeds           280,000.00  290,000.00
    Sells by week 1                   100.00%     100.00%
    Ends worse than today's offer       0.00%       0.00%
    Ends the same                     100.00%      80.00%
    Ends better                         0.00%      20.00%

    Exact odds
    Accepting sells by week 1  1
    Refusing sells by week 1   1
    Refusing ends worse        0

    Accept at least
     Week       usual        cash
    today  290,000.00  330,000.00
        1           -  250,000.00

    Net proceeds if you accept
    280,000.00  100.00%  1

    Net proceeds if you wait
    330,000.00  20.00%  1/5
    280,000.00  80.00%  4/5

    """
  expect_result("--exact", description, CommandResult { stdout })
}

test "another buyer's offer can open a gap in today's threshold" with scenarios {
  description = """
    offer: 320,000
    offer: 316,000 from cash
    deadline: 1 week
    fallback: 250,000
    closing: 1 week
    collapse: 0%
    buyer: cash, closing 0 weeks, collapse 0%
    chance: 20% of 330,000 from cash
    returns: 100%
    commission: 1.5% or 2% from 320,000
    """
  stdout = """
    KEEP WAITING: today's offer is 320,000.00 from usual, and the lowest worth accepting is 318,464.97.
    Prices from 320,000.00 to 320,089.79 aren't worth accepting, as they pay the higher commission.
    If you wait, the offer to keep open is 316,000.00 from cash.

         Offer  From   Average if accepted
    320,000.00  usual           313,600.00
    316,000.00  cash            311,260.00

    If today's offer closes, it nets 313,600.00, after commission of 6,400.00. The fallback nets 246,250.00.

                                       Accept        Wait
    Average net proceeds           313,600.00  313,688.00
    Sells by week 1                   100.00%     100.00%
    Ends worse than today's offer       0.00%      80.00%
    Ends the same                     100.00%       0.00%
    Ends better                         0.00%      20.00%

    Exact odds
    Accepting sells by week 1  1
    Refusing sells by week 1   1
    Refusing ends worse        4/5

    Accept at least
     Week                                         usual        cash
    today  318,464.97 to 319,999.99, or from 320,089.80  330,000.00
        1                                             -  250,000.00

    Net proceeds if you accept
    313,600.00  100.00%  1

    Net proceeds if you wait
    323,400.00  20.00%  1/5
    311,260.00  80.00%  4/5

    """
  expect_result("--exact", description, CommandResult { stdout })
}

test "no other offer is kept open if none can return in week 1" with scenarios {
  description = """
    offer: 280,000 from cash
    offer: 340,000 from chain
    offer: 300,000
    deadline: 2 weeks
    fallback: 250,000
    closing: 2 weeks
    collapse: 0%
    buyer: cash, closing 0 weeks, collapse 0%
    buyer: chain, closing 3 weeks, collapse 25%
    chance: 20% of 330,000 from cash
    returns: 100% in week 2
    """
  stdout = """
    ACCEPT: today's offer is 300,000.00 from usual, and the lowest worth accepting is 278,800.00.

         Offer  From   Average if accepted
    300,000.00  usual           300,000.00
    280,000.00  cash            280,000.00
    340,000.00  chain             too late

    If today's offer closes, it nets 300,000.00. The fallback nets 250,000.00.

                                       Accept        Wait
    Average net proceeds           300,000.00  278,800.00
    Sells by week 2                   100.00%      36.00%
    Ends worse than today's offer       0.00%      64.00%
    Ends the same                     100.00%       0.00%
    Ends better                         0.00%      36.00%

    Exact odds
    Accepting sells by week 2  1
    Refusing sells by week 2   9/25
    Refusing ends worse        16/25

    Accept at least
     Week       usual        cash  chain
    today  278,800.00  278,800.00      -
        1           -  330,000.00      -
        2           -  250,000.00      -

    Net proceeds if you accept
    300,000.00  100.00%  1

    Net proceeds if you wait
    330,000.00  36.00%  9/25
    250,000.00  64.00%  16/25

    """
  expect_result("--exact", description, CommandResult { stdout })
}

test "an offer in a gap is refused for the fallback, even at the deadline" with scenarios {
  description = """
    offer: 320,000
    deadline: 0 weeks
    fallback: 319,000
    closing: 0 weeks
    collapse: 0%
    commission: 1.5% or 2% from 320,000
    """
  stdout = """
    KEEP WAITING: today's offer is 320,000.00, and the lowest worth accepting is 319,000.00.
    Prices from 320,000.00 to 320,627.54 aren't worth accepting, as they pay the higher commission.

    If today's offer closes, it nets 313,600.00, after commission of 6,400.00. The fallback nets 314,215.00.

                                       Accept        Wait
    Average net proceeds           313,600.00  314,215.00
    Sells by week 0                   100.00%       0.00%
    Ends worse than today's offer       0.00%       0.00%
    Ends the same                     100.00%       0.00%
    Ends better                         0.00%     100.00%

    Exact odds
    Accepting sells by week 0  1
    Refusing sells by week 0   0
    Refusing ends worse        0

     Week                               Accept at least
    today  319,000.00 to 319,999.99, or from 320,627.55

    Net proceeds if you accept
    313,600.00  100.00%  ########################################

    Net proceeds if you wait
    314,215.00  100.00%  ########################################

    """
  expect_result("", description, CommandResult { stdout })
}

test "a thousand prices, as pasted from a spreadsheet" with scenarios {
  description = "offer: 300,000\ndeadline: 52 weeks\nfallback: 250,000\n"
    + "returns: 25%\ncommission: 1.5%\n"
    + List.filled_by(1000, step => "chance: 0.03% of {250_000 + 100 * step}\n").join("")
  stdout = """
    KEEP WAITING: today's offer is 300,000.00, and the lowest worth accepting is 339,083.51.

    If today's offer closes, it nets 295,500.00, after commission of 4,500.00. The fallback nets 246,250.00.

                                       Accept        Wait
    Average net proceeds           295,500.00  333,939.10
    Sells by week 52                  100.00%      99.00%
    Ends worse than today's offer       0.00%       1.94%
    Ends the same                     100.00%       0.01%
    Ends better                         0.00%      98.06%

    Exact odds
    Accepting sells by week 52  1
    Refusing sells by week 52   12549253102429337187516262070865267716141621850613546004659008237848607034308168678849403567873889694244423785800406222263718526962788086179768881555894622183601690289020885249630349040479861869095600523485924004449755219332367786386609/12676506002282294014967032053760000000000000000000000000000000000000000000000000000000000000000000000000000000000000000000000000000000000000000000000000000000000000000000000000000000000000000000000000000000000000000000000000000000000000
    Refusing ends worse         15345913068409819316752123663199868797448019925310487578939806048738498684469337023758103230565753271695117955923790881868545313055236169051648160969711882964540062778755458677882901235231292405151796836605110702913281538604418852339/792281625142643375935439503360000000000000000000000000000000000000000000000000000000000000000000000000000000000000000000000000000000000000000000000000000000000000000000000000000000000000000000000000000000000000000000000000000000000000

     Week  Accept at least
    today       339,083.51
        1       338,900.32
        2       338,710.80
        3       338,514.60
        4       338,311.36
        5       338,100.69
        6       337,882.18
        7       337,655.37
        8       337,419.79
        9       337,174.90
       10       336,920.15
       11       336,654.91
       12       336,378.54
       13       336,090.28
       14       335,789.38
       15       335,474.95
       16       335,146.08
       17       334,801.72
       18       334,440.73
       19       334,061.88
       20       333,663.81
       21       333,244.97
       22       332,803.73
       23       332,338.16
       24       331,846.20
       25       331,325.52
       26       330,773.50
       27       330,187.18
       28       329,563.21
       29       328,897.81
       30       328,186.64
       31       327,424.76
       32       326,606.46
       33       325,725.11
       34       324,773.03
       35       323,741.20
       36       322,618.95
       37       321,393.65
       38       320,050.12
       39       318,569.98
       40       316,930.78
       41       315,104.78
       42       313,057.20
       43       310,743.87
       44       308,107.72
       45       305,073.55
       46       301,540.07
       47       297,367.02
       48       292,353.73
       49       286,201.47
       50       278,443.89
       51       268,316.98
       52       250,000.00

    Net proceeds if you accept
    295,500.00  100.00%  ########################################

    Net proceeds if you wait
    340,022.00 to 344,651.50  29.03%  ############
    335,097.00 to 339,923.50  30.24%  ############
    330,073.50 to 334,998.50  22.41%  #########
    325,050.00 to 329,975.00   8.07%  ###
    320,026.50 to 324,951.50   3.67%  #
    315,003.00 to 319,928.00   1.95%  #
    310,078.00 to 314,904.50   1.14%
    305,054.50 to 309,979.50   0.74%
    300,031.00 to 304,956.00   0.50%
    295,007.50 to 299,932.50   0.34%
    290,082.50 to 294,909.00   0.24%
    285,059.00 to 289,984.00   0.18%
    280,035.50 to 284,960.50   0.13%
    275,012.00 to 279,937.00   0.10%
    270,087.00 to 274,913.50   0.07%
    265,063.50 to 269,988.50   0.06%
    260,040.00 to 264,965.00   0.03%
    255,016.50 to 259,941.50   0.03%
    250,091.50 to 254,918.00   0.03%
    246,250.00 to 249,993.00   1.03%

    """
  expect_result("", description, CommandResult { stdout })
}
