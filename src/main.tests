// These tests run the real main on a simulated machine.
import tasks
import server/scenarios { CommandResult, run_command, start_command, write_file }
import ./helpers { slow_or_cash, two_weeks }

const elm_street: [u8] = embed "../examples/elm-street.txt"
const cash_offer: [u8] = embed "../examples/cash-offer.txt"

// Every whole report that a test expects. Their figures came from the owner or from a separate
// calculation, so don't just paste in a new one.
const reports: [(Str, Str)] = embed "golden/"

fn golden(name: Str) -> Text {
  (_, text) =
    reports.first_where(((file, _)) => file == "{name}.txt") else panic("the report is in golden/")
  text
}

fn with_tool(scene: fn()) {
  small = (two_weeks + "cost: 10; closing: 1 week; collapse: 25%").replace(";", "\n")
  scenarios.run(main, autostart: false, files: [("small", small)], scene)
}

// Expects the whole of a golden report. Returns it, so that a test can name the part that matters.
fn checked_report(name: Str, description: Str, arguments: Str = "") -> Text {
  stdout = golden(name)
  with_tool(() => {
    expect run_command(arguments, input: description) == CommandResult { stdout }
  })

  stdout
}

fn expect_mistake(description: Str, message: Str) {
  with_tool(() => {
    expect run_command("", input: description)
      == CommandResult { exit_code: 1, stderr: "keep-waiting: {message}\n" }
  })
}

// Files, options and exit codes

// Accepting nets 90 with a chance of 3/4, and waiting nets 100 with a chance of 1/2 * 3/4.
test "a whole report, worked out by hand" with scenarios {
  with_tool(() => {
    expect run_command("small") == CommandResult { stdout: golden("worked-by-hand") }
  })
}

test "a whole report, with a real house's figures" with scenarios {
  with_tool(() => {
    write_file("elm", elm_street)
    expect run_command("elm") == CommandResult { stdout: golden("elm-street") }
  })
}

test "a named file from a Windows editor, with lines that overlap" with scenarios {
  description = """
    # 3 Oak Lane
    Offer: 300000
    Deadline: 3 Weeks
    fallback: 270,000.50

    chance: 10% of 320,000
    chance: 1/3 of 320,000 in weeks 2-3  # open house
    cost: 450
    cost: 1,200 in week 2
    closing: 1 week
    collapse: 12.5%

    """
  with_tool(() => {
    write_file("sales/oak.txt", "\u{feff}" + description.replace("\n", "\r\n"))
    expect run_command("sales/oak.txt") == CommandResult { stdout: golden("oak-lane") }
  })
}

test "a missing file is named" with scenarios {
  stderr = "keep-waiting: \"missing.txt\": no such file or folder\n"
  with_tool(() => {
    expect run_command("missing.txt") == CommandResult { exit_code: 2, stderr }
  })
}

test "--exact gives each amount's chance as a fraction" with scenarios {
  with_tool(() => {
    output = run_command("--exact small").stdout
    expect output.ends_with("if you wait\n100.00  37.50%  3/8\n 20.00  62.50%  5/8\n")
  })
}

test "each exit code" with scenarios {
  with_tool(() => {
    expect run_command("", input: "offer: 1\ndeadline: 1 week\ndeadline: 2 weeks")
      == CommandResult { exit_code: 1, stderr: "keep-waiting: line 3: 'deadline' is given twice\n" }
    expect run_command("", input: "offer: 1")
      == CommandResult { exit_code: 1, stderr: "keep-waiting: there's no 'deadline:' line\n" }
    expect run_command("x")
      == CommandResult { exit_code: 2, stderr: "keep-waiting: \"x\": no such file or folder\n" }
    expect run_command("--wrong").exit_code == 2
    expect run_command("--help").stdout.contains("deadline: 12 weeks")
    expect run_command("--help").stdout.contains("buyer: cash, closing 2 weeks, collapse 3%")
    expect run_command("--help").stdout.contains("commission: 1.5% or 2% from 320,000")
  })
}

test "a reader that goes away ends the tool with 141" with scenarios {
  with_tool(() => {
    process = start_command("small")
    process.close_output()
    expect process.wait_for_exit(1m) == 141
  })
}

// Mistakes in the description

const four_weeks = "offer: 300,000\ndeadline: 4 weeks\nfallback: 270,000\n"

test "a deadline past the limit is refused" with scenarios {
  description = "offer: 300,000\nfallback: 270,000\ndeadline: 521 weeks\n"
  expect_mistake(description, "line 3: the deadline can't be more than 520 weeks away")
}

test "a misspelled buyer is named" with scenarios {
  description = """
    offer: 300,000
    deadline: 4 weeks
    fallback: 250,000
    buyer: cash, closing 1 week, collapse 0%
    chance: 10% of 310,000 from csah
    """
  expect_mistake(description, "line 5: no 'buyer:' line describes 'csah'")
}

test "none of today's offers can close in time" with scenarios {
  description = """
    offer: 300,000 from chain
    offer: 310,000 from chain
    deadline: 4 weeks
    fallback: 250,000
    buyer: chain, closing 5 weeks, collapse 30%
    """
  expect_mistake(
    description,
    "closing takes too long for any of today's offers to close by the deadline",
  )
}

test "commission may be given only once" with scenarios {
  description = four_weeks + "commission: 1.5%\ncost: 450\ncommission: 2%\n"
  expect_mistake(description, "line 6: 'commission' is given twice")
}

test "a second rate is below 100%, and has a target" with scenarios {
  (contract, message) = each(
    ("1.5% or 100% from 320,000", "a rate below 100%, such as 1.5% or 1/60, but found '100%'"),
    ("1.5% or 2%", "a second rate and its target, such as 2% from 320,000, but found '2%'"),
  )
  expect_mistake(four_weeks + "commission: {contract}\n", "line 4: expected {message}")
}

// Changes one byte of a valid input, or truncates the input there.
test "damaged input is refused or answered" (position: u16, new_byte: u8?) {
  var bytes = copy each(elm_street, cash_offer)
  index = Int(position) % bytes.size
  if new_byte is some(byte) { bytes[index] = byte } else { bytes.truncate(index) }
  _ = tasks.isolated(limits: tasks.Limits { cpu: :total(1s), memory: 1 << 28 }, () => {
    sale = input.read_sale(bytes.utf8_lossy()) catch _ { return 0 }
    report.write(Plan(sale)).size
  })
}

// One buyer

test "a cent decides the advice" with scenarios {
  (offer, verdict) = each(("100", "ACCEPT:"), ("99.99", "KEEP WAITING:"))
  description = two_weeks.replace("100", offer).replace(";", "\n")
  arguments = each("", "-")
  with_tool(() => {
    expect run_command(arguments, input: description).stdout.starts_with(verdict)
  })
}

test "net proceeds may be below zero, and a threshold may be 0.00" with scenarios {
  description = """
    offer: 1,000
    deadline: 2 weeks
    fallback: 2,000
    closing: 0 weeks
    collapse: 0%
    chance: 50% of 2,000.01 in week 2
    cost: 3,000
    """
  output = checked_report("below-zero", description, "--exact -")
  expect output.contains("The fallback nets -4,000.00.")
  expect output.contains("the lowest worth accepting is 0.00")
}

test "a chance that's nearly 0% or 100% isn't printed as either" with scenarios {
  description = """
    offer: 300,000
    deadline: 1 week
    fallback: 270,000
    closing: 0 weeks
    collapse: 1/100000
    chance: 1/100000 of 350,000
    """
  output = checked_report("nearly-certain", description)
  expect output.contains(">99.99%      <0.01%")
}

test "several offers from the usual buyer" with scenarios {
  description = """
    offer: 290,000
    offer: 300,000
    offer: 290,000
    deadline: 2 weeks
    fallback: 280,000
    closing: 0 weeks
    collapse: 20%
    lost: 1 week
    chance: 50% of 320,000
    """
  output = checked_report("one-buyers-offers", description, "--exact")
  expect output.contains("today's offer is 300,000.00, and")
}

test "a thousand prices, as pasted from a spreadsheet" with scenarios {
  description = "offer: 300,000\ndeadline: 52 weeks\nfallback: 250,000\n"
    + "returns: 25%\ncommission: 1.5%\n"
    + List.filled_by(1000, step => "chance: 0.03% of {250_000 + 100 * step}\n").join("")
  output = checked_report("thousand-prices", description)
  expect output.contains("the lowest worth accepting is 339,083.51")
}

// Several buyers

test "each buyer has a column of thresholds" with scenarios {
  description = """
    offer: 305,000
    deadline: 4 weeks
    fallback: 200,000
    closing: 3 weeks
    collapse: 50%
    Buyer: Cash, closing 1 week, collapse 0%
    chance: 50% of 300,000 from cash in weeks 2-4
    cost: 1,000
    """
  output = checked_report("column-for-each-buyer", description, "--exact")
  expect output.contains("today  350,000.00  272,500.00")
}

test "a quick, safe offer beats a higher one" with scenarios {
  description = """
    offer: 397,000
    offer: 392,000 from cash
    deadline: 20 weeks
    fallback: 350,000
    closing: 6 weeks
    collapse: 25%
    buyer: cash, closing 2 weeks, collapse 3%
    chance: 4% of 425,000
    chance: 8% of 410,000
    chance: 12% of 395,000
    chance: 10% of 380,000
    cost: 600
    """
  either = each(description, cash_offer.utf8_lossy())
  output = checked_report("cash-offer", either)
  expect output.starts_with("ACCEPT: today's offer is 392,000.00 from cash")
}

test "one offer is too late, and the other's buyer has no threshold" with scenarios {
  description = """
    offer: 350,000
    offer: 330,000 from dreamer
    deadline: 2 weeks
    fallback: 200,000
    closing: 3 weeks
    collapse: 10%
    buyer: dreamer, closing 1 week, collapse 100%, lost 1 week
    buyer: cash, closing 0 weeks, collapse 20%, lost 1 week
    chance: 50% of 300,000 from cash
    """
  output = checked_report("too-late-and-no-threshold", description, "--exact")
  expect output.contains("no price is worth accepting")
}

test "ties go to the safer buyer, and then to the one listed first" with scenarios {
  description = """
    offer: 300,000
    offer: 400,000 from jones
    offer: 400,000 from smith
    deadline: 1 week
    fallback: 200,000
    closing: 0 weeks
    collapse: 0%
    buyer: smith, closing 1 week, collapse 50%
    buyer: jones, closing 1 week, collapse 50%
    """
  output = checked_report("tied-offers", description)
  expect output.contains("usual           300,000.00\n400,000.00  smith")
}

// The offer to keep open

test "the offer that's kept open may return" with scenarios {
  description = """
    offer: 310,000
    offer: 300,000 from cash
    deadline: 2 weeks
    fallback: 200,000
    closing: 1 week
    collapse: 50%
    buyer: cash, closing 0 weeks, collapse 0%
    chance: 25% of 440,000 in week 1
    chance: 50% of 320,000 in week 1
    cost: 1,000
    returns: 100% in week 1
    """
  output = checked_report("kept-offer-returns", description, "--exact")
  expect output.contains("299,000.00  75.00%  3/4")
}

test "no other offer is kept open if none can return in week 1" with scenarios {
  description = """
    offer: 280,000 from cash
    offer: 340,000 from chain
    offer: 300,000
    deadline: 2 weeks
    fallback: 250,000
    closing: 2 weeks
    collapse: 0%
    buyer: cash, closing 0 weeks, collapse 0%
    buyer: chain, closing 3 weeks, collapse 25%
    chance: 20% of 330,000 from cash
    returns: 100% in week 2
    """
  output = checked_report("no-return-in-week-1", description, "--exact")
  expect not output.contains("the offer to keep open")
}

test "waiting keeps the best offer open, even when the advice is to accept another" with scenarios {
  description = "offer: 300,000\noffer: 280,000 from cash\n" + slow_or_cash
  output = checked_report("accept-one-or-keep-another", description, "--exact")
  expect output.contains("the offer to keep open is 280,000.00 from cash")
}

test "the odds are measured against the offer that's worth most to accept" with scenarios {
  description = """
    offer: 389,000
    offer: 377,000 from cash
    deadline: 26 weeks
    fallback: 350,000
    closing: 6 weeks
    collapse: 25%
    buyer: cash, closing 2 weeks, collapse 3%
    chance: 4% of 425,000
    chance: 8% of 410,000
    chance: 12% of 395,000
    chance: 10% of 380,000
    cost: 600
    returns: 25%
    """
  output = checked_report("odds-against-todays-offer", description)
  expect output.contains("If today's offer closes, it nets 385,400.00")
}

test "today's threshold is no lower than waiting with another buyer's offer kept open"
    with scenarios {
  description = "offer: 280,000\noffer: 280,000 from cash\n" + slow_or_cash
  output = checked_report("threshold-with-a-rival", description, "--exact")
  expect output.contains("the lowest worth accepting is 290,000.00")
}

test "the offer to keep open may be one buyer's lower price" with scenarios {
  description = """
    offer: 321,000 from cash
    offer: 319,000 from cash
    offer: 326,000
    offer: 330,000 from chain
    deadline: 3 weeks
    fallback: 280,000
    closing: 2 weeks
    collapse: 10%
    buyer: cash, closing 0 weeks, collapse 0%
    buyer: chain, closing 3 weeks, collapse 0%
    chance: 25% of 345,000 from cash
    chance: 25% of 335,000
    cost: 500
    returns: 75%
    commission: 1.5% or 3% from 320,000
    """
  output = checked_report("keep-the-lower-price", description, "--exact")
  expect output.contains("the offer to keep open is 319,000.00 from cash")
}

// Commission

test "thresholds are what the buyer pays, and net proceeds are after commission" with scenarios {
  description = """
    offer: 300,000
    deadline: 12 weeks
    fallback: 270,000
    closing: 4 weeks
    collapse: 15%
    lost: 2 weeks
    chance: 15% of 320,000 in weeks 1-4
    chance: 20% of 310,000
    chance: 25% of 295,000
    cost: 450
    cost: 1,200 in week 9
    commission: 1.5%
    """
  output = checked_report("elm-street-with-commission", description)
  expect output.contains("If today's offer closes, it nets 293,700.00")
}

test "half a cent of commission goes up" with scenarios {
  description = """
    offer: 300,001
    deadline: 1 week
    fallback: 290,000
    closing: 0 weeks
    collapse: 0%
    chance: 50% of 310,000
    commission: 1.5%
    """
  output = checked_report("half-a-cent", description, "--exact")
  expect output.contains("after commission of 4,500.02")
}

test "a commission of 0% is still mentioned" with scenarios {
  description = """
    offer: 300,000
    deadline: 0 weeks
    fallback: 270,000
    closing: 0 weeks
    collapse: 0%
    commission: 0%
    """
  output = checked_report("zero-commission", description)
  expect output.contains("after commission of 0.00")
}

test "a price that reaches the target pays the second rate, from any buyer" with scenarios {
  description = """
    offer: 300,000
    offer: 296,000 from cash
    deadline: 4 weeks
    fallback: 270,000
    closing: 2 weeks
    collapse: 20%
    lost: 1 week
    buyer: cash, closing 1 week, collapse 3%
    chance: 20% of 330,000
    chance: 30% of 290,000 from cash
    cost: 500
    returns: 25%
    commission: 1.5% or 2% from 320,000
    """
  output = checked_report("second-rate", description)
  expect output.contains("321,900.00  16.00%")
}

test "a lower second rate can make the target itself the threshold" with scenarios {
  description = """
    offer: 499,000
    deadline: 1 week
    fallback: 480,000
    closing: 0 weeks
    collapse: 0%
    chance: 50% of 516,000
    chance: 10% of 500,000
    commission: 3% or 2% from 500,000
    """
  output = checked_report("lower-second-rate", description, "--exact")
  expect output.contains("the lowest worth accepting is 500,000.00")
}

// 319,000 nets 314,215, and 321,000 nets 311,370.
test "a returned offer isn't displaced by a higher one that nets less" with scenarios {
  description = """
    offer: 310,000
    deadline: 4 weeks
    fallback: 290,000
    closing: 0 weeks
    collapse: 0%
    chance: 30% of 319,000
    chance: 30% of 321,000
    chance: 10% of 340,000
    returns: 100% in weeks 1-2
    returns: 50% in week 4
    commission: 1.5% or 3% from 320,000
    """
  output = checked_report("higher-offer-nets-less", description, "--exact")
  expect output.contains("314,215.00  59.04%")
  expect output.contains("311,370.00  14.04%")
}

// Gaps in a threshold

// Waiting nets 319,000 less 1.5%. At 2%, it takes 320,627.55 to net as much.
test "an offer above the lowest worth accepting may fall in a gap" with scenarios {
  description = """
    offer: 320,000
    deadline: 1 week
    fallback: 300,000
    chance: 100% of 319,000
    commission: 1.5% or 2% from 320,000
    """
  output = checked_report("offer-in-a-gap", description, "--exact")
  expect output.contains("Prices from 320,000.00 to 320,627.54")
}

test "an offer in a gap is refused for the fallback, even at the deadline" with scenarios {
  description = """
    offer: 320,000
    deadline: 0 weeks
    fallback: 319,000
    closing: 0 weeks
    collapse: 0%
    commission: 1.5% or 2% from 320,000
    """
  output = checked_report("gap-at-the-deadline", description)
  expect output.starts_with("KEEP WAITING")
}

test "another buyer's offer can open a gap in today's threshold" with scenarios {
  description = "offer: 320,000\noffer: 316,000 from cash\n"
    + slow_or_cash
    + "commission: 1.5% or 2% from 320,000"
  output = checked_report("gap-from-a-rival", description, "--exact")
  expect output.contains("Prices from 320,000.00 to 320,089.79")
}

test "a gap that runs to the largest amount has no price above it" with scenarios {
  description = """
    offer: 320,000
    deadline: 0 weeks
    fallback: 300,000
    closing: 0 weeks
    collapse: 0%
    commission: 0% or 999999999999999/1000000000000000 from 320,000
    """
  output = checked_report("endless-gap", description)
  expect output.contains("today  300,000.00 to 319,999.99\n")
}
