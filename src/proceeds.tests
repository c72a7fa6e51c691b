import ./helpers { chance }

test "close amounts share a row of the chart, but not of the listing" {
  chances = List.filled_by(20, at => (Money(at + 1), chance("4%")))
  nets = odds.of(chances, Money(-500)) else panic("that's 80%")

  charted = chart(nets)
  expect charted.lines().size == 12
  expect charted.starts_with("         20.00   4.00%  ##\n18.00 to 19.00   8.00%  ###\n")
  expect charted.ends_with("          1.00   4.00%  ##\n       -500.00  20.00%  ########\n")

  listed = listing(nets)
  expect listed.lines().size == 21
  expect listed.ends_with("   1.00   4.00%  1/25\n-500.00  20.00%  1/5\n")
}

test "every amount is in just one band" (nets: [Money; 50]) {
  found = bands(nets.sorted())
  expect found.size <= 20
  for net in nets { expect found.count(((low, high)) => low <= net <= high) == 1 }
}

test "the widest spread of amounts fits in a chart" {
  nets = List.filled_by(101, at => Money.units((at - 50) * (Int.max_value() / 50)))
  expect bands(nets).size == 20
}

type Cents = Int where -100_000 <= it <= 100_000

fn cents(shown: Str) -> Int {
  shown.replace(",", "").replace(".", "").to_int() else panic("cents")
}

// Each amount has a chance of 1/40, which is 2.5% and one mark of a bar.
test "each row of a chart has the chance of the amounts that it names" (amounts: [Cents; 40]) {
  nets = odds.of(amounts.map(amount => (Money.units(amount), chance("1/40"))), Money(0))
    else panic("that's 100%")
  var counted = 0, row_above = Int.max_value()
  for row in chart(nets).lines() {
    words = row.words().list()
    (low, high) = (cents(words[0]), cents(words[words.size - 3]))
    count = amounts.count(amount => low <= amount <= high)
    expect high < row_above
    expect words.last_items(2) == ["{(F64(count) * 2.5).to_fixed(2)}%", "#".repeat(count)]
    counted += count
    row_above = low
  }

  expect counted == 40
}
