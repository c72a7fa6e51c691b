import ./helpers { chance }

test "close amounts share a row of the chart, but not of the listing" {
  chances = List.filled_by(20, at => (Money(at + 1), chance("4%")))
  nets = odds.of(chances, Money(-500)) else panic("that's 80%")

  charted = chart(nets)
  expect charted.lines().size == 12
  expect charted.starts_with("         20.00   4.00%  ##\n18.00 to 19.00   8.00%  ###\n")
  expect charted.ends_with("          1.00   4.00%  ##\n       -500.00  20.00%  ########\n")

  listed = listing(nets)
  expect listed.lines().size == 21
  expect listed.ends_with("   1.00   4.00%  1/25\n-500.00  20.00%  1/5\n")
}

test "every amount is in just one band" (nets: [Money; 50]) {
  found = bands(nets.sorted())
  expect found.size <= 20
  for net in nets { expect found.count(((low, high)) => low <= net <= high) == 1 }
}

test "the widest spread of amounts fits in a chart" {
  nets = List.filled_by(101, at => Money.units((at - 50) * (Int.max_value() / 50)))
  expect bands(nets).size == 20
}
