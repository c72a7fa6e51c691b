import ./helpers { plan_for, slow_or_cash, two_weeks, usual }

fn thresholds(description: Str, buyer: Size = 0) -> Text {
  find_thresholds(plan_for(description))
    .map(row => row[buyer]?.written() else "-")
    .join(" ")
    .replace(",", "")
}

test "a tie is accepted" {
  plan = plan_for(two_weeks)
  expect Search(plan).accepts(0, usual(100)) and not Search(plan).accepts(0, usual(99.99))
}

test "thresholds" {
  expect thresholds(two_weeks) == "100.00 80.00 40.00"

  // One that falls between two cents is rounded up.
  expect thresholds("offer: 1; deadline: 1 week; fallback: 0; chance: 1/3 of 100") == "33.34 0.00"

  // If it's free to keep an offer in hand, only the top price is worth taking early.
  expect thresholds(two_weeks + "returns: 100%") == "120.00 120.00 40.00"

  // It can be worth giving the house away.
  expect thresholds(two_weeks + "cost: 500") == "0.00 0.00 40.00"

  // If every deal collapses, every choice is a tie.
  expect thresholds(two_weeks + "collapse: 100%; lost: 1 week") == "0.00 0.00 0.00"
  expect thresholds("offer: 1; deadline: 0 weeks; fallback: 7") == "7.00"
}

test "the largest amounts don't overflow" {
  most = "92233720368547758.07"
  expect thresholds("offer: 0; deadline: 1 week; fallback: {most}") == "{most} {most}"
  expect thresholds("offer: 0; deadline: 1 week; fallback: 0; cost: {most}; chance: 1/2 of {most}")
    == "0.00 0.00"
}

test "the top price is worth accepting, even if it only comes once and the fallback is close" {
  extra =
    each("", "collapse: 99%; lost: 9 weeks", "returns: 100%; cost: 7 in week 2; collapse: 1/2")
  plan =
    plan_for("offer: 1; deadline: 3 weeks; fallback: 49.99; chance: 100% of 50 in week 3;" + extra)
  expect plan.sale.top_price() == 50
  for week in 0..=3 { expect Search(plan).accepts(week, usual(50)) }
}

test "a quick buyer can be accepted when it's too late for a slow one" {
  sale = two_weeks + "closing: 1 week; buyer: cash, closing 0 weeks, collapse 0%"
  expect thresholds(sale) == "80.00 40.00 -"
  expect thresholds(sale, buyer: 1) == "80.00 40.00 40.00"
  expect thresholds(two_weeks + "buyer: chain, closing 3 weeks, collapse 0%", buyer: 1) == "- - -"
}

test "a risky buyer's threshold may be above every price, or there may be none" {
  // A collapse leaves the fallback of 40, and waiting is worth 100 today and 80 in week 1.
  (collapse, expected) = each(
    ("50%", "160.00 120.00 40.00"),
    ("99.9999%", "60000040.00 40000040.00 40.00"),
    ("1999999999999999/2000000000000000", "- 80000000000000040.00 40.00"),
    ("100%", "- - 0.00"),
  )
  sale = two_weeks + "buyer: risky, closing 0 weeks, collapse {collapse}, lost 2 weeks"
  expect thresholds(sale, buyer: 1) == expected
}

test "a slow buyer has to make up for the costs, even if nobody else would pay anything" {
  sale = "offer: 0; deadline: 3 weeks; fallback: 0; chance: 100% of 0; cost: 5;"
  expect thresholds(sale + "buyer: slow, closing 3 weeks, collapse 0%", buyer: 1) == "10.00 - - -"
}

test "a threshold has a gap only if a price at the target nets too little" {
  // The fallback pays nothing, and nets 90.
  sale = "offer: 1; deadline: 0 weeks; fallback: 90; commission: 0% or "
  expect thresholds(sale + "10% from 100") == "90.00"
  expect thresholds(sale + "10.01% from 100") == "90.00 to 99.99 or from 100.01"
  expect thresholds(sale + "50% from 90.01") == "90.00 to 90.00 or from 180.00"
  expect thresholds(sale + "99.{"9".repeat(30)}% from 100") == "90.00 to 99.99"
  expect thresholds(sale + "50% from 92233720368547758.07") == "90.00"
}

test "a gap may hold the highest price that anyone will offer" {
  sale = "offer: 1; deadline: 1 week; fallback: 90; chance: 1/2 of 100;"
  plan = plan_for(sale + "commission: 0% or 20% from 100")
  expect Search(plan).accepts(1, usual(90))
    and not Search(plan).accepts(1, usual(plan.sale.top_price()))
}

test "today's threshold allows for keeping another buyer's offer open" {
  sale = slow_or_cash + "offer: 280,000; offer: 280,000 from cash"
  expect thresholds(sale) == "290000.00 -"
  expect thresholds(sale, buyer: 1) == "330000.00 250000.00"
}

test "today's threshold supposes that the price replaces its own buyer's offers" {
  sale = slow_or_cash + "offer: 280,000; offer: 400,000 from cash; offer: 350,000 from cash"
  expect thresholds(sale, buyer: 1) == "330000.00 250000.00"
  expect thresholds(sale) == "400000.00 -"
}
