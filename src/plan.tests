import ./helpers { plan_for, slow_or_cash, two_weeks, usual }

// The worths of accepting and of waiting, in cents.
fn Plan.worths(self, week: Size, price: Amount) -> Text {
  offer = usual(price)
  "{@worth_of_accepting(week, offer).exact()} or {@worth_of_waiting(week, offer).exact()}"
}

test "waiting is worth less as the deadline nears, and a tie is accepted" {
  plan = plan_for(two_weeks)
  expect plan.worths(2, 100) == "10000 or 4000"
  expect plan.worths(1, 100) == "10000 or 8000"
  expect plan.worths(0, 100) == "10000 or 10000"
  expect plan.accepts(0, usual(100)) and not plan.accepts(0, usual(99.99))
}

test "costs are paid while waiting and while closing" {
  // Waiting is 110 / 2 + 100 / 4 + 20 / 4.
  expect plan_for(two_weeks + "cost: 10").worths(0, 100) == "10000 or 8500"

  // An offer in week 2 would come too late, so waiting is 100 / 2 + 20 / 2.
  expect plan_for(two_weeks + "cost: 10; closing: 1 week").worths(0, 100) == "9000 or 6000"
}

test "a collapse costs more when it loses more weeks" {
  // In week 2, 120 is worth (120 + 40) / 2. So in week 1 waiting is worth 60, and 120 is worth 90
  // if no week is lost, or else 80.
  expect plan_for(two_weeks + "collapse: 50%").worths(0, 100) == "8750 or 7500"
  expect plan_for(two_weeks + "collapse: 50%; lost: 1 week").worths(0, 100) == "8000 or 7000"
  expect plan_for(two_weeks + "collapse: 50%; lost: 9 weeks").worths(0, 100) == "7000 or 7000"
}

test "an offer that may return is safer to refuse" {
  expect plan_for(two_weeks + "returns: 100%").worths(0, 100) == "10000 or 11500"

  // In week 1 it's better taken, so refusing it today is 120 / 2 + 100 / 6 + 80 / 3.
  expect plan_for(two_weeks + "returns: 1/3").worths(1, 100) == "10000 or 9000"
  expect plan_for(two_weeks + "returns: 1/3").worths(0, 100) == "10000 or 31000/3"
}

fn thresholds(description: Str, buyer: Size = 0) -> Text {
  plan_for(description)
    .thresholds()
    .map(row => row[buyer]?.written() else "-")
    .join(" ")
    .replace(",", "")
}

test "thresholds" {
  expect thresholds(two_weeks) == "100.00 80.00 40.00"

  // One that falls between two cents is rounded up.
  expect thresholds("offer: 1; deadline: 1 week; fallback: 0; chance: 1/3 of 100") == "33.34 0.00"

  // If it's free to keep an offer in hand, only the top price is worth taking early.
  expect thresholds(two_weeks + "returns: 100%") == "120.00 120.00 40.00"

  // It can be worth giving the house away.
  expect thresholds(two_weeks + "cost: 500") == "0.00 0.00 40.00"

  // If every deal collapses, every choice is a tie.
  expect thresholds(two_weeks + "collapse: 100%; lost: 1 week") == "0.00 0.00 0.00"
  expect thresholds("offer: 1; deadline: 0 weeks; fallback: 7") == "7.00"
}

test "the largest amounts don't overflow" {
  most = "92233720368547758.07"
  expect thresholds("offer: 0; deadline: 1 week; fallback: {most}") == "{most} {most}"
  expect thresholds("offer: 0; deadline: 1 week; fallback: 0; cost: {most}; chance: 1/2 of {most}")
    == "0.00 0.00"
}

test "the top price is worth accepting, even if it only comes once and the fallback is close" {
  extra =
    each("", "collapse: 99%; lost: 9 weeks", "returns: 100%; cost: 7 in week 2; collapse: 1/2")
  plan =
    plan_for("offer: 1; deadline: 3 weeks; fallback: 49.99; chance: 100% of 50 in week 3;" + extra)
  expect plan.sale.top_price() == 50
  for week in 0..=3 { expect plan.accepts(week, usual(50)) }
}

test "a quick buyer can be accepted when it's too late for a slow one" {
  sale = two_weeks + "closing: 1 week; buyer: cash, closing 0 weeks, collapse 0%"
  expect thresholds(sale) == "80.00 40.00 -"
  expect thresholds(sale, buyer: 1) == "80.00 40.00 40.00"
  expect thresholds(two_weeks + "buyer: chain, closing 3 weeks, collapse 0%", buyer: 1) == "- - -"
}

test "a risky buyer's threshold may be above every price, or there may be none" {
  // A collapse leaves the fallback of 40, and waiting is worth 100 today and 80 in week 1.
  (collapse, expected) = each(
    ("50%", "160.00 120.00 40.00"),
    ("99.9999%", "60000040.00 40000040.00 40.00"),
    ("1999999999999999/2000000000000000", "- 80000000000000040.00 40.00"),
    ("100%", "- - 0.00"),
  )
  sale = two_weeks + "buyer: risky, closing 0 weeks, collapse {collapse}, lost 2 weeks"
  expect thresholds(sale, buyer: 1) == expected
}

test "a slow buyer has to make up for the costs, even if nobody else would pay anything" {
  sale = "offer: 0; deadline: 3 weeks; fallback: 0; chance: 100% of 0; cost: 5;"
  expect thresholds(sale + "buyer: slow, closing 3 weeks, collapse 0%", buyer: 1) == "10.00 - - -"
}

// The offer that stays, when one may have returned and a new one may have come.
fn Plan.on_the_table(self, week: Size, returned: Offer?, fresh: Offer?) -> Offer? {
  @lowest_rank_first(week, [returned, fresh].filter_map(offer => offer)).last()
}

test "of one buyer's offers, the higher is the one on the table" {
  plan = plan_for(two_weeks)
  (low, high) = (usual(5), usual(7))
  expect plan.on_the_table(1, low, high) == high and plan.on_the_table(1, high, low) == high
  expect plan.on_the_table(1, low, none) == low and plan.on_the_table(1, none, low) == low
  expect plan.on_the_table(1, none, none) is none
}

test "the offer that's worth most stays, and each tie is broken in turn" {
  // In week 1 waiting is worth 80, and a collapse leaves 40.
  plan = plan_for(
    two_weeks
      + "buyer: risky, closing 0 weeks, collapse 1/2, lost 1 week;"
      + "buyer: late, closing 2 weeks, collapse 0%;"
      + "buyer: later, closing 3 weeks, collapse 0%;"
      + "buyer: safe, closing 0 weeks, collapse 0%"
  )
  (risky, late, later, safe) = (1, 2, 3, 4)
  (winner, loser) = each(
    (usual(100), Offer { price: 159.99, buyer: risky }),
    (Offer { price: 160.01, buyer: risky }, usual(100)),
    (Offer { price: 30, buyer: risky }, usual(34)),  // Worth more to accept.
    (Offer { price: 1, buyer: risky }, Offer { price: 999, buyer: late }),  // In time.
    (Offer { price: 100, buyer: safe }, Offer { price: 160, buyer: risky }),  // Safer.
    (Offer { price: 6, buyer: later }, Offer { price: 5, buyer: late }),  // Higher.
    (usual(100), Offer { price: 100, buyer: safe }),  // Listed first.
  )
  expect plan.on_the_table(1, winner, loser) == winner
  expect plan.on_the_table(1, loser, winner) == winner
}

test "a threshold has a gap only if a price at the target nets too little" {
  // The fallback pays nothing, and nets 90.
  sale = "offer: 1; deadline: 0 weeks; fallback: 90; commission: 0% or "
  expect thresholds(sale + "10% from 100") == "90.00"
  expect thresholds(sale + "10.01% from 100") == "90.00 to 99.99 or from 100.01"
  expect thresholds(sale + "50% from 90.01") == "90.00 to 90.00 or from 180.00"
  expect thresholds(sale + "99.{"9".repeat(30)}% from 100") == "90.00 to 99.99"
  expect thresholds(sale + "50% from 92233720368547758.07") == "90.00"
}

test "a gap may hold the highest price that anyone will offer" {
  sale = "offer: 1; deadline: 1 week; fallback: 90; chance: 1/2 of 100;"
  plan = plan_for(sale + "commission: 0% or 20% from 100")
  expect plan.accepts(1, usual(90)) and not plan.accepts(1, usual(plan.sale.top_price()))
}

test "of one buyer's offers, the one that nets more stays, unless neither can close" {
  (terms, winner) = each(
    ("commission: 0% or 20% from 100", usual(90)),
    ("commission: 0% or 10% from 100", usual(100)),  // They net the same.
    ("commission: 0% or 20% from 100; collapse: 100%", usual(100)),
    ("commission: 0% or 20% from 100; closing: 2 weeks", usual(100)),
  )
  plan = plan_for(two_weeks + terms)
  expect plan.on_the_table(1, usual(90), usual(100)) == winner
  expect plan.on_the_table(1, usual(100), usual(90)) == winner
}

test "today's threshold allows for keeping another buyer's offer open" {
  sale = slow_or_cash + "offer: 280,000; offer: 280,000 from cash"
  expect thresholds(sale) == "290000.00 -"
  expect thresholds(sale, buyer: 1) == "330000.00 250000.00"
}

test "today's threshold supposes that the price replaces its own buyer's offers" {
  sale = slow_or_cash + "offer: 280,000; offer: 400,000 from cash; offer: 350,000 from cash"
  expect thresholds(sale, buyer: 1) == "330000.00 250000.00"
  expect thresholds(sale) == "400000.00 -"
}
