import ./helpers { plan_for, two_weeks, usual }

// The worths of accepting and of waiting, in cents.
fn Plan.worths(self, week: Size, price: Amount) -> Text {
  offer = usual(price)
  "{@worth_of_accepting(week, offer).exact()} or {@worth_of_waiting(week, offer).exact()}"
}

test "waiting is worth less as the deadline nears" {
  plan = plan_for(two_weeks)
  expect plan.worths(2, 100) == "10000 or 4000"
  expect plan.worths(1, 100) == "10000 or 8000"
  expect plan.worths(0, 100) == "10000 or 10000"
}

test "costs are paid while waiting and while closing" {
  // Waiting is 110 / 2 + 100 / 4 + 20 / 4.
  expect plan_for(two_weeks + "cost: 10").worths(0, 100) == "10000 or 8500"

  // An offer in week 2 would come too late, so waiting is 100 / 2 + 20 / 2.
  expect plan_for(two_weeks + "cost: 10; closing: 1 week").worths(0, 100) == "9000 or 6000"
}

test "a collapse costs more when it loses more weeks" {
  // In week 2, 120 is worth (120 + 40) / 2. So in week 1 waiting is worth 60, and 120 is worth 90
  // if no week is lost, or else 80.
  expect plan_for(two_weeks + "collapse: 50%").worths(0, 100) == "8750 or 7500"
  expect plan_for(two_weeks + "collapse: 50%; lost: 1 week").worths(0, 100) == "8000 or 7000"
  expect plan_for(two_weeks + "collapse: 50%; lost: 9 weeks").worths(0, 100) == "7000 or 7000"
}

test "an offer that may return is safer to refuse" {
  expect plan_for(two_weeks + "returns: 100%").worths(0, 100) == "10000 or 11500"

  // In week 1 it's better taken, so refusing it today is 120 / 2 + 100 / 6 + 80 / 3.
  expect plan_for(two_weeks + "returns: 1/3").worths(1, 100) == "10000 or 9000"
  expect plan_for(two_weeks + "returns: 1/3").worths(0, 100) == "10000 or 31000/3"
}

// The offer that stays, when one may have returned and a new one may have come.
fn Plan.on_the_table(self, week: Size, returned: Offer?, fresh: Offer?) -> Offer? {
  @lowest_rank_first(week, [returned, fresh].filter_map(offer => offer)).last()
}

test "of one buyer's offers, the higher is the one on the table" {
  plan = plan_for(two_weeks)
  (low, high) = (usual(5), usual(7))
  expect plan.on_the_table(1, low, high) == high and plan.on_the_table(1, high, low) == high
  expect plan.on_the_table(1, low, none) == low and plan.on_the_table(1, none, low) == low
  expect plan.on_the_table(1, none, none) is none
}

test "the offer that's worth most stays, and each tie is broken in turn" {
  // In week 1 waiting is worth 80, and a collapse leaves 40.
  plan = plan_for(
    two_weeks
      + "buyer: risky, closing 0 weeks, collapse 1/2, lost 1 week;"
      + "buyer: late, closing 2 weeks, collapse 0%;"
      + "buyer: later, closing 3 weeks, collapse 0%;"
      + "buyer: safe, closing 0 weeks, collapse 0%"
  )
  (risky, late, later, safe) = (1, 2, 3, 4)
  (winner, loser) = each(
    (usual(100), Offer { price: 159.99, buyer: risky }),
    (Offer { price: 160.01, buyer: risky }, usual(100)),
    (Offer { price: 30, buyer: risky }, usual(34)),  // Worth more to accept.
    (Offer { price: 1, buyer: risky }, Offer { price: 999, buyer: late }),  // In time.
    (Offer { price: 100, buyer: safe }, Offer { price: 160, buyer: risky }),  // Safer.
    (Offer { price: 6, buyer: later }, Offer { price: 5, buyer: late }),  // Higher.
    (usual(100), Offer { price: 100, buyer: safe }),  // Listed first.
  )
  expect plan.on_the_table(1, winner, loser) == winner
  expect plan.on_the_table(1, loser, winner) == winner
}

test "of one buyer's offers, the one that nets more stays, unless neither can close" {
  (terms, winner) = each(
    ("commission: 0% or 20% from 100", usual(90)),
    ("commission: 0% or 10% from 100", usual(100)),  // They net the same.
    ("commission: 0% or 20% from 100; collapse: 100%", usual(100)),
    ("commission: 0% or 20% from 100; closing: 2 weeks", usual(100)),
  )
  plan = plan_for(two_weeks + terms)
  expect plan.on_the_table(1, usual(90), usual(100)) == winner
  expect plan.on_the_table(1, usual(100), usual(90)) == winner
}
