import ./helpers { plan_for, two_weeks, usual }

test "of one buyer's offers, the higher stays" {
  plan = plan_for(two_weeks)
  (low, high) = (usual(5), usual(7))
  expect lowest_rank_first(plan, 1, [low, high]) == [low, high]
  expect lowest_rank_first(plan, 1, [high, low]) == [low, high]
  expect lowest_rank_first(plan, 1, [low]) == [low]
  expect lowest_rank_first(plan, 1, []).is_empty()
}

test "the offer that's worth most stays, and each tie is broken in turn" {
  // In week 1 waiting is worth 80, and a collapse leaves 40.
  plan = plan_for(
    two_weeks
      + "buyer: risky, closing 0 weeks, collapse 1/2, lost 1 week;"
      + "buyer: late, closing 2 weeks, collapse 0%;"
      + "buyer: later, closing 3 weeks, collapse 0%;"
      + "buyer: safe, closing 0 weeks, collapse 0%"
  )
  (risky, late, later, safe) = (1, 2, 3, 4)
  (winner, loser) = each(
    (usual(100), Offer { price: 159.99, buyer: risky }),
    (Offer { price: 160.01, buyer: risky }, usual(100)),
    (Offer { price: 30, buyer: risky }, usual(34)),  // Worth more to accept.
    (Offer { price: 1, buyer: risky }, Offer { price: 999, buyer: late }),  // In time.
    (Offer { price: 100, buyer: safe }, Offer { price: 160, buyer: risky }),  // Safer.
    (Offer { price: 6, buyer: later }, Offer { price: 5, buyer: late }),  // Higher.
    (usual(100), Offer { price: 100, buyer: safe }),  // Listed first.
  )
  expect lowest_rank_first(plan, 1, [winner, loser]) == [loser, winner]
  expect lowest_rank_first(plan, 1, [loser, winner]) == [loser, winner]
}

test "of one buyer's offers, the one that nets more stays, unless neither can close" {
  (terms, winner) = each(
    ("commission: 0% or 20% from 100", usual(90)),
    ("commission: 0% or 10% from 100", usual(100)),  // They net the same.
    ("commission: 0% or 20% from 100; collapse: 100%", usual(100)),
    ("commission: 0% or 20% from 100; closing: 2 weeks", usual(100)),
  )
  plan = plan_for(two_weeks + terms)
  expect lowest_rank_first(plan, 1, [usual(90), usual(100)]).last() == winner
  expect lowest_rank_first(plan, 1, [usual(100), usual(90)]).last() == winner
}
