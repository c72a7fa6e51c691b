import ./helpers { chance }

fn quiet_week(costs_so_far: Amount) -> Week {
  Week { offers: odds.certain<Offer?>(none), return_chance: fraction.no_chance(), costs_so_far }
}

fn two_buyers() -> Sale {
  buyers = [
    Buyer { name: "usual", closing_weeks: 1, collapse_chance: chance("1/4"), lost_weeks: 2 },
    Buyer { name: "cash", closing_weeks: 0, collapse_chance: chance("1/6"), lost_weeks: 0 },
  ]

  Sale(
    [helpers.usual(100)],
    5,
    [quiet_week(1), quiet_week(3), quiet_week(7), quiet_week(8)],
    buyers,
  )
}

test "costs run until a sale closes, on its own buyer's terms" {
  sale = two_buyers()
  expect sale.net_of_deal(0, helpers.usual(100)) == 99
  expect sale.net_of_deal(3, helpers.usual(100)) == 92
  expect sale.net_of_deal(0, Offer { price: 100, buyer: 1 }) == 100
  expect sale.net_of_fallback() == -3
}

test "the quickest buyer sets the last week" {
  sale = two_buyers()
  slow = Sale(sale.offers, sale.fallback, sale.weeks, sale.buyers[..1])
  expect sale.last_week() == 4 and slow.last_week() == 3
  expect [0, 3].map(week => slow.last_lost_week(week, slow.buyers[0])) == [2, 3]
  expect sale.buyers.map(buyer => sale.last_lost_week(3, buyer)) == [4, 3]
}

test "the buyers' chances of a collapse are put over one denominator" {
  chances = two_buyers().buyers.map(buyer => buyer.collapse_chance)
  expect chances.map(risk => "{risk.numerator}/{risk.denominator}") == ["3/12", "2/12"]
}

test "an offer could be on the table until a week in which none returns" {
  sale = helpers.plan_for(
    "offer: 1; deadline: 3 weeks; fallback: 0; chance: 1% of 2 in week 1;"
      + "chance: 1% of 3 in week 2; returns: 1% in week 1; returns: 1% in week 3"
  ).sale
  (week, prices) = each((0, "1.00"), (1, "1.00 2.00"), (2, "3.00"), (3, "3.00"))
  expect sale.possible_offers(week).map(offer => "{offer.price}").sorted().join(" ") == prices
}
