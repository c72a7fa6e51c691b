import ./helpers { plan_for, two_weeks, usual }
import ./threshold_search { find_thresholds }

fn listed(description: Str, today: Choice) -> Text {
  plan = plan_for(description)
  all = endings(plan, find_thresholds(plan), plan.sale.offers[0], today)
  all.branches
    .sorted_by(branch => branch.outcome.net)
    .map(branch => {
      "{branch.outcome.net}: {all.chance_that(ending => ending == branch.outcome).exact()}"
    })
    .join(", ")
}

test "a refused offer is gone, unless the agent says that it can return" {
  expect listed(two_weeks, :accept) == "100.00: 1"
  expect listed(two_weeks, :wait) == "40.00: 1/4, 120.00: 3/4"
  expect listed(two_weeks + "returns: 100%", :wait) == "100.00: 1/4, 120.00: 3/4"

  // Once it has stayed away for a week, it's gone for good.
  expect listed(two_weeks + "returns: 100% in week 2", :wait) == "40.00: 1/4, 120.00: 3/4"
}

test "after a collapse, the lost weeks bring no offers and are still paid for" {
  // 118 takes a collapse, an offer in week 2 and no second collapse: 1/3 * 1/2 * 2/3.
  expect listed(two_weeks + "collapse: 1/3; lost: 1 week; cost: 1", :accept)
    == "38.00: 2/9, 100.00: 2/3, 118.00: 1/9"
}

test "a buyer whose deal collapsed doesn't return" {
  expect listed("offer: 9; deadline: 3 weeks; fallback: 1; returns: 100%; collapse: 1/2", :accept)
    == "1.00: 1/2, 9.00: 1/2"
}

test "no offer is accepted too late to close" {
  expect listed(two_weeks + "closing: 2 weeks", :wait) == "40.00: 1"
}

test "a returned offer isn't displaced by a higher one that's worth less" {
  sale = "offer: 100; deadline: 1 week; fallback: 40; returns: 100%;"
    + "buyer: risky, closing 0 weeks, collapse 1/2;"
    + "chance: 1/2 of 150 from risky; chance: 1/4 of 170 from risky"
  expect listed(sale, :wait) == "40.00: 1/8, 100.00: 3/4, 170.00: 1/8"
}

test "a slow buyer's offer isn't accepted too late, though a quick one's is" {
  sale = "closing: 2 weeks; returns: 100%; buyer: cash, closing 0 weeks, collapse 0%;"
    + "chance: 1/4 of 50 from cash in week 2"
  expect listed(two_weeks + sale, :wait) == "40.00: 3/4, 50.00: 1/4"
}

test "commission is paid once, however many deals collapse first" {
  // Up to two deals collapse before a sale at 120, and up to three before the fallback.
  expect listed(two_weeks + "collapse: 1/2; commission: 10%", :accept)
    == "36.00: 9/32, 90.00: 1/2, 108.00: 7/32"
}

test "a later offer in a threshold's gap is refused" {
  sale = "offer: 1; deadline: 1 week; fallback: 90; commission: 0% or 20% from 100;"
    + "chance: 1/4 of 95; chance: 1/4 of 110; chance: 1/4 of 120"
  expect listed(sale, :wait) == "90.00: 1/2, 95.00: 1/4, 96.00: 1/4"
}

// This sale is far too long for the model in model.tests.
test "over a year, the endings average exactly what the plan says that the choice is worth" {
  plan = plan_for(
    "offer: 300,000; deadline: 52 weeks; fallback: 250,000; closing: 6 weeks; collapse: 1/7;"
      + "chance: 3% of 330,000 in weeks 10-20; chance: 1/9 of 305,000; chance: 20% of 280,000;"
      + "cost: 437.19; cost: 9,000 in week 30; lost: {each(0, 3, 60)} weeks;"
      + "returns: {each(0, 35, 100)}%"
  )
  (today, worth) = each(
    (Choice.accept, plan.worth_of_accepting(0, usual(300_000))),
    (Choice.wait, plan.worth_of_waiting(0, usual(300_000))),
  )
  all = endings(plan, find_thresholds(plan), plan.sale.offers[0], today)
  expect all.average(ending => ending.net.units).exact() == worth.exact()
  expect all.chance_that(_ => true).exact() == "1"
}
