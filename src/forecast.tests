import ./helpers { plan_for, two_weeks }

fn listed(description: Str, today: Choice) -> Text {
  plan = plan_for(description)
  all = endings(plan.sale, plan.thresholds(), today)
  all.branches
    .sorted_by(branch => branch.outcome.net)
    .map(branch => {
      "{branch.outcome.net}: {all.chance_that(ending => ending == branch.outcome).exact()}"
    })
    .join(", ")
}

test "a refused offer is gone, unless the agent says that it can return" {
  expect listed(two_weeks, :accept) == "100.00: 1"
  expect listed(two_weeks, :wait) == "40.00: 1/4, 120.00: 3/4"
  expect listed(two_weeks + "returns: 100%", :wait) == "100.00: 1/4, 120.00: 3/4"

  // Once it has stayed away for a week, it's gone for good.
  expect listed(two_weeks + "returns: 100% in week 2", :wait) == "40.00: 1/4, 120.00: 3/4"
}

test "after a collapse, the lost weeks bring no offers and are still paid for" {
  // 118 takes a collapse, an offer in week 2 and no second collapse: 1/3 * 1/2 * 2/3.
  expect listed(two_weeks + "collapse: 1/3; lost: 1 week; cost: 1", :accept)
    == "38.00: 2/9, 100.00: 2/3, 118.00: 1/9"
}

test "a buyer whose deal collapsed doesn't return" {
  expect listed("offer: 9; deadline: 3 weeks; fallback: 1; returns: 100%; collapse: 1/2", :accept)
    == "1.00: 1/2, 9.00: 1/2"
}

test "no offer is accepted too late to close" {
  expect listed(two_weeks + "closing: 2 weeks", :wait) == "40.00: 1"
}
