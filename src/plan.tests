import ./helpers { plan_for, two_weeks, usual }
import ./money { Amount }

// The worths of accepting and of waiting, in cents.
fn Plan.worths(self, week: Size, price: Amount) -> Text {
  offer = usual(price)
  "{@worth_of_accepting(week, offer).exact()} or {@worth_of_waiting(week, offer).exact()}"
}

test "waiting is worth less as the deadline nears" {
  plan = plan_for(two_weeks)
  expect plan.worths(2, 100) == "10000 or 4000"
  expect plan.worths(1, 100) == "10000 or 8000"
  expect plan.worths(0, 100) == "10000 or 10000"
}

test "costs are paid while waiting and while closing" {
  // Waiting is 110 / 2 + 100 / 4 + 20 / 4.
  expect plan_for(two_weeks + "cost: 10").worths(0, 100) == "10000 or 8500"

  // An offer in week 2 would come too late, so waiting is 100 / 2 + 20 / 2.
  expect plan_for(two_weeks + "cost: 10; closing: 1 week").worths(0, 100) == "9000 or 6000"
}

test "a collapse costs more when it loses more weeks" {
  // In week 2, 120 is worth (120 + 40) / 2. So in week 1 waiting is worth 60, and 120 is worth 90
  // if no week is lost, or else 80.
  expect plan_for(two_weeks + "collapse: 50%").worths(0, 100) == "8750 or 7500"
  expect plan_for(two_weeks + "collapse: 50%; lost: 1 week").worths(0, 100) == "8000 or 7000"
  expect plan_for(two_weeks + "collapse: 50%; lost: 9 weeks").worths(0, 100) == "7000 or 7000"
}

test "an offer that may return is safer to refuse" {
  expect plan_for(two_weeks + "returns: 100%").worths(0, 100) == "10000 or 11500"

  // In week 1 it's better taken, so refusing it today is 120 / 2 + 100 / 6 + 80 / 3.
  expect plan_for(two_weeks + "returns: 1/3").worths(1, 100) == "10000 or 9000"
  expect plan_for(two_weeks + "returns: 1/3").worths(0, 100) == "10000 or 31000/3"
}
