// Which prices are worth accepting from one buyer in one week.
import ./money { Amount, show }

// Every price from `lowest` up is worth accepting, apart from those in the gap.
pub data Threshold { lowest: Amount, gap: Gap? = none }

// Prices that reach a commission's target, but not by enough to make up for its higher rate.
pub data Gap { first: Amount, last: Amount }

pub fn Threshold.admits(self, price: Amount) -> Bool {
  claim result == match @gap {
    none => price >= @lowest
    some(gap) => price >= @lowest and (price < gap.first or price > gap.last)
  }

  if @gap is some(gap) and gap.first <= price <= gap.last { return false }
  price >= @lowest
}

pub fn Threshold.written(self) -> Text {
  gap = @gap else return show(@lowest)
  below = "{show(@lowest)} to {show(gap.first - 0.01)}"
  if gap.last == money.max_amount { below } else { "{below}, or from {show(gap.last + 0.01)}" }
}

test "a gap's first and last prices are both left out" {
  threshold = Threshold { lowest: 5, gap: Gap { first: 7, last: 8 } }
  expect threshold.admits(each(5, 6.99, 8.01))
  expect not threshold.admits(each(4.99, 7, 8))
  expect threshold.written() == "5.00 to 6.99, or from 8.01"
}

test "a gap may run to the largest amount" {
  threshold = Threshold { lowest: 5, gap: Gap { first: 7, last: money.max_amount } }
  expect threshold.written() == "5.00 to 6.99"
}
