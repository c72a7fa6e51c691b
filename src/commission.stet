// What the agent is paid for a sale.
import ./fraction { Chance, is_nearest }
import ./money { Amount, Money }

// A share of a price, which is never all of it.
pub type Rate = Chance where it.numerator.compare(it.denominator) < 0

// A contract with one rate has a target of 0, which every price reaches.
pub data Commission { below_target: Rate, target: Amount, from_target: Rate }

pub fn Commission.flat(rate: Rate) -> Commission {
  Commission { below_target: rate, target: 0, from_target: rate }
}

pub fn Commission.on(self, price: Amount) -> Amount {
  claim result.units == invoice(self, price)

  rate = if price >= @target { @from_target } else { @below_target }
  Money.units(rate.rounded_share(price.units))
}

// What the contract says is owed on this price, in cents.
pub spec fn invoice(contract: Commission, price: Amount) -> Int {
  share(if price < contract.target { contract.below_target } else { contract.from_target }, price)
}

pub spec fn share(rate: Rate, price: Amount) -> Int {
  opaque

  claim is_nearest(result, rate.numerator.value() * price.units, rate.denominator.value())

  // The agent never pays the owner, and never takes more than the buyer paid.
  claim 0 <= result <= price.units

  whole = rate.denominator.value()
  (2 * rate.numerator.value() * price.units + whole) / (2 * whole)
}

// At one rate, rounding never makes a higher price leave the owner less.
pub proof fn more_leaves_no_less(rate: Rate, low: Amount, high: Amount) {
  require low <= high
  claim low.units - share(rate, low) <= high.units - share(rate, high)
}
