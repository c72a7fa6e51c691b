// What the agent is paid for a sale.
import ./fraction { Chance }
import ./money { Amount, Money }

// A share of a price, which is never all of it.
pub type Rate = Chance where it.numerator.compare(it.denominator) < 0

// A contract with one rate has a target of 0, which every price reaches.
pub data Commission { below_target: Rate, target: Amount, from_target: Rate }

pub fn Commission.flat(rate: Rate) -> Commission {
  Commission { below_target: rate, target: 0, from_target: rate }
}

pub fn Commission.on(self, price: Amount) -> Amount {
  rate = if price >= @target { @from_target } else { @below_target }
  Money.units(rate.rounded_share(price.units))
}
