// What the agent is paid for a sale.
import ./fraction { Chance }
import ./money { Amount, Money }

// A share of a price, which is never all of it.
pub type Rate = Chance where it.numerator.compare(it.denominator) < 0

pub data Commission { rate: Rate }

pub fn Commission.on(self, price: Amount) -> Amount {
  Money.units(@rate.rounded_share(price.units))
}
