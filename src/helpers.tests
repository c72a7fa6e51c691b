import ./fraction { Chance }
import ./input
import ./money { Amount }
import ./plan { Plan }
import ./sale { Offer }

pub fn chance(text: Str) -> Chance { fraction.read_chance(text) else panic("that's a chance") }

pub fn usual(price: Amount) -> Offer { Offer { price, buyer: sale.usual } }

// The lines of the description are separated by semicolons.
pub fn plan_for(description: Str) -> Plan { Plan(input.read_sale(description.replace(";", "\n"))) }

// Small enough to work out by hand.
pub const two_weeks = "offer: 100; deadline: 2 weeks; fallback: 40; chance: 1/2 of 120;"

// All of a sale but today's offers. Only the cash can still close next week, so waiting with
// 280,000 from cash kept open averages 290,000.
pub const slow_or_cash = """
  deadline: 1 week
  fallback: 250,000
  closing: 1 week
  collapse: 0%
  buyer: cash, closing 0 weeks, collapse 0%
  chance: 20% of 330,000 from cash
  returns: 100%

  """
