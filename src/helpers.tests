import ./fraction { Chance }
import ./input
import ./money { Amount }
import ./plan { Plan }
import ./sale { Offer }

pub fn chance(text: Str) -> Chance { fraction.read_chance(text) else panic("that's a chance") }

pub fn usual(price: Amount) -> Offer { Offer { price, buyer: sale.usual } }

// The lines of the description are separated by semicolons.
pub fn plan_for(description: Str) -> Plan { Plan(input.read_sale(description.replace(";", "\n"))) }

// Small enough to work out by hand.
pub const two_weeks = "offer: 100; deadline: 2 weeks; fallback: 40; chance: 1/2 of 120;"
