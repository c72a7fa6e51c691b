// Proves that if a price is worth accepting, so is a higher one on the same side of a commission's
// target. So a threshold can be searched for, and only the target can open a gap. None of this
// runs.
import ../commission
import ../definitions/worth { after_commission, is_worth_accepting }
import ../money { Amount }
import ../sale as sales { Offer, Sale }
import ../threshold { Threshold }
import ./higher_net_is_better { higher_nets_are_accepted_too }

// Whether a range of prices is all on one side of any commission's target.
pub spec fn is_one_sided(sale: Sale, low: Amount, high: Amount) -> Bool {
  low <= high and not (low < sale.target() <= high)
}

pub proof fn lower_prices_net_no_more(sale: Sale, high: Amount) {
  claim every low: Amount {
    if is_one_sided(sale, low, high) { after_commission(sale, low) <= after_commission(sale, high) }
  } by {
    if low <= high and sale.commission is some(contract) {
      commission.more_leaves_no_less(contract.below_target, low, high)
      commission.more_leaves_no_less(contract.from_target, low, high)
    }
  }
}

pub proof fn higher_offers_are_accepted_too(
  sale: Sale,
  week: Int,
  buyer: Size,
  low: Amount,
  high: Amount,
) {
  claim if is_one_sided(sale, low, high)
      and is_worth_accepting(sale, week, Offer { price: low, buyer }) {
    is_worth_accepting(sale, week, Offer { price: high, buyer })
  }

  lower_prices_net_no_more(sale, high)
  higher_nets_are_accepted_too(
    sale,
    week,
    Offer { price: low, buyer },
    Offer { price: high, buyer },
  )
}

// The report blames a gap on the commission, and rightly: it starts at the target, and each price
// in it nets less than a lower one that's accepted.
pub proof fn gaps_come_of_commission(
  sale: Sale,
  week: Int,
  buyer: Size,
  found: Threshold,
  price: Amount,
) {
  require worth.is_threshold(sale, week, buyer, found)
  claim if found.gap is some(gap) {
    sale.commission is some(contract)
      and found.lowest < contract.target
      and gap.first == contract.target
  }

  claim if found.gap is some(gap) and gap.first <= price <= gap.last {
    after_commission(sale, price) < after_commission(sale, found.lowest)
  }

  higher_nets_are_accepted_too(
    sale,
    week,
    Offer { price: found.lowest, buyer },
    Offer { price, buyer },
  )
}
