// What follows from the definitions in worth.stet. None of this runs.
import ../commission
import ../definitions/worth {
  accepting, after_commission, best, collapse_total, facing, hits, is_worth_accepting, last_week,
  misses, on_the_table, out_of, scale, terms, waiting,
}
import ../money { Amount }
import ../odds { weight_of }
import ../sale as sales { Offer, Sale }
import ../threshold { Threshold }
import ./ranking

// Unless the agent gives it a chance of returning, a refused offer is as good as no offer.
pub proof fn refused_offers_are_gone(sale: Sale, week: Int, refused: Offer) {
  claim if sale.weeks.get(week) is some(next) and hits(next.return_chance) == 0 {
    waiting(sale, week, refused) == waiting(sale, week, none)
  }
}

// Whether a range of prices is all on one side of any commission's target.
pub spec fn is_one_sided(sale: Sale, low: Amount, high: Amount) -> Bool {
  low <= high and not (low < sale.target() <= high)
}

pub proof fn lower_prices_net_no_more(sale: Sale, high: Amount) {
  claim every low: Amount {
    if is_one_sided(sale, low, high) { after_commission(sale, low) <= after_commission(sale, high) }
  } by {
    if low <= high and sale.commission is some(contract) {
      commission.more_leaves_no_less(contract.below_target, low, high)
      commission.more_leaves_no_less(contract.from_target, low, high)
    }
  }
}

pub proof fn higher_offers_are_accepted_too(
  sale: Sale,
  week: Int,
  buyer: Size,
  low: Amount,
  high: Amount,
) {
  claim if is_one_sided(sale, low, high)
      and is_worth_accepting(sale, week, Offer { price: low, buyer }) {
    is_worth_accepting(sale, week, Offer { price: high, buyer })
  }

  lower_prices_net_no_more(sale, high)
  higher_nets_are_accepted_too(
    sale,
    week,
    Offer { price: low, buyer },
    Offer { price: high, buyer },
  )
}

// The report blames a gap on the commission, and rightly: it starts at the target, and each price
// in it nets less than a lower one that's accepted.
pub proof fn gaps_come_of_commission(
  sale: Sale,
  week: Int,
  buyer: Size,
  found: Threshold,
  price: Amount,
) {
  require worth.is_threshold(sale, week, buyer, found)
  claim if found.gap is some(gap) {
    sale.commission is some(contract)
      and found.lowest < contract.target
      and gap.first == contract.target
  }

  claim if found.gap is some(gap) and gap.first <= price <= gap.last {
    after_commission(sale, price) < after_commission(sale, found.lowest)
  }

  higher_nets_are_accepted_too(
    sale,
    week,
    Offer { price: found.lowest, buyer },
    Offer { price, buyer },
  )
}

pub proof fn no_contract_costs_nothing(sale: Sale, price: Amount) {
  claim if sale.commission is none { after_commission(sale, price) == price.units }
}

// This isn't obvious when offers can return, since a higher offer then makes waiting better too.
// But a cent more only counts if the deal closes, so waiting never gains more from it than
// accepting does.
pub proof fn higher_nets_are_accepted_too(sale: Sale, week: Int, low: Offer, high: Offer) {
  claim if is_a_raise(sale, low, high) and is_worth_accepting(sale, week, low) {
    is_worth_accepting(sale, week, high)
  }

  if is_a_raise(sale, low, high) {
    accepting_gains(sale, week, low, high)
    waiting_gains_no_more(sale, week, low, high)
  }
}

pub spec fn is_a_raise(sale: Sale, low: Offer, high: Offer) -> Bool {
  low.buyer == high.buyer and ranking.nets_no_more(sale, low, high)
}

// How much more accepting is worth at the higher price.
pub spec fn gain(sale: Sale, week: Int, low: Offer, high: Offer) -> Int {
  misses(terms(sale, low).collapse_chance) * scale(sale, week)
    * (after_commission(sale, high.price) - after_commission(sale, low.price))
}

pub proof fn accepting_gains(sale: Sale, week: Int, low: Offer, high: Offer) {
  require low.buyer == high.buyer
  claim accepting(sale, week, high) - accepting(sale, week, low) == gain(sale, week, low, high)
}

proof fn waiting_gains_no_more(sale: Sale, week: Int, low: Offer, high: Offer) {
  require is_a_raise(sale, low, high)
  decreases (max(last_week(sale) - week, 0), 0)
  claim collapse_total(sale) * (waiting(sale, week, high) - waiting(sale, week, low))
    <= gain(sale, week, low, high)

  if 0 <= week < last_week(sale) {
    next = sale.weeks[week]
    count = next.offers.branches.size
    facing_gains_no_more(sale, week + 1, low, high, count)
    rise = facing(sale, week + 1, high, count) - facing(sale, week + 1, low, count)
    most = next.offers.total.value() * gain(sale, week + 1, low, high)
    prove rise <= most
    prove waiting(sale, week, high) - waiting(sale, week, low) == hits(next.return_chance) * rise
    scaling_keeps_order(most, hits(next.return_chance), out_of(next.return_chance))
    prove gain(sale, week, low, high) == collapse_total(sale) * (out_of(next.return_chance) * most)
  }
}

proof fn facing_gains_no_more(sale: Sale, week: Int, low: Offer, high: Offer, count: Int) {
  require is_a_raise(sale, low, high), 1 <= week <= last_week(sale)
  require 0 <= count <= sale.weeks[week - 1].offers.branches.size
  decreases (max(last_week(sale) - week, 0), 1 + count)
  claim facing(sale, week, high, count) - facing(sale, week, low, count)
    <= weight_of(sale.weeks[week - 1].offers.branches[..count]) * gain(sale, week, low, high)

  if count > 0 {
    facing_gains_no_more(sale, week, low, high, count - 1)
    offers = sale.weeks[week - 1].offers.branches
    offer = offers[count - 1]
    ranking.greater_worth_stays(sale, week, low, offer.outcome)
    ranking.greater_worth_stays(sale, week, high, offer.outcome)
    ranking.more_is_better_to_accept(sale, week, low, high)
    accepting_gains(sale, week, low, high)
    waiting_gains_no_more(sale, week, low, high)
    prove best(sale, week, high) - best(sale, week, low) <= gain(sale, week, low, high)
  }
}

// Whichever choice is advised, it's worth no less than sitting still until the fallback.
pub proof fn advice_is_no_worse_than_fallback(sale: Sale, week: Int, offer: Offer?) {
  require 0 <= week <= last_week(sale)
  decreases (last_week(sale) - week, 0)
  claim best(sale, week, offer) >= sitting_still(sale, week)

  if week < last_week(sale) {
    next = sale.weeks[week]
    count = next.offers.branches.size
    facing_is_no_worse_than_fallback(sale, week + 1, offer, count)

    // The same goes for a week in which the offer doesn't return.
    facing_is_no_worse_than_fallback(sale, week + 1, none, count)
    least = next.offers.total.value() * sitting_still(sale, week + 1)
    scaling_keeps_order(hits(next.return_chance), least, facing(sale, week + 1, offer, count))
    scaling_keeps_order(misses(next.return_chance), least, facing(sale, week + 1, none, count))
    scaling_keeps_order(
      collapse_total(sale),
      out_of(next.return_chance) * least,
      waiting(sale, week, offer),
    )
  }
}

// What the fallback nets, over the same denominator as `best`.
pub spec fn sitting_still(sale: Sale, week: Int) -> Int {
  collapse_total(sale) * scale(sale, week) * worth.net_of_fallback(sale)
}

proof fn facing_is_no_worse_than_fallback(sale: Sale, week: Int, returned: Offer?, count: Int) {
  require 1 <= week <= last_week(sale), 0 <= count <= sale.weeks[week - 1].offers.branches.size
  decreases (last_week(sale) - week, 1 + count)
  claim facing(sale, week, returned, count)
    >= weight_of(sale.weeks[week - 1].offers.branches[..count]) * sitting_still(sale, week)

  if count > 0 {
    facing_is_no_worse_than_fallback(sale, week, returned, count - 1)
    offers = sale.weeks[week - 1].offers.branches
    offer = offers[count - 1]
    highest = on_the_table(sale, week, returned, offer.outcome)
    advice_is_no_worse_than_fallback(sale, week, highest)
  }
}

pub proof fn scaling_keeps_order(factor: Int, small: Int, large: Int) {
  require factor >= 0, small <= large
  claim factor * small <= factor * large
}
