// Proves that a price that nothing can beat, after commission, is always worth accepting if there's
// only one buyer, so that every week then has a threshold. None of this runs.
//
// Waiting can at best lead to accepting that price later. That's never worth more than accepting it
// now, since costs only grow, and a later collapse leaves fewer weeks to find another buyer.
import ../definitions/worth {
  accepting, after_commission, best, collapse_total, facing, growth, hits, is_worth_accepting,
  last_week, misses, net_of_deal, on_the_table, out_of, restarting, scale, terms, waiting,
}
import ../money { Amount }
import ../odds { weight_of }
import ../sale as sales { Offer, Sale, nothing_beats }
import ./arithmetic { gambles_keep_order, growth_splits, scaling_keeps_order }
import ./higher_net_is_better { greater_worth_stays, more_is_better_to_accept }
import ./higher_price_is_accepted { lower_prices_net_no_more }
import ./late_offers_add_nothing { late_offers_add_nothing }

pub proof fn is_always_worth_accepting(sale: Sale, week: Int, top: Offer) {
  require is_unbeatable(sale, top), 0 <= week <= last_week(sale)
  claim is_worth_accepting(sale, week, top)

  nothing_is_better(sale, week, top, top)

  // An offer in hand could only be another buyer's if they weren't listed, and so couldn't close.
  nothing_is_better(sale, 0, none, top)
  prove every other in sale.offers {
    other.buyer == top.buyer or best(sale, 0, other) == best(sale, 0, none)
  } by {
    if other.buyer != top.buyer { late_offers_add_nothing(sale, 0, other) }
  }
}

pub spec fn is_unbeatable(sale: Sale, top: Offer) -> Bool {
  sale.buyers.size == 1
    and top.buyer == sales.usual
    and after_commission(sale, sale.fallback) <= after_commission(sale, top.price)
    and every week in sale.weeks {
      every offer in week.offers.branches { is_no_higher(sale, offer.outcome, top) }
    }
}

pub spec fn is_no_higher(sale: Sale, offer: Offer?, top: Offer) -> Bool {
  held = offer else return true
  after_commission(sale, held.price) <= after_commission(sale, top.price)
}

// Unless a commission has a target, the highest price is the one that nets most.
pub proof fn highest_is_unbeatable(sale: Sale, top: Offer) {
  require sale.buyers.size == 1, top.buyer == sales.usual, nothing_beats(sale, top.price)
  require sale.target() == 0
  claim is_unbeatable(sale, top)

  lower_prices_net_no_more(sale, top.price)
}

// Of all the prices that can be written, it's the last on one side of the target that nets most.
pub spec fn best_possible_offer(sale: Sale) -> Offer {
  below: Amount = if sale.target() > 0 { sale.target() - 0.01 } else { 0 }
  is_better = after_commission(sale, below) > after_commission(sale, money.max_amount)
  Offer { price: if is_better { below } else { money.max_amount }, buyer: sales.usual }
}

pub proof fn some_price_is_worth_accepting(sale: Sale, week: Int) {
  require sale.buyers.size == 1, 0 <= week <= last_week(sale)
  claim is_worth_accepting(sale, week, best_possible_offer(sale))

  lower_prices_net_no_more(sale, money.max_amount)
  if sale.target() > 0 { lower_prices_net_no_more(sale, sale.target() - 0.01) }
  is_always_worth_accepting(sale, week, best_possible_offer(sale))
}

proof fn nothing_is_better(sale: Sale, week: Int, offer: Offer?, top: Offer) {
  require is_unbeatable(sale, top), 0 <= week <= last_week(sale), is_no_higher(sale, offer, top)
  decreases (last_week(sale) - week, 0)
  claim best(sale, week, offer) <= accepting(sale, week, top)

  collapse = terms(sale, top).collapse_chance
  if offer is some(held) and held.buyer == top.buyer {
    more_is_better_to_accept(sale, week, held, top)
  }

  if week < last_week(sale) {
    next = sale.weeks[week]
    count = next.offers.branches.size

    // Next week brings nothing better, whether or not this offer returns.
    facing_is_no_better(sale, week + 1, offer, top, count)
    facing_is_no_better(sale, week + 1, none, top, count)
    most = next.offers.total.value() * accepting(sale, week + 1, top)
    scaling_keeps_order(hits(next.return_chance), facing(sale, week + 1, offer, count), most)
    scaling_keeps_order(misses(next.return_chance), facing(sale, week + 1, none, count), most)
    scaling_keeps_order(
      out_of(collapse),
      waiting(sale, week, offer),
      out_of(next.return_chance) * most,
    )
    sooner_is_better_to_accept(sale, week, top)
  } else {
    scaling_keeps_order(
      misses(collapse),
      after_commission(sale, sale.fallback),
      after_commission(sale, top.price),
    )
  }
}

proof fn facing_is_no_better(sale: Sale, week: Int, returned: Offer?, top: Offer, count: Int) {
  require is_unbeatable(sale, top), 1 <= week <= last_week(sale), is_no_higher(sale, returned, top)
  require 0 <= count <= sale.weeks[week - 1].offers.branches.size
  decreases (last_week(sale) - week, 1 + count)
  claim facing(sale, week, returned, count)
    <= weight_of(sale.weeks[week - 1].offers.branches[..count]) * accepting(sale, week, top)

  if count > 0 {
    facing_is_no_better(sale, week, returned, top, count - 1)
    offer = sale.weeks[week - 1].offers.branches[count - 1]
    stays = on_the_table(sale, week, returned, offer.outcome)
    nothing_is_better(sale, week, stays, top)
  }
}

proof fn sooner_is_better_to_accept(sale: Sale, week: Int, offer: Offer) {
  require 0 <= week < last_week(sale), worth.is_in_time(sale, week + 1, offer)
  claim growth(sale, week, week + 1) * accepting(sale, week + 1, offer)
    <= accepting(sale, week, offer)

  lost_weeks = terms(sale, offer).lost_weeks
  step = growth(sale, week, week + 1)
  net = net_of_deal(sale, week, offer)
  later_net = net_of_deal(sale, week + 1, offer)
  prove later_net <= net
  growth_splits(sale, week, week + 1, last_week(sale))
  sooner_is_better_to_restart(sale, week, lost_weeks)
  gambles_keep_order(
    terms(sale, offer).collapse_chance,
    step,
    (restarting(sale, week + 1, lost_weeks), scale(sale, week + 1) * later_net),
    (restarting(sale, week, lost_weeks), scale(sale, week) * net),
  )
}

proof fn sooner_is_better_to_restart(sale: Sale, week: Int, lost_weeks: Size) {
  require 0 <= week < last_week(sale)
  claim growth(sale, week, week + 1) * restarting(sale, week + 1, lost_weeks)
    <= restarting(sale, week, lost_weeks)

  back = week + lost_weeks
  if back < last_week(sale) {
    growth_splits(sale, week, week + 1, back + 1)
    growth_splits(sale, week, back, back + 1)
    more_weeks_are_better(sale, back)
    scaling_keeps_order(
      growth(sale, week, back),
      growth(sale, back, back + 1) * waiting(sale, back + 1, none),
      waiting(sale, back, none),
    )
  }
}

// The owner could always refuse whatever the extra week brings.
proof fn more_weeks_are_better(sale: Sale, week: Int) {
  require 0 <= week < last_week(sale)
  claim growth(sale, week, week + 1) * waiting(sale, week + 1, none) <= waiting(sale, week, none)

  next = sale.weeks[week]
  count = next.offers.branches.size
  facing_is_no_worse_than_none(sale, week + 1, count)
  scaling_keeps_order(
    out_of(next.return_chance),
    next.offers.total.value() * best(sale, week + 1, none),
    facing(sale, week + 1, none, count),
  )
  prove growth(sale, week, week + 1)
    == out_of(next.return_chance) * next.offers.total.value() * collapse_total(sale)
}

proof fn facing_is_no_worse_than_none(sale: Sale, week: Int, count: Int) {
  require 1 <= week <= last_week(sale), 0 <= count <= sale.weeks[week - 1].offers.branches.size
  decreases count
  claim weight_of(sale.weeks[week - 1].offers.branches[..count]) * best(sale, week, none)
    <= facing(sale, week, none, count)

  if count > 0 {
    facing_is_no_worse_than_none(sale, week, count - 1)
    offer = sale.weeks[week - 1].offers.branches[count - 1]
    greater_worth_stays(sale, week, none, offer.outcome)
  }
}
