// What follows from the way that worth.stet ranks offers when they meet. None of this runs.
import ../definitions/worth {
  accepting, after_commission, best, collapse_total, facing, is_best_to_keep, is_better_to_accept,
  is_in_time, is_ranking, last_week, may_close, on_the_table, outranks, waiting,
}
import ../sale as sales { Offer, Sale }
import ./consequences { scaling_keeps_order }

// Only two offers that are the same can tie.
pub proof fn just_one_stays(sale: Sale, week: Int, one: Offer, other: Offer) {
  claim outranks(sale, week, one, other) == (one != other and not outranks(sale, week, other, one))
}

pub proof fn greater_worth_stays(sale: Sale, week: Int, returned: Offer?, fresh: Offer?) {
  claim best(sale, week, on_the_table(sale, week, returned, fresh))
    == max(best(sale, week, returned), best(sale, week, fresh))

  // Having an offer is never worse than having none.
  more_is_better_to_have(sale, week, none, returned)
  more_is_better_to_have(sale, week, none, fresh)
}

pub proof fn higher_net_stays(sale: Sale, week: Int, one: Offer, other: Offer) {
  require one.buyer == other.buyer
  claim outranks(sale, week, one, other) == {
    more_net = after_commission(sale, one.price) - after_commission(sale, other.price)
    if more_net != 0 and may_close(sale, week, one) {
      more_net > 0
    } else {
      one.price > other.price
    }
  }

  (low, high) = if nets_no_more(sale, one, other) { (one, other) } else { (other, one) }
  more_is_better_to_have(sale, week, low, high)

  // If they net the same, or neither can close, they're worth the same.
  if is_no_better(sale, week, high, low) { more_is_better_to_have(sale, week, high, low) }
  more_is_better_to_accept(sale, week, low, high)
}

pub proof fn better_to_accept_stays(sale: Sale, week: Int, one: Offer, other: Offer) {
  claim if one.buyer == other.buyer {
    outranks(sale, week, one, other) == is_better_to_accept(sale, week, one, other)
  }

  if one.buyer == other.buyer {
    higher_net_stays(sale, week, one, other)
    (low, high) = if nets_no_more(sale, one, other) { (one, other) } else { (other, one) }
    more_is_better_to_accept(sale, week, low, high)
  }
}

// Today's offer can always be accepted, since one of those in hand can.
pub proof fn first_is_in_time(sale: Sale, ranked: [Offer]) {
  require is_ranking(sale, ranked)
  claim ranked.size > 0 and is_in_time(sale, 0, ranked[0])
}

// The owner is never told to keep open an offer that's already too late.
pub proof fn kept_is_in_time(sale: Sale, ranked: [Offer], kept: Offer) {
  require is_ranking(sale, ranked), is_best_to_keep(sale, ranked, kept)
  claim is_in_time(sale, 0, kept)

  first_is_in_time(sale, ranked)
  if not is_in_time(sale, 0, kept) {
    late_offers_add_nothing(sale, 0, kept)
    more_is_better_to_have(sale, 0, none, ranked[0])
  }
}

pub proof fn late_offers_add_nothing(sale: Sale, week: Int, late: Offer) {
  require not is_in_time(sale, week, late), 0 <= week <= last_week(sale)
  decreases (last_week(sale) - week, 0)
  claim best(sale, week, late) == best(sale, week, none)

  if week < last_week(sale) {
    late_returns_add_nothing(sale, week + 1, late, sale.weeks[week].offers.branches.size)
  }
}

proof fn late_returns_add_nothing(sale: Sale, week: Int, late: Offer, count: Int) {
  require not is_in_time(sale, week, late), 1 <= week <= last_week(sale)
  require 0 <= count <= sale.weeks[week - 1].offers.branches.size
  decreases (last_week(sale) - week, 1 + count)
  claim facing(sale, week, late, count) == facing(sale, week, none, count)

  if count > 0 {
    late_returns_add_nothing(sale, week, late, count - 1)
    fresh = sale.weeks[week - 1].offers.branches[count - 1].outcome
    late_offers_add_nothing(sale, week, late)
    greater_worth_stays(sale, week, late, fresh)
  }
}

pub spec fn nets_no_more(sale: Sale, low: Offer, high: Offer) -> Bool {
  after_commission(sale, low.price) <= after_commission(sale, high.price)
}

pub spec fn is_no_better(sale: Sale, week: Int, low: Offer?, high: Offer?) -> Bool {
  offer = low else return true
  high is some(other)
    and offer.buyer == other.buyer
    and (nets_no_more(sale, offer, other) or not may_close(sale, week, offer))
}

pub proof fn more_is_better_to_accept(sale: Sale, week: Int, low: Offer, high: Offer) {
  require low.buyer == high.buyer, nets_no_more(sale, low, high)
  claim accepting(sale, week, low) <= accepting(sale, week, high)
  claim if may_close(sale, week, low) and not nets_no_more(sale, high, low) {
    accepting(sale, week, low) < accepting(sale, week, high)
  }

  consequences.accepting_gains(sale, week, low, high)
}

pub proof fn more_is_better_to_have(sale: Sale, week: Int, low: Offer?, high: Offer?) {
  require is_no_better(sale, week, low, high)
  decreases (max(last_week(sale) - week, 0), 0)
  claim best(sale, week, low) <= best(sale, week, high)
  claim waiting(sale, week, low) <= waiting(sale, week, high)

  if low is some(lower) and high is some(higher) and nets_no_more(sale, lower, higher) {
    more_is_better_to_accept(sale, week, lower, higher)
  }

  if 0 <= week < last_week(sale) {
    next = sale.weeks[week]
    count = next.offers.branches.size
    more_is_better_to_face(sale, week + 1, low, high, count)
  }

  scaling_keeps_order(collapse_total(sale), waiting(sale, week, low), waiting(sale, week, high))
}

proof fn more_is_better_to_face(sale: Sale, week: Int, low: Offer?, high: Offer?, count: Int) {
  require is_no_better(sale, week, low, high), 1 <= week <= last_week(sale)
  require 0 <= count <= sale.weeks[week - 1].offers.branches.size
  decreases (max(last_week(sale) - week, 0), 1 + count)
  claim facing(sale, week, low, count) <= facing(sale, week, high, count)

  if count > 0 {
    more_is_better_to_face(sale, week, low, high, count - 1)
    more_is_better_to_have(sale, week, low, high)
  }
}
