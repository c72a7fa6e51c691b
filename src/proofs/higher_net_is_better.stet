// Proves that of one buyer's offers, the one that nets more is no worse to accept or to keep open,
// and is worth accepting whenever the other is. None of this runs.
import ../definitions/worth {
  accepting, after_commission, best, collapse_total, facing, hits, is_worth_accepting, last_week,
  may_close, misses, on_the_table, out_of, scale, terms, waiting,
}
import ../odds { weight_of }
import ../sale as sales { Offer, Sale }
import ./arithmetic { scaling_keeps_order }

pub spec fn nets_no_more(sale: Sale, low: Offer, high: Offer) -> Bool {
  after_commission(sale, low.price) <= after_commission(sale, high.price)
}

pub spec fn is_a_raise(sale: Sale, low: Offer, high: Offer) -> Bool {
  low.buyer == high.buyer and nets_no_more(sale, low, high)
}

// Whether `high` is a raise, or `low` is no offer, or they're from one buyer who can't close.
pub spec fn is_no_better(sale: Sale, week: Int, low: Offer?, high: Offer?) -> Bool {
  offer = low else return true
  high is some(other)
    and offer.buyer == other.buyer
    and (nets_no_more(sale, offer, other) or not may_close(sale, week, offer))
}

// How much more accepting is worth at the higher price.
pub spec fn gain(sale: Sale, week: Int, low: Offer, high: Offer) -> Int {
  misses(terms(sale, low).collapse_chance) * scale(sale, week)
    * (after_commission(sale, high.price) - after_commission(sale, low.price))
}

pub proof fn accepting_gains(sale: Sale, week: Int, low: Offer, high: Offer) {
  require low.buyer == high.buyer
  claim accepting(sale, week, high) - accepting(sale, week, low) == gain(sale, week, low, high)
}

pub proof fn more_is_better_to_accept(sale: Sale, week: Int, low: Offer, high: Offer) {
  require is_a_raise(sale, low, high)
  claim accepting(sale, week, low) <= accepting(sale, week, high)
  claim if may_close(sale, week, low) and not nets_no_more(sale, high, low) {
    accepting(sale, week, low) < accepting(sale, week, high)
  }

  accepting_gains(sale, week, low, high)
}

pub proof fn more_is_better_to_have(sale: Sale, week: Int, low: Offer?, high: Offer?) {
  require is_no_better(sale, week, low, high)
  decreases (max(last_week(sale) - week, 0), 0)
  claim best(sale, week, low) <= best(sale, week, high)
  claim waiting(sale, week, low) <= waiting(sale, week, high)

  if low is some(lower) and high is some(higher) and nets_no_more(sale, lower, higher) {
    more_is_better_to_accept(sale, week, lower, higher)
  }

  if 0 <= week < last_week(sale) {
    next = sale.weeks[week]
    count = next.offers.branches.size
    more_is_better_to_face(sale, week + 1, low, high, count)
  }

  scaling_keeps_order(collapse_total(sale), waiting(sale, week, low), waiting(sale, week, high))
}

proof fn more_is_better_to_face(sale: Sale, week: Int, low: Offer?, high: Offer?, count: Int) {
  require is_no_better(sale, week, low, high), 1 <= week <= last_week(sale)
  require 0 <= count <= sale.weeks[week - 1].offers.branches.size
  decreases (max(last_week(sale) - week, 0), 1 + count)
  claim facing(sale, week, low, count) <= facing(sale, week, high, count)

  if count > 0 {
    more_is_better_to_face(sale, week, low, high, count - 1)
    more_is_better_to_have(sale, week, low, high)
  }
}

pub proof fn greater_worth_stays(sale: Sale, week: Int, returned: Offer?, fresh: Offer?) {
  claim best(sale, week, on_the_table(sale, week, returned, fresh))
    == max(best(sale, week, returned), best(sale, week, fresh))

  // Having an offer is never worse than having none.
  more_is_better_to_have(sale, week, none, returned)
  more_is_better_to_have(sale, week, none, fresh)
}

// This isn't obvious when offers can return, since a higher offer then makes waiting better too.
// But a cent more only counts if the deal closes, so waiting never gains more from it than
// accepting does.
pub proof fn higher_nets_are_accepted_too(sale: Sale, week: Int, low: Offer, high: Offer) {
  claim if is_a_raise(sale, low, high) and is_worth_accepting(sale, week, low) {
    is_worth_accepting(sale, week, high)
  }

  if is_a_raise(sale, low, high) {
    accepting_gains(sale, week, low, high)
    waiting_gains_no_more(sale, week, low, high)
  }
}

proof fn waiting_gains_no_more(sale: Sale, week: Int, low: Offer, high: Offer) {
  require is_a_raise(sale, low, high)
  decreases (max(last_week(sale) - week, 0), 0)
  claim collapse_total(sale) * (waiting(sale, week, high) - waiting(sale, week, low))
    <= gain(sale, week, low, high)

  if 0 <= week < last_week(sale) {
    next = sale.weeks[week]
    count = next.offers.branches.size
    facing_gains_no_more(sale, week + 1, low, high, count)
    rise = facing(sale, week + 1, high, count) - facing(sale, week + 1, low, count)
    most = next.offers.total.value() * gain(sale, week + 1, low, high)
    prove rise <= most
    prove waiting(sale, week, high) - waiting(sale, week, low) == hits(next.return_chance) * rise
    scaling_keeps_order(most, hits(next.return_chance), out_of(next.return_chance))
    prove gain(sale, week, low, high) == collapse_total(sale) * (out_of(next.return_chance) * most)
  }
}

proof fn facing_gains_no_more(sale: Sale, week: Int, low: Offer, high: Offer, count: Int) {
  require is_a_raise(sale, low, high), 1 <= week <= last_week(sale)
  require 0 <= count <= sale.weeks[week - 1].offers.branches.size
  decreases (max(last_week(sale) - week, 0), 1 + count)
  claim facing(sale, week, high, count) - facing(sale, week, low, count)
    <= weight_of(sale.weeks[week - 1].offers.branches[..count]) * gain(sale, week, low, high)

  if count > 0 {
    facing_gains_no_more(sale, week, low, high, count - 1)
    offers = sale.weeks[week - 1].offers.branches
    offer = offers[count - 1]
    greater_worth_stays(sale, week, low, offer.outcome)
    greater_worth_stays(sale, week, high, offer.outcome)
    more_is_better_to_accept(sale, week, low, high)
    accepting_gains(sale, week, low, high)
    waiting_gains_no_more(sale, week, low, high)
    prove best(sale, week, high) - best(sale, week, low) <= gain(sale, week, low, high)
  }
}
