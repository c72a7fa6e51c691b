// Proves that an offer that's too late to close is as good as none, and is never today's offer or
// the one to keep open. None of this runs.
import ../definitions/worth {
  best, facing, is_best_to_keep, is_in_time, is_listed_best_first, last_week,
}
import ../sale as sales { Offer, Sale }
import ./higher_net_is_better { greater_worth_stays, more_is_better_to_have }

pub proof fn late_offers_add_nothing(sale: Sale, week: Int, late: Offer) {
  require not is_in_time(sale, week, late), 0 <= week <= last_week(sale)
  decreases (last_week(sale) - week, 0)
  claim best(sale, week, late) == best(sale, week, none)

  if week < last_week(sale) {
    late_returns_add_nothing(sale, week + 1, late, sale.weeks[week].offers.branches.size)
  }
}

proof fn late_returns_add_nothing(sale: Sale, week: Int, late: Offer, count: Int) {
  require not is_in_time(sale, week, late), 1 <= week <= last_week(sale)
  require 0 <= count <= sale.weeks[week - 1].offers.branches.size
  decreases (last_week(sale) - week, 1 + count)
  claim facing(sale, week, late, count) == facing(sale, week, none, count)

  if count > 0 {
    late_returns_add_nothing(sale, week, late, count - 1)
    fresh = sale.weeks[week - 1].offers.branches[count - 1].outcome
    late_offers_add_nothing(sale, week, late)
    greater_worth_stays(sale, week, late, fresh)
  }
}

// Today's offer can always be accepted, since one of those in hand can.
pub proof fn first_is_in_time(sale: Sale, listed: [Offer]) {
  require is_listed_best_first(sale, listed)
  claim listed.size > 0 and is_in_time(sale, 0, listed[0])
}

// The owner is never told to keep open an offer that's already too late.
pub proof fn kept_is_in_time(sale: Sale, listed: [Offer], kept: Offer) {
  require is_listed_best_first(sale, listed), is_best_to_keep(sale, listed, kept)
  claim is_in_time(sale, 0, kept)

  first_is_in_time(sale, listed)
  if not is_in_time(sale, 0, kept) {
    late_offers_add_nothing(sale, 0, kept)
    more_is_better_to_have(sale, 0, none, listed[0])
  }
}
