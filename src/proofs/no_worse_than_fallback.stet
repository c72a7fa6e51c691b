// Proves that the advice is never worth less than the fallback. None of this runs.
import ../definitions/worth {
  best, collapse_total, facing, hits, last_week, misses, on_the_table, out_of, scale, waiting,
}
import ../odds { weight_of }
import ../sale as sales { Offer, Sale }
import ./arithmetic { scaling_keeps_order }

// Whichever choice is advised, it's worth no less than sitting still until the fallback.
pub proof fn advice_is_no_worse_than_fallback(sale: Sale, week: Int, offer: Offer?) {
  require 0 <= week <= last_week(sale)
  decreases (last_week(sale) - week, 0)
  claim best(sale, week, offer) >= sitting_still(sale, week)

  if week < last_week(sale) {
    next = sale.weeks[week]
    count = next.offers.branches.size
    facing_is_no_worse_than_fallback(sale, week + 1, offer, count)

    // The same goes for a week in which the offer doesn't return.
    facing_is_no_worse_than_fallback(sale, week + 1, none, count)
    least = next.offers.total.value() * sitting_still(sale, week + 1)
    scaling_keeps_order(hits(next.return_chance), least, facing(sale, week + 1, offer, count))
    scaling_keeps_order(misses(next.return_chance), least, facing(sale, week + 1, none, count))
    scaling_keeps_order(
      collapse_total(sale),
      out_of(next.return_chance) * least,
      waiting(sale, week, offer),
    )
  }
}

// What the fallback nets, over the same denominator as `best`.
pub spec fn sitting_still(sale: Sale, week: Int) -> Int {
  collapse_total(sale) * scale(sale, week) * worth.net_of_fallback(sale)
}

proof fn facing_is_no_worse_than_fallback(sale: Sale, week: Int, returned: Offer?, count: Int) {
  require 1 <= week <= last_week(sale), 0 <= count <= sale.weeks[week - 1].offers.branches.size
  decreases (last_week(sale) - week, 1 + count)
  claim facing(sale, week, returned, count)
    >= weight_of(sale.weeks[week - 1].offers.branches[..count]) * sitting_still(sale, week)

  if count > 0 {
    facing_is_no_worse_than_fallback(sale, week, returned, count - 1)
    offers = sale.weeks[week - 1].offers.branches
    offer = offers[count - 1]
    stays = on_the_table(sale, week, returned, offer.outcome)
    advice_is_no_worse_than_fallback(sale, week, stays)
  }
}
