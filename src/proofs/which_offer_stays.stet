// Proves that no two offers tie when they meet, and that of one buyer's, the one that stays is the
// better to accept. None of this runs.
import ../definitions/worth { after_commission, is_better_to_accept, may_close, outranks }
import ../sale as sales { Offer, Sale }
import ./higher_net_is_better {
  is_no_better, more_is_better_to_accept, more_is_better_to_have, nets_no_more,
}

// Only two offers that are the same can tie.
pub proof fn just_one_stays(sale: Sale, week: Int, one: Offer, other: Offer) {
  claim outranks(sale, week, one, other) == (one != other and not outranks(sale, week, other, one))
}

pub proof fn higher_net_stays(sale: Sale, week: Int, one: Offer, other: Offer) {
  require one.buyer == other.buyer
  claim outranks(sale, week, one, other) == {
    more_net = after_commission(sale, one.price) - after_commission(sale, other.price)
    if more_net != 0 and may_close(sale, week, one) {
      more_net > 0
    } else {
      one.price > other.price
    }
  }

  (low, high) = if nets_no_more(sale, one, other) { (one, other) } else { (other, one) }
  more_is_better_to_have(sale, week, low, high)

  // If they net the same, or neither can close, they're worth the same.
  if is_no_better(sale, week, high, low) { more_is_better_to_have(sale, week, high, low) }
  more_is_better_to_accept(sale, week, low, high)
}

pub proof fn better_to_accept_stays(sale: Sale, week: Int, one: Offer, other: Offer) {
  claim if one.buyer == other.buyer {
    outranks(sale, week, one, other) == is_better_to_accept(sale, week, one, other)
  }

  if one.buyer == other.buyer {
    higher_net_stays(sale, week, one, other)
    (low, high) = if nets_no_more(sale, one, other) { (one, other) } else { (other, one) }
    more_is_better_to_accept(sale, week, low, high)
  }
}
