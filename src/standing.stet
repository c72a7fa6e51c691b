// Orders offers by which is better to accept. Today's are listed in this order, and it breaks the
// ties in meeting.stet.
import big { Integer }
import ./definitions/worth
import ./plan as plans { Plan }
import ./sale as sales { Offer, Sale }

// What makes an offer better to accept in one week. Each Integer is a numerator, over the same
// denominator for all of that week's offers.
pub data Standing {
  offer: Offer,
  // The worth of accepting it, or none if it's too late.
  accepting: Integer?,
  // Its buyer's chance of a collapse.
  risk: Integer,
}

pub spec fn Standing.is_right(self, sale: Sale, week: Int) -> Bool {
  @risk.value() == worth.hits(worth.terms(sale, @offer).collapse_chance)
    and (@accepting is not none) == worth.is_in_time(sale, week, @offer)
    and if @accepting is some(accepting) {
      accepting.value() == worth.accepting(sale, week, @offer)
    } else {
      true
    }
}

pub fn Standing.new(plan: Plan, week: Size, offer: Offer) -> Standing {
  claim result.offer == offer
    and offer.buyer < plan.sale.buyers.size
    and result.is_right(plan.sale, week)

  Standing {
    offer,
    accepting: if plan.sale.is_in_time(week, offer) { plan.accepting(week, offer) } else { none },
    risk: plan.sale.buyer_of(offer).collapse_chance.numerator,
  }
}

pub fn Standing.is_better_to_accept(self, other: Standing) -> Bool {
  by_accepting = match (@accepting, other.accepting) {
    (some(mine), some(theirs)) => mine.compare(theirs)
    (some(_), none) => 1
    (none, some(_)) => -1
    (none, none) => 0
  }

  if by_accepting != 0 { return by_accepting > 0 }
  by_risk = @risk.compare(other.risk)
  if by_risk != 0 { return by_risk < 0 }
  if @offer.price != other.offer.price { return @offer.price > other.offer.price }
  @offer.buyer < other.offer.buyer
}

pub fn best_to_accept_first(plan: Plan, week: Size, offers: [Offer]) -> List<Offer> {
  claim is_permutation(result, offers)
  claim result.sorted((one, other) => worth.is_better_to_accept(plan.sale, week, one, other))
  claim every offer in result { offer.buyer < plan.sale.buyers.size }

  var standings = offers.map(offer => Standing(plan, week, offer))
  prove standings.map(entry => entry.offer) == offers
  standings.sort_with((one, other) => one.is_better_to_accept(other))
  prove every entry in standings { entry.is_right(plan.sale, week) }
  standings.map(entry => entry.offer)
}
