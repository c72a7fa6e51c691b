// Decides which of two offers is better to accept, and which stays when they meet.
import big { Integer }
import ./definitions/worth
import ./sale as sales { Offer, Sale }

// What makes an offer better to accept in one week. Each Integer is a numerator, over the same
// denominator for all of that week's offers.
pub data Standing {
  offer: Offer,
  // The worth of accepting it, or none if it's too late.
  accepting: Integer?,
  // Its buyer's chance of a collapse.
  risk: Integer,
}

pub spec fn Standing.is_right(self, sale: Sale, week: Int) -> Bool {
  @risk.value() == worth.hits(worth.terms(sale, @offer).collapse_chance)
    and (@accepting is not none) == worth.is_in_time(sale, week, @offer)
    and if @accepting is some(accepting) {
      accepting.value() == worth.accepting(sale, week, @offer)
    } else {
      true
    }
}

pub fn Standing.is_better_to_accept(self, other: Standing) -> Bool {
  by_accepting = match (@accepting, other.accepting) {
    (some(mine), some(theirs)) => mine.compare(theirs)
    (some(_), none) => 1
    (none, some(_)) => -1
    (none, none) => 0
  }

  if by_accepting != 0 { return by_accepting > 0 }
  by_risk = @risk.compare(other.risk)
  if by_risk != 0 { return by_risk < 0 }
  if @offer.price != other.offer.price { return @offer.price > other.offer.price }
  @offer.buyer < other.offer.buyer
}

// An offer that meets others. Its worth is none if they're all from one buyer.
pub data Contender { worth: Integer?, standing: Standing }

pub spec fn Contender.is_right(self, sale: Sale, week: Int) -> Bool {
  @standing.is_right(sale, week) and match @worth {
    some(best) => sale.buyers.size > 1 and best.value() == worth.best(sale, week, @standing.offer)
    none => sale.buyers.size == 1 and @standing.offer.buyer == sales.usual
  }
}

pub fn Contender.outranks(self, other: Contender) -> Bool {
  if @worth is some(mine) and other.worth is some(theirs) {
    by_worth = mine.compare(theirs)
    if by_worth != 0 { return by_worth > 0 }
  }

  @standing.is_better_to_accept(other.standing)
}
