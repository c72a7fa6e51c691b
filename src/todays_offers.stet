// Chooses among the offers in hand: which is best to accept, and which is best to keep open.
import ./definitions/worth
import ./plan as plans { Plan }
import ./proofs/higher_net_is_better { is_a_raise, more_is_better_to_have, nets_no_more }
import ./sale as sales { Offer, Sale }
import ./standing { best_to_accept_first }

// Today's offers, starting with the one that's worth most to accept.
pub fn listed_offers(plan: Plan) -> List<Offer> {
  claim worth.is_listed_best_first(plan.sale, result)

  best_to_accept_first(plan, 0, plan.sale.offers)
}

// The one of these offers to keep open, if the owner waits today.
pub fn offer_to_keep(plan: Plan, offers: [Offer]) -> Offer {
  require not offers.is_empty()
  claim worth.is_best_to_keep(plan.sale, offers, result)

  var best: Size = 0, most = plan.waiting(0, offers[0])
  for at in 1..offers.size {
    invariant best < at and most.value() == worth.waiting(plan.sale, 0, offers[best])

    waiting = plan.waiting(0, offers[at])
    if waiting.compare(most) > 0 {
      best = at
      most = waiting
    }
  }

  offers[best]
}

// For each buyer, the best of the other buyers' offers to keep open, if there are any.
pub fn find_rivals(plan: Plan) -> List<Offer?> {
  claim every buyer, rival in result { is_rival(plan.sale, buyer, rival) }

  offers = highest_net_per_buyer(plan.sale)
  prove every offer in plan.sale.offers {
    every top in offers {
      if is_a_raise(plan.sale, offer, top) {
        worth.waiting(plan.sale, 0, offer) <= worth.waiting(plan.sale, 0, top)
      }
    }
  } by {
    if is_a_raise(plan.sale, offer, top) { more_is_better_to_have(plan.sale, 0, offer, top) }
  }

  kept = offer_to_keep(plan, offers)
  others = offers.filter(offer => offer.buyer != kept.buyer)
  runner_up: Offer? = if others.is_empty() { none } else { offer_to_keep(plan, others) }
  List.filled_by(plan.sale.buyers.size, buyer => if buyer == kept.buyer { runner_up } else { kept })
}

pub spec fn is_rival(sale: Sale, buyer: Int, rival: Offer?) -> Bool {
  kept = rival else return every offer in sale.offers { offer.buyer == buyer }
  sale.offers.has(kept) and kept.buyer != buyer and every offer in sale.offers {
    offer.buyer == buyer or worth.waiting(sale, 0, offer) <= worth.waiting(sale, 0, kept)
  }
}

// Each buyer's offer in hand that nets most. None of their others is better to keep open.
fn highest_net_per_buyer(sale: Sale) -> List<Offer> {
  claim every top in result { sale.offers.has(top) }
  claim every offer in sale.offers {
    any top in result { is_a_raise(sale, offer, top) }
  }

  var by_buyer = Map<Size, Offer>()
  for at, offer in sale.offers {
    invariant every buyer, found in by_buyer { found.buyer == buyer and sale.offers.has(found) }
    invariant every past in sale.offers[..at] {
      by_buyer.get(past.buyer) is some(found) and nets_no_more(sale, past, found)
    }

    edit top = by_buyer.get_or_insert(offer.buyer, offer)
    if sale.after_commission(offer.price) > sale.after_commission(top.price) { top = offer }
  }

  by_buyer.values()
}
