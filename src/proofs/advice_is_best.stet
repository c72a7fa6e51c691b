// Proves that no choice about today's offers beats the advice, and that the advice agrees with
// today's thresholds. None of this runs.
import ../definitions/worth {
  accepting, beats_waiting, collapse_total, is_best_to_keep, is_better_to_accept, is_in_time,
  is_listed_best_first, is_worth_accepting, outranks, waiting,
}
import ../sale as sales { Offer, Sale }
import ./higher_net_is_better {
  higher_nets_are_accepted_too, is_a_raise, more_is_better_to_accept, more_is_better_to_have,
  nets_no_more,
}
import ./late_offers_add_nothing { first_is_in_time }

// What Figures.new claims of the list of today's offers, and of the one that's kept open.
pub spec fn are_weighed(sale: Sale, listed: [Offer], kept: Offer) -> Bool {
  is_listed_best_first(sale, listed) and is_best_to_keep(sale, listed, kept)
}

// What the recommended choice is worth, over the same denominator as accepting.
pub spec fn worth_of_advice(sale: Sale, first: Offer, kept: Offer) -> Int {
  if beats_waiting(sale, 0, first, kept) { accepting(sale, 0, first) } else { refusing(sale, kept) }
}

pub spec fn refusing(sale: Sale, may_return: Offer?) -> Int {
  collapse_total(sale) * waiting(sale, 0, may_return)
}

pub proof fn no_offer_beats_a_column(sale: Sale, listed: [Offer], kept: Offer) {
  require are_weighed(sale, listed, kept)
  claim sale.offers.has(listed[0]) and sale.offers.has(kept)
  claim every offer in sale.offers { waiting(sale, 0, offer) <= waiting(sale, 0, kept) }
  claim every offer in sale.offers {
    not is_in_time(sale, 0, offer) or accepting(sale, 0, offer) <= accepting(sale, 0, listed[0])
  }

  prove every offer in sale.offers { not is_better_to_accept(sale, 0, offer, listed[0]) }
}

// The advice is to accept exactly when some offer in hand is worth accepting, and then the first
// is.
pub proof fn advice_follows_thresholds(sale: Sale, listed: [Offer], kept: Offer) {
  require are_weighed(sale, listed, kept)
  claim beats_waiting(sale, 0, listed[0], kept) == is_worth_accepting(sale, 0, listed[0])
  claim every offer in sale.offers {
    if is_worth_accepting(sale, 0, offer) { is_worth_accepting(sale, 0, listed[0]) }
  }

  first_is_in_time(sale, listed)
  no_offer_beats_a_column(sale, listed, kept)
  prove every offer in sale.offers {
    if is_worth_accepting(sale, 0, offer) { beats_waiting(sale, 0, listed[0], kept) }
  } by {
    // A threshold leaves out its own buyer's offers. But one that nets more is worth accepting too,
    // and one that doesn't is no better to keep.
    higher_nets_are_accepted_too(sale, 0, offer, kept)
    if is_a_raise(sale, kept, offer) { more_is_better_to_have(sale, 0, kept, offer) }
  }
}

// Neither accepting any offer beats the advice, nor refusing them all, whichever one may return.
pub proof fn no_choice_beats_the_advice(sale: Sale, listed: [Offer], kept: Offer, offer: Offer) {
  require are_weighed(sale, listed, kept), sale.offers.has(offer)
  claim if is_in_time(sale, 0, offer) {
    worth_of_advice(sale, listed[0], kept) >= accepting(sale, 0, offer)
  }

  claim worth_of_advice(sale, listed[0], kept) >= max(refusing(sale, offer), refusing(sale, none))

  first_is_in_time(sale, listed)
  no_offer_beats_a_column(sale, listed, kept)
  more_is_better_to_have(sale, 0, none, offer)
}

// The verdict is the one that would be given about the offer that stays, if they met as in a later
// week.
pub proof fn verdict_is_as_in_later_weeks(sale: Sale, listed: [Offer], kept: Offer, stays: Offer) {
  require are_weighed(sale, listed, kept), sale.offers.has(stays)
  require every offer in sale.offers { not outranks(sale, 0, offer, stays) }
  claim beats_waiting(sale, 0, listed[0], kept) == beats_waiting(sale, 0, stays, stays)

  first_is_in_time(sale, listed)
  no_offer_beats_a_column(sale, listed, kept)
  prove refusing(sale, stays) <= refusing(sale, kept)
  prove not outranks(sale, 0, listed[0], stays) and not outranks(sale, 0, kept, stays)
}

// It takes two buyers and a chance of returning for another offer to be better to keep than
// today's.
pub proof fn first_is_usually_kept(sale: Sale, listed: [Offer], kept: Offer) {
  require are_weighed(sale, listed, kept)
  claim if kept != listed[0] {
    kept.buyer != listed[0].buyer
      and sale.weeks.first() is some(next)
      and worth.hits(next.return_chance) > 0
  }

  if kept.buyer == listed[0].buyer {
    no_offer_beats_a_column(sale, listed, kept)
    if nets_no_more(sale, listed[0], kept) { more_is_better_to_accept(sale, 0, listed[0], kept) }

    more_is_better_to_have(sale, 0, kept, listed[0])
  }
}
