// What the owner can rely on when there are several offers today. None of this runs.
import ./consequences
import ./ranking
import ./sale as sales { Offer, Sale }
import ./worth {
  accepting, beats_waiting, best, collapse_total, facing, growth, is_best_to_keep,
  is_better_to_accept, is_in_time, is_ranking, is_worth_accepting, last_lost_week, last_week,
  on_the_table, outranks, scale, terms, waiting,
}

// What Figures.new claims of the list of today's offers, and of the one that's kept open.
pub spec fn are_weighed(sale: Sale, ranked: [Offer], kept: Offer) -> Bool {
  is_ranking(sale, ranked) and is_best_to_keep(sale, ranked, kept)
}

// What the recommended choice is worth, over the same denominator as accepting.
pub spec fn worth_of_advice(sale: Sale, first: Offer, kept: Offer) -> Int {
  if beats_waiting(sale, 0, first, kept) { accepting(sale, 0, first) } else { refusing(sale, kept) }
}

pub spec fn refusing(sale: Sale, may_return: Offer?) -> Int {
  collapse_total(sale) * waiting(sale, 0, may_return)
}

pub proof fn no_offer_beats_a_column(sale: Sale, ranked: [Offer], kept: Offer) {
  require are_weighed(sale, ranked, kept)
  claim sale.offers.has(ranked[0]) and sale.offers.has(kept)
  claim every offer in sale.offers { waiting(sale, 0, offer) <= waiting(sale, 0, kept) }
  claim every offer in sale.offers {
    not is_in_time(sale, 0, offer) or accepting(sale, 0, offer) <= accepting(sale, 0, ranked[0])
  }

  prove every offer in sale.offers { not is_better_to_accept(sale, 0, offer, ranked[0]) }
}

// The advice is to accept exactly when some offer in hand is worth accepting, and then the first
// is.
pub proof fn advice_follows_thresholds(sale: Sale, ranked: [Offer], kept: Offer) {
  require are_weighed(sale, ranked, kept)
  claim beats_waiting(sale, 0, ranked[0], kept) == is_worth_accepting(sale, 0, ranked[0])
  claim every offer in sale.offers {
    if is_worth_accepting(sale, 0, offer) { is_worth_accepting(sale, 0, ranked[0]) }
  }

  ranking.first_is_in_time(sale, ranked)
  no_offer_beats_a_column(sale, ranked, kept)
  prove every offer in sale.offers {
    if is_worth_accepting(sale, 0, offer) { beats_waiting(sale, 0, ranked[0], kept) }
  } by {
    // A threshold leaves out its own buyer's offers. But one that nets more is worth accepting too,
    // and one that doesn't is no better to keep.
    consequences.higher_nets_are_accepted_too(sale, 0, offer, kept)
    if consequences.is_a_raise(sale, kept, offer) {
      ranking.more_is_better_to_have(sale, 0, kept, offer)
    }
  }
}

// Neither accepting any offer beats the advice, nor refusing them all, whichever one may return.
pub proof fn no_choice_beats_the_advice(sale: Sale, ranked: [Offer], kept: Offer, offer: Offer) {
  require are_weighed(sale, ranked, kept), sale.offers.has(offer)
  claim if is_in_time(sale, 0, offer) {
    worth_of_advice(sale, ranked[0], kept) >= accepting(sale, 0, offer)
  }

  claim worth_of_advice(sale, ranked[0], kept) >= max(refusing(sale, offer), refusing(sale, none))

  ranking.first_is_in_time(sale, ranked)
  no_offer_beats_a_column(sale, ranked, kept)
  ranking.more_is_better_to_have(sale, 0, none, offer)
}

// The verdict is the one that would be given about the offer that stays, if they met as in a later
// week.
pub proof fn verdict_is_as_in_later_weeks(sale: Sale, ranked: [Offer], kept: Offer, stays: Offer) {
  require are_weighed(sale, ranked, kept), sale.offers.has(stays)
  require every offer in sale.offers { not outranks(sale, 0, offer, stays) }
  claim beats_waiting(sale, 0, ranked[0], kept) == beats_waiting(sale, 0, stays, stays)

  ranking.first_is_in_time(sale, ranked)
  no_offer_beats_a_column(sale, ranked, kept)
  prove refusing(sale, stays) <= refusing(sale, kept)
  prove not outranks(sale, 0, ranked[0], stays) and not outranks(sale, 0, kept, stays)
}

// It takes two buyers and a chance of returning for another offer to be better to keep than
// today's.
pub proof fn first_is_usually_kept(sale: Sale, ranked: [Offer], kept: Offer) {
  require are_weighed(sale, ranked, kept)
  claim if kept != ranked[0] {
    kept.buyer != ranked[0].buyer
      and sale.weeks.first() is some(next)
      and worth.hits(next.return_chance) > 0
  }

  if kept.buyer == ranked[0].buyer {
    no_offer_beats_a_column(sale, ranked, kept)
    if ranking.nets_no_more(sale, ranked[0], kept) {
      ranking.more_is_better_to_accept(sale, 0, ranked[0], kept)
    }

    ranking.more_is_better_to_have(sale, 0, kept, ranked[0])
  }
}

// Each sale comes with its ranked offers, and the one that's kept open.
pub proof fn another_offer_never_hurts(
  fewer: Sale,
  ranked: [Offer],
  kept: Offer,
  more: Sale,
  reranked: [Offer],
  now_kept: Offer,
) {
  require differ_only_in_offers(fewer, more)
  require are_weighed(fewer, ranked, kept), are_weighed(more, reranked, now_kept)
  require every offer in fewer.offers { more.offers.has(offer) }
  claim worth_of_advice(more, reranked[0], now_kept) >= worth_of_advice(fewer, ranked[0], kept)
  claim scale(more, 0) == scale(fewer, 0)

  no_choice_beats_the_advice(more, reranked, now_kept, ranked[0])
  no_choice_beats_the_advice(more, reranked, now_kept, kept)
  same_accepting(fewer, more, 0, ranked[0])
  same_waiting(fewer, more, 0, kept)
  same_growth(fewer, more, 0, last_week(fewer))
}

pub proof fn order_changes_no_ranking(one: Sale, ranked: [Offer], other: Sale, reranked: [Offer]) {
  require differ_only_in_offers(one, other), is_ranking(one, ranked), is_ranking(other, reranked)
  require is_permutation(one.offers, other.offers)
  claim ranked == reranked

  prove every at in 1..reranked.size {
    is_better_to_accept(one, 0, reranked[at - 1], reranked[at]) or reranked[at - 1] == reranked[at]
  } by {
    same_rank(one, other, 0, reranked[at], reranked[at - 1])
  }

  permutation_sorted(
    ranked,
    reranked,
    (first, second) => is_better_to_accept(one, 0, first, second),
  )
}

// The offers in hand change no later week's threshold, and their order doesn't change today's.
pub proof fn other_offers_change_no_choice(one: Sale, other: Sale, week: Int, offer: Offer) {
  require differ_only_in_offers(one, other), 0 <= week <= last_week(one)
  require week > 0 or is_permutation(one.offers, other.offers)
  claim is_worth_accepting(one, week, offer) == is_worth_accepting(other, week, offer)

  same_accepting(one, other, week, offer)
  prove every kept: Offer { waiting(one, week, kept) == waiting(other, week, kept) } by {
    same_waiting(one, other, week, kept)
  }
}

pub spec fn differ_only_in_offers(one: Sale, other: Sale) -> Bool {
  one.fallback == other.fallback
    and one.weeks == other.weeks
    and one.buyers == other.buyers
    and one.commission == other.commission
    and last_week(one) == last_week(other)
    and collapse_total(one) == collapse_total(other)
}

// The rest show that no definition of a worth depends on which offers are in hand.
proof fn same_growth(one: Sale, other: Sale, earlier: Int, later: Int) {
  require differ_only_in_offers(one, other)
  decreases max(later - earlier, 0)
  claim growth(one, earlier, later) == growth(other, earlier, later)

  if earlier < later { same_growth(one, other, earlier + 1, later) }
}

proof fn same_waiting(one: Sale, other: Sale, week: Int, refused: Offer?) {
  require differ_only_in_offers(one, other), 0 <= week <= last_week(one)
  decreases (last_week(one) - week, 0)
  claim waiting(one, week, refused) == waiting(other, week, refused)

  if week < last_week(one) {
    count = one.weeks[week].offers.branches.size
    same_facing(one, other, week + 1, refused, count)

    // The same goes for a week in which the offer doesn't return.
    same_facing(one, other, week + 1, none, count)
  }
}

proof fn same_accepting(one: Sale, other: Sale, week: Int, offer: Offer) {
  require differ_only_in_offers(one, other), 0 <= week <= last_week(one)
  decreases (last_week(one) - week, 1)
  claim accepting(one, week, offer) == accepting(other, week, offer)

  back = last_lost_week(one, week, terms(one, offer).lost_weeks)
  same_waiting(one, other, back, none)
  same_growth(one, other, week, back)
  same_growth(one, other, week, last_week(one))
}

proof fn same_worth(one: Sale, other: Sale, week: Int, offer: Offer?) {
  require differ_only_in_offers(one, other), 0 <= week <= last_week(one)
  decreases (last_week(one) - week, 2)
  claim best(one, week, offer) == best(other, week, offer)

  same_waiting(one, other, week, offer)
  if offer is some(held) { same_accepting(one, other, week, held) }
}

proof fn same_rank(one: Sale, other: Sale, week: Int, first: Offer, second: Offer) {
  require differ_only_in_offers(one, other), 0 <= week <= last_week(one)
  decreases (last_week(one) - week, 3)
  claim outranks(one, week, first, second) == outranks(other, week, first, second)
  claim is_better_to_accept(one, week, first, second)
    == is_better_to_accept(other, week, first, second)

  same_worth(one, other, week, first)
  same_accepting(one, other, week, first)
  same_worth(one, other, week, second)  // The same goes for its rival.
}

proof fn same_facing(one: Sale, other: Sale, week: Int, returned: Offer?, count: Int) {
  require differ_only_in_offers(one, other), 1 <= week <= last_week(one)
  require 0 <= count <= one.weeks[week - 1].offers.branches.size
  decreases (last_week(one) - week, 4 + count)
  claim facing(one, week, returned, count) == facing(other, week, returned, count)

  if count > 0 {
    same_facing(one, other, week, returned, count - 1)
    fresh = one.weeks[week - 1].offers.branches[count - 1].outcome

    same_worth(one, other, week, on_the_table(one, week, returned, fresh))
  }
}
