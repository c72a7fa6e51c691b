// Proves that another offer in hand never makes the advice worth less, and that the order of the
// `offer:` lines changes no choice. None of this runs.
import ../definitions/worth {
  accepting, best, collapse_total, facing, growth, is_better_to_accept, is_listed_best_first,
  is_worth_accepting, last_lost_week, last_week, on_the_table, outranks, scale, terms, waiting,
}
import ../sale as sales { Offer, Sale }
import ./advice_is_best { are_weighed, no_choice_beats_the_advice, worth_of_advice }

// Each sale comes with its list of offers, and the one that's kept open.
pub proof fn another_offer_never_hurts(
  fewer: Sale,
  listed: [Offer],
  kept: Offer,
  more: Sale,
  relisted: [Offer],
  now_kept: Offer,
) {
  require differ_only_in_offers(fewer, more)
  require are_weighed(fewer, listed, kept), are_weighed(more, relisted, now_kept)
  require every offer in fewer.offers { more.offers.has(offer) }
  claim worth_of_advice(more, relisted[0], now_kept) >= worth_of_advice(fewer, listed[0], kept)
  claim scale(more, 0) == scale(fewer, 0)

  no_choice_beats_the_advice(more, relisted, now_kept, listed[0])
  no_choice_beats_the_advice(more, relisted, now_kept, kept)
  same_accepting(fewer, more, 0, listed[0])
  same_waiting(fewer, more, 0, kept)
  same_growth(fewer, more, 0, last_week(fewer))
}

pub proof fn any_order_is_listed_alike(one: Sale, listed: [Offer], other: Sale, relisted: [Offer]) {
  require differ_only_in_offers(one, other),
    is_listed_best_first(one, listed),
    is_listed_best_first(other, relisted)
  require is_permutation(one.offers, other.offers)
  claim listed == relisted

  prove every at in 1..relisted.size {
    is_better_to_accept(one, 0, relisted[at - 1], relisted[at]) or relisted[at - 1] == relisted[at]
  } by {
    same_rank(one, other, 0, relisted[at], relisted[at - 1])
  }

  permutation_sorted(
    listed,
    relisted,
    (first, second) => is_better_to_accept(one, 0, first, second),
  )
}

// The offers in hand change no later week's threshold, and their order doesn't change today's.
pub proof fn other_offers_change_no_choice(one: Sale, other: Sale, week: Int, offer: Offer) {
  require differ_only_in_offers(one, other), 0 <= week <= last_week(one)
  require week > 0 or is_permutation(one.offers, other.offers)
  claim is_worth_accepting(one, week, offer) == is_worth_accepting(other, week, offer)

  same_accepting(one, other, week, offer)
  prove every kept: Offer { waiting(one, week, kept) == waiting(other, week, kept) } by {
    same_waiting(one, other, week, kept)
  }
}

pub spec fn differ_only_in_offers(one: Sale, other: Sale) -> Bool {
  one.fallback == other.fallback
    and one.weeks == other.weeks
    and one.buyers == other.buyers
    and one.commission == other.commission
    and last_week(one) == last_week(other)
    and collapse_total(one) == collapse_total(other)
}

// The rest show that no definition of a worth depends on which offers are in hand.
proof fn same_growth(one: Sale, other: Sale, earlier: Int, later: Int) {
  require differ_only_in_offers(one, other)
  decreases max(later - earlier, 0)
  claim growth(one, earlier, later) == growth(other, earlier, later)

  if earlier < later { same_growth(one, other, earlier + 1, later) }
}

proof fn same_waiting(one: Sale, other: Sale, week: Int, refused: Offer?) {
  require differ_only_in_offers(one, other), 0 <= week <= last_week(one)
  decreases (last_week(one) - week, 0)
  claim waiting(one, week, refused) == waiting(other, week, refused)

  if week < last_week(one) {
    count = one.weeks[week].offers.branches.size
    same_facing(one, other, week + 1, refused, count)

    // The same goes for a week in which the offer doesn't return.
    same_facing(one, other, week + 1, none, count)
  }
}

proof fn same_accepting(one: Sale, other: Sale, week: Int, offer: Offer) {
  require differ_only_in_offers(one, other), 0 <= week <= last_week(one)
  decreases (last_week(one) - week, 1)
  claim accepting(one, week, offer) == accepting(other, week, offer)

  back = last_lost_week(one, week, terms(one, offer).lost_weeks)
  same_waiting(one, other, back, none)
  same_growth(one, other, week, back)
  same_growth(one, other, week, last_week(one))
}

proof fn same_worth(one: Sale, other: Sale, week: Int, offer: Offer?) {
  require differ_only_in_offers(one, other), 0 <= week <= last_week(one)
  decreases (last_week(one) - week, 2)
  claim best(one, week, offer) == best(other, week, offer)

  same_waiting(one, other, week, offer)
  if offer is some(held) { same_accepting(one, other, week, held) }
}

proof fn same_rank(one: Sale, other: Sale, week: Int, first: Offer, second: Offer) {
  require differ_only_in_offers(one, other), 0 <= week <= last_week(one)
  decreases (last_week(one) - week, 3)
  claim outranks(one, week, first, second) == outranks(other, week, first, second)
  claim is_better_to_accept(one, week, first, second)
    == is_better_to_accept(other, week, first, second)

  same_worth(one, other, week, first)
  same_accepting(one, other, week, first)
  same_worth(one, other, week, second)  // The same goes for its rival.
}

proof fn same_facing(one: Sale, other: Sale, week: Int, returned: Offer?, count: Int) {
  require differ_only_in_offers(one, other), 1 <= week <= last_week(one)
  require 0 <= count <= one.weeks[week - 1].offers.branches.size
  decreases (last_week(one) - week, 4 + count)
  claim facing(one, week, returned, count) == facing(other, week, returned, count)

  if count > 0 {
    same_facing(one, other, week, returned, count - 1)
    fresh = one.weeks[week - 1].offers.branches[count - 1].outcome

    same_worth(one, other, week, on_the_table(one, week, returned, fresh))
  }
}
