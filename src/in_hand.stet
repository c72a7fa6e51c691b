// What the owner can rely on when there are several offers today. None of this runs.
import ./ranking
import ./sale as sales { Offer, Sale }
import ./worth {
  accepting, best, collapse_total, facing, growth, is_in_time, is_ranking, is_worth_accepting,
  last_lost_week, last_week, on_the_table, outranks, scale, terms, waiting,
}

// What the recommended choice is worth, over the same denominator as accepting.
pub spec fn worth_of_advice(sale: Sale, stays: Offer) -> Int {
  if is_worth_accepting(sale, 0, stays) { accepting(sale, 0, stays) } else { refusing(sale, stays) }
}

pub spec fn refusing(sale: Sale, may_return: Offer?) -> Int {
  collapse_total(sale) * waiting(sale, 0, may_return)
}

// Neither accepting any offer beats the advice, nor refusing them all, whichever one may return.
pub proof fn no_choice_beats_the_advice(sale: Sale, ranked: [Offer], offer: Offer) {
  require is_ranking(sale, ranked), sale.offers.has(offer)
  claim if is_in_time(sale, 0, offer) {
    worth_of_advice(sale, ranked[0]) >= accepting(sale, 0, offer)
  }

  claim worth_of_advice(sale, ranked[0]) >= max(refusing(sale, offer), refusing(sale, none))

  first_is_worth_most(sale, ranked, offer)
  ranking.greater_worth_stays(sale, 0, offer, none)
}

// Each sale comes with its ranked offers.
pub proof fn another_offer_never_hurts(
  fewer: Sale,
  ranked: [Offer],
  more: Sale,
  reranked: [Offer],
) {
  require differ_only_in_offers(fewer, more), is_ranking(fewer, ranked), is_ranking(more, reranked)
  require every offer in fewer.offers { more.offers.has(offer) }
  claim worth_of_advice(more, reranked[0]) >= worth_of_advice(fewer, ranked[0])
  claim scale(more, 0) == scale(fewer, 0)

  first_is_worth_most(more, reranked, ranked[0])
  same_worth(fewer, more, 0, ranked[0])
}

pub proof fn order_changes_no_ranking(one: Sale, ranked: [Offer], other: Sale, reranked: [Offer]) {
  require differ_only_in_offers(one, other), is_ranking(one, ranked), is_ranking(other, reranked)
  require is_permutation(one.offers, other.offers)
  claim ranked == reranked

  prove every at in 1..reranked.size {
    outranks(one, 0, reranked[at - 1], reranked[at]) or reranked[at - 1] == reranked[at]
  } by {
    same_rank(one, other, 0, reranked[at], reranked[at - 1])

    // No tie is left for the order of the lines to break.
    ranking.just_one_stays(one, 0, reranked[at], reranked[at - 1])
  }

  permutation_sorted(ranked, reranked, (first, second) => outranks(one, 0, first, second))
}

// So they change no threshold, and no advice about the offer that stays.
pub proof fn other_offers_change_no_choice(one: Sale, other: Sale, week: Int, offer: Offer) {
  require differ_only_in_offers(one, other), 0 <= week <= last_week(one)
  claim is_worth_accepting(one, week, offer) == is_worth_accepting(other, week, offer)

  same_accepting(one, other, week, offer)
  same_waiting(one, other, week, offer)
}

pub spec fn differ_only_in_offers(one: Sale, other: Sale) -> Bool {
  one.fallback == other.fallback
    and one.weeks == other.weeks
    and one.buyers == other.buyers
    and one.commission == other.commission
    and last_week(one) == last_week(other)
    and collapse_total(one) == collapse_total(other)
}

proof fn first_is_worth_most(sale: Sale, ranked: [Offer], offer: Offer) {
  require is_ranking(sale, ranked), sale.offers.has(offer)
  claim worth_of_advice(sale, ranked[0]) == best(sale, 0, ranked[0])
  claim best(sale, 0, ranked[0]) >= best(sale, 0, offer)

  prove not outranks(sale, 0, offer, ranked[0])
}

// The rest show that no definition of a worth depends on which offers are in hand.
proof fn same_growth(one: Sale, other: Sale, earlier: Int, later: Int) {
  require differ_only_in_offers(one, other)
  decreases max(later - earlier, 0)
  claim growth(one, earlier, later) == growth(other, earlier, later)

  if earlier < later { same_growth(one, other, earlier + 1, later) }
}

proof fn same_waiting(one: Sale, other: Sale, week: Int, refused: Offer?) {
  require differ_only_in_offers(one, other), 0 <= week <= last_week(one)
  decreases (last_week(one) - week, 0)
  claim waiting(one, week, refused) == waiting(other, week, refused)

  if week < last_week(one) {
    count = one.weeks[week].offers.branches.size
    same_facing(one, other, week + 1, refused, count)

    // The same goes for a week in which the offer doesn't return.
    same_facing(one, other, week + 1, none, count)
  }
}

proof fn same_accepting(one: Sale, other: Sale, week: Int, offer: Offer) {
  require differ_only_in_offers(one, other), 0 <= week <= last_week(one)
  decreases (last_week(one) - week, 1)
  claim accepting(one, week, offer) == accepting(other, week, offer)

  back = last_lost_week(one, week, terms(one, offer).lost_weeks)
  same_waiting(one, other, back, none)
  same_growth(one, other, week, back)
  same_growth(one, other, week, last_week(one))
}

proof fn same_worth(one: Sale, other: Sale, week: Int, offer: Offer?) {
  require differ_only_in_offers(one, other), 0 <= week <= last_week(one)
  decreases (last_week(one) - week, 2)
  claim best(one, week, offer) == best(other, week, offer)

  same_waiting(one, other, week, offer)
  if offer is some(held) { same_accepting(one, other, week, held) }
}

proof fn same_rank(one: Sale, other: Sale, week: Int, first: Offer, second: Offer) {
  require differ_only_in_offers(one, other), 0 <= week <= last_week(one)
  decreases (last_week(one) - week, 3)
  claim outranks(one, week, first, second) == outranks(other, week, first, second)

  same_worth(one, other, week, first)
  same_accepting(one, other, week, first)
  same_worth(one, other, week, second)  // The same goes for its rival.
}

proof fn same_facing(one: Sale, other: Sale, week: Int, returned: Offer?, count: Int) {
  require differ_only_in_offers(one, other), 1 <= week <= last_week(one)
  require 0 <= count <= one.weeks[week - 1].offers.branches.size
  decreases (last_week(one) - week, 4 + count)
  claim facing(one, week, returned, count) == facing(other, week, returned, count)

  if count > 0 {
    same_facing(one, other, week, returned, count - 1)
    fresh = one.weeks[week - 1].offers.branches[count - 1].outcome

    same_worth(one, other, week, on_the_table(one, week, returned, fresh))
  }
}
