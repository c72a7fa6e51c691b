// Defines what accepting and waiting are worth, for the program's claims. None of this runs.
//
// A worth is the average of the net proceeds in cents, if every later choice is the best one. Each
// is given as a numerator. Waiting is over `scale(sale, week)`. Accepting has one more gamble in
// it, so it's over that times `collapse_total(sale)`, and so is `best`.
//
// Offers have two orders. Today's are *listed* by what accepting is worth (`is_better_to_accept`).
// Those that meet in a later week are *ranked* by the better of accepting and waiting (`outranks`),
// and the higher rank stays.
import ../commission
import ../fraction { Chance }
import ../money { Amount }
import ../sale as sales { Buyer, Offer, Sale, Thresholds }
import ../threshold { Threshold }

// A later week's offer is alone on the table. Today's replaces its own buyer's offers, and the
// other buyers' are still in hand.
pub spec fn is_worth_accepting(sale: Sale, week: Int, offer: Offer) -> Bool {
  beats_waiting(sale, week, offer, offer)
    and (week != 0 or every other in sale.offers {
      other.buyer == offer.buyer or beats_waiting(sale, 0, offer, other)
    })
}

// Whether the offer can be accepted, and that's worth at least as much as waiting with `kept` open.
pub spec fn beats_waiting(sale: Sale, week: Int, offer: Offer, kept: Offer) -> Bool {
  is_in_time(sale, week, offer)
    and accepting(sale, week, offer) >= collapse_total(sale) * waiting(sale, week, kept)
}

pub spec fn is_in_time(sale: Sale, week: Int, offer: Offer) -> Bool {
  offer.buyer < sale.buyers.size and week + terms(sale, offer).closing_weeks <= sale.weeks.size
}

pub spec fn may_close(sale: Sale, week: Int, offer: Offer) -> Bool {
  is_in_time(sale, week, offer) and misses(terms(sale, offer).collapse_chance) > 0
}

// Whether there's one for each week and buyer.
pub spec fn are_thresholds(sale: Sale, thresholds: [Thresholds]) -> Bool {
  thresholds.size == last_week(sale) + 1 and every week, row in thresholds {
    row.size == sale.buyers.size
      and every buyer, threshold in row { is_threshold(sale, week, buyer, threshold) }
  }
}

// Whether it divides this buyer's offers that are worth accepting from the rest. A gap is never
// empty, and starts above the lowest price, so there's only one where no single price would do.
pub spec fn is_threshold(sale: Sale, week: Int, buyer: Size, threshold: Threshold?) -> Bool {
  if threshold is some(split)
      and split.gap is some(gap)
      and not (split.lowest < gap.first <= gap.last and gap.first == sale.target()) {
    return false
  }

  every price: Amount {
    is_worth_accepting(sale, week, Offer { price, buyer })
      == (threshold is some(found) and found.admits(price))
  }
}

// The deal closes, or it collapses and the owner sits out the lost weeks with no offer in hand.
pub spec fn accepting(sale: Sale, week: Int, offer: Offer) -> Int {
  decreases (weeks_left(sale, week), 2)

  buyer = terms(sale, offer)
  closed = scale(sale, week) * net_of_deal(sale, week, offer)
  gamble(buyer.collapse_chance, restarting(sale, week, buyer.lost_weeks), closed)
}

// What's left if a deal that's accepted in this week collapses.
pub spec fn restarting(sale: Sale, week: Int, lost_weeks: Int) -> Int {
  decreases (weeks_left(sale, week), 1)

  back = last_lost_week(sale, week, lost_weeks)
  growth(sale, week, back) * waiting(sale, back, none)
}

// The owner goes on to the next week, where the refused offer may return, or takes the fallback.
pub spec fn waiting(sale: Sale, week: Int, refused: Offer?) -> Int {
  decreases (weeks_left(sale, week), 0)

  if not (0 <= week < last_week(sale)) { return net_of_fallback(sale) }
  next = sale.weeks[week]
  count = next.offers.branches.size
  gamble(
    next.return_chance,
    facing(sale, week + 1, refused, count),
    facing(sale, week + 1, none, count),
  )
}

// Adds up the first `count` of a week's possible new offers, each weighted by its chance.
pub spec fn facing(sale: Sale, week: Int, returned: Offer?, count: Int) -> Int {
  decreases (weeks_left(sale, week), 6 + max(count, 0))

  current = sale.weeks.get(week - 1) else return 0
  offer = current.offers.branches.get(count - 1) else return 0
  facing(sale, week, returned, count - 1)
    + offer.weight.value() * best(sale, week, on_the_table(sale, week, returned, offer.outcome))
}

// The better choice about the offer on the table.
pub spec fn best(sale: Sale, week: Int, offer: Offer?) -> Int {
  decreases (weeks_left(sale, week), 3)

  refusing = collapse_total(sale) * waiting(sale, week, offer)
  if offer is some(held) and is_in_time(sale, week, held) {
    max(accepting(sale, week, held), refusing)
  } else {
    refusing
  }
}

pub spec fn on_the_table(sale: Sale, week: Int, returned: Offer?, fresh: Offer?) -> Offer? {
  decreases (weeks_left(sale, week), 5)

  earlier = returned else return fresh
  if fresh is some(later) and outranks(sale, week, later, earlier) { fresh } else { returned }
}

// Whether `one` stays when it meets `other`.
pub spec fn outranks(sale: Sale, week: Int, one: Offer, other: Offer) -> Bool {
  decreases (weeks_left(sale, week), 4)

  more_worth = best(sale, week, one) - best(sale, week, other)
  if more_worth != 0 { more_worth > 0 } else { is_better_to_accept(sale, week, one, other) }
}

// Whether these are today's offers, with none after one that's worse to accept.
pub spec fn is_listed_best_first(sale: Sale, listed: [Offer]) -> Bool {
  is_permutation(listed, sale.offers) and every later in 0..listed.size {
    every earlier in 0..later {
      not is_better_to_accept(sale, 0, listed[later], listed[earlier])
    }
  }
}

// Whether it's the first of these offers that makes waiting today worth most.
pub spec fn is_best_to_keep(sale: Sale, offers: [Offer], kept: Offer) -> Bool {
  any at in 0..offers.size {
    offers[at] == kept and every other in 0..offers.size {
      lead = waiting(sale, 0, kept) - waiting(sale, 0, offers[other])
      if other < at { lead > 0 } else { lead >= 0 }
    }
  }
}

// An offer that's too late comes last, and only two that are the same can tie.
pub spec fn is_better_to_accept(sale: Sale, week: Int, one: Offer, other: Offer) -> Bool {
  decreases (weeks_left(sale, week), 3)

  can_accept = is_in_time(sale, week, one)
  if can_accept != is_in_time(sale, week, other) { return can_accept }
  more_to_accept = accepting(sale, week, one) - accepting(sale, week, other)
  if can_accept and more_to_accept != 0 { return more_to_accept > 0 }
  more_risk = hits(terms(sale, one).collapse_chance) - hits(terms(sale, other).collapse_chance)
  if more_risk != 0 { return more_risk < 0 }
  if one.price != other.price { one.price > other.price } else { one.buyer < other.buyer }
}

pub spec fn scale(sale: Sale, week: Int) -> Int { growth(sale, week, last_week(sale)) }

// The product of the denominators of all the chances between two weeks.
pub spec fn growth(sale: Sale, earlier: Int, later: Int) -> Int {
  decreases max(later - earlier, 0)
  claim result > 0

  if not (0 <= earlier < min(later, sale.weeks.size)) { return 1 }
  next = sale.weeks[earlier]
  out_of(next.return_chance) * next.offers.total.value() * collapse_total(sale)
    * growth(sale, earlier + 1, later)
}

pub spec fn gamble(chance: Chance, if_so: Int, if_not: Int) -> Int {
  hits(chance) * if_so + misses(chance) * if_not
}

pub spec fn hits(chance: Chance) -> Int { chance.numerator.value() }
pub spec fn misses(chance: Chance) -> Int { out_of(chance) - hits(chance) }
pub spec fn out_of(chance: Chance) -> Int { chance.denominator.value() }

pub spec fn collapse_total(sale: Sale) -> Int { sale.collapse_total.value() }

// A definition has to cover an offer from a buyer who isn't listed, though the reader refuses one.
pub spec fn terms(sale: Sale, offer: Offer) -> Buyer {
  claim out_of(result.collapse_chance) == collapse_total(sale)
  claim result.closing_weeks >= sale.shortest_closing

  sale.buyers[if offer.buyer < sale.buyers.size { offer.buyer } else { sales.usual }]
}

pub spec fn net_of_deal(sale: Sale, week: Int, offer: Offer) -> Int {
  after_commission(sale, offer.price) - costs_by(sale, week + terms(sale, offer).closing_weeks)
}

pub spec fn net_of_fallback(sale: Sale) -> Int {
  after_commission(sale, sale.fallback) - costs_by(sale, sale.weeks.size)
}

pub spec fn after_commission(sale: Sale, price: Amount) -> Int {
  price.units - commission_on(sale, price)
}

pub spec fn commission_on(sale: Sale, price: Amount) -> Int {
  contract = sale.commission else return 0
  commission.invoice(contract, price)
}

pub spec fn last_lost_week(sale: Sale, week: Int, lost_weeks: Int) -> Int {
  max(week, min(week + lost_weeks, last_week(sale)))
}

pub spec fn costs_by(sale: Sale, week: Int) -> Int {
  if 1 <= week <= sale.weeks.size { sale.weeks[week - 1].costs_so_far.units } else { 0 }
}

pub spec fn last_week(sale: Sale) -> Int { sale.weeks.size - sale.shortest_closing }
pub spec fn weeks_left(sale: Sale, week: Int) -> Int { max(last_week(sale) - week, 0) }
