// Works forward from today's choice, to find the chance of every way that the sale can end.
// definitions/following.stet defines those chances, and proofs/forecast_is_right.stet proves them.
import ./definitions/following { Course, Measure }
import ./definitions/worth { collapse_total, growth, hits, last_week, misses, out_of, scale, terms }
import ./fraction { Chance }
import ./meeting { lowest_rank_first }
import ./money { Money }
import ./odds { Odds, one_if, weight_for, weighted }
import ./plan as plans { Plan }
import ./proofs/chances_give_averages
import ./proofs/which_offer_stays { just_one_stays }
import ./sale as sales { Offer, Sale, Thresholds }
import ./threshold { Threshold }

part proofs/forecast_is_right

pub type Choice = accept | wait

// `is_sold` is false for the fallback.
pub data Ending { net: Money, is_sold: Bool }

// Where the owner stands.
type Position = on_market(offer: Offer?) | off_market(last_lost_week: Size) | sold(net: Money)

// The owner makes this choice today, and follows the thresholds from week 1 on.
pub fn endings(plan: Plan, thresholds: [Thresholds], offer: Offer, today: Choice) -> Odds<Ending> {
  require thresholds.size == plan.sale.last_week() + 1
  require every row in thresholds { row.size == plan.sale.buyers.size }
  proved require plan.sale.is_in_time(0, offer)
  claim following.are_odds_of(result, plan.sale, thresholds, offer, today)

  sale = plan.sale
  var positions = odds.certain(Position.on_market(offer))
  spec start = positions
  any_price: Thresholds = List.filled(sale.buyers.size, some(Threshold { lowest: 0 }))
  if today is :accept { positions = after_choice(sale, positions, 0, any_price) }
  proof starts_on_course(sale, thresholds, offer, today, any_price, start, positions)
  for week in 0..sale.last_week() {
    // On average, the positions so far lead to the endings that following.stet defines.
    invariant is_on_course(sale, thresholds, offer, today, week, positions)

    next = sale.week_after(week)
    returned = after_returns(positions, week, next.return_chance)
    offered = after_new_offers(plan, returned, week + 1, next.offers)
    chosen = after_choice(sale, offered, week + 1, thresholds[week + 1])
    proof stays_on_course(
      plan, sale, thresholds, offer, today, week, positions, returned, offered, chosen,
    )
    positions = chosen
  }

  fallback_net = sale.net_of_fallback()
  all = positions.map(position => position.ending(fallback_net))
  proof ends_on_course(sale, thresholds, offer, today, fallback_net, positions, all)
  all
}

// Ends a week. Any offer that's still on the table has been refused, and is gone unless it returns.
fn after_returns(positions: Odds<Position>, week: Size, return_chance: Chance) -> Odds<Position> {
  positions.after(
    odds.whether(return_chance),
    position => position is not :sold(_),
    (position, does_return) => position.in_next_week(week, does_return),
  )
}

fn after_new_offers(
  plan: Plan,
  positions: Odds<Position>,
  week: Size,
  offers: Odds<Offer?>,
) -> Odds<Position> {
  claim result.total.value() == positions.total.value() * offers.total.value()
  claim are_after_offers(result, plan.sale, week, positions, offers)

  returned = positions.branches.filter_map(branch => branch.outcome.offer())
  if returned.is_empty() {
    // No two offers meet, so the cost of ranking them can be saved.
    alone = positions.after(
      offers,
      position => position is :on_market(_),
      (_, fresh) => :on_market(fresh),
    )
    proof lone_offers_stay(plan.sale, week, positions, offers, alone)
    return alone
  }

  challengers = offers.map(fresh => Position.on_market(fresh))
  contenders = Set.of(offers.branches.filter_map(branch => branch.outcome) + returned)
  ranks = ranks_of(plan, week, contenders.keys())
  met = positions.after_challenge(challengers, ranks)
  proof higher_ranks_stay(plan.sale, week, positions, offers, challengers, ranks, met)
  met
}

// Ranks being on the market with each of these offers, and with none, which is lowest.
fn ranks_of(plan: Plan, week: Size, offers: [Offer]) -> Map<Position, Size> {
  claim result.has(:on_market(none)) and every offer in offers { result.has(:on_market(offer)) }
  claim are_ranks(plan.sale, week, result)

  order = lowest_rank_first(plan, week, offers)
  var ranks = Map<Position, Size>()
  ranks[:on_market(none)] = 0
  for at, offer in order {
    invariant ranks.has(:on_market(none))
      and every past in order[..at] { ranks.has(:on_market(past)) }

    // Each offer's rank is its place in the order, counting from 1.
    invariant are_places(ranks, order)

    ranks[:on_market(offer)] = at + 1
  }

  proof places_are_ranks(plan.sale, week, order, ranks)
  ranks
}

fn after_choice(
  sale: Sale,
  positions: Odds<Position>,
  week: Size,
  row: Thresholds,
) -> Odds<Position> {
  require row.size == sale.buyers.size

  positions.after_gambles(
    sale.collapse_total,
    position => position.risk(sale, week, row),
    (position, collapses) => position.with_deal(sale, week, collapses),
  )
}

fn Position.in_next_week(self, week: Size, does_return: Bool) -> Position {
  match self {
    :on_market(_) if not does_return => :on_market(none)
    :off_market(last_lost_week) if last_lost_week == week => :on_market(none)
    else => self
  }
}

fn Position.offer(self) -> Offer? {
  if self is :on_market(offer) { offer } else { none }
}

spec fn Position.with_offer(self, sale: Sale, week: Int, fresh: Offer?) -> Position {
  :on_market(returned) = self else return self
  :on_market(worth.on_the_table(sale, week, returned, fresh))
}

// The chance of a collapse, or none if no offer is accepted.
fn Position.risk(self, sale: Sale, week: Size, row: Thresholds) -> Chance? {
  :on_market(some(offer)) = self else return none
  if not sale.is_in_time(week, offer) { return none }
  threshold = try row[offer.buyer]
  if threshold.admits(offer.price) { sale.buyer_of(offer).collapse_chance } else { none }
}

fn Position.with_deal(self, sale: Sale, week: Size, collapses: Bool) -> Position {
  :on_market(some(offer)) = self else return self
  if collapses {
    :off_market(sale.last_lost_week(week, sale.buyer_of(offer)))
  } else {
    :sold(sale.net_of_deal(week, offer))
  }
}

fn Position.ending(self, fallback_net: Money) -> Ending {
  match self {
    :sold(net) => Ending { net, is_sold: true }
    :on_market(_) | :off_market(_) => Ending { net: fallback_net, is_sold: false }
  }
}
