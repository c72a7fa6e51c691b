// Proves that the odds count no sale that closes after the deadline. None of this runs.
//
// `chosen` is the one of today's offers that's accepted or kept open.
import ../definitions/following { are_odds_of }
import ../definitions/worth { commission_on, costs_by, is_in_time, terms }
import ../forecast { Choice, Ending }
import ../odds { Odds, weight_for }
import ../sale as sales { Offer, Sale, Thresholds }
import ./endings_are_possible { can_be_on_the_table, each_ending_is_possible }

// Today's offer is in time, and so is the one that's kept open, as
// late_offers_add_nothing.stet shows.
pub proof fn no_sale_closes_late(
  endings: Odds<Ending>,
  sale: Sale,
  thresholds: [Thresholds],
  chosen: Offer,
  today: Choice,
  ending: Ending,
) {
  require are_odds_of(endings, sale, thresholds, chosen, today), is_in_time(sale, 0, chosen)
  claim if ending.is_sold and weight_for(endings.branches, ending) != 0 {
    is_of_timely_deal(sale, chosen, ending)
  }

  each_ending_is_possible(endings, sale, thresholds, chosen, today, ending)
}

// Whether it's what some offer nets, when its own buyer closes by the deadline.
pub spec fn is_of_timely_deal(sale: Sale, chosen: Offer, ending: Ending) -> Bool {
  any offer: Offer {
    can_be_on_the_table(sale, chosen, offer)
      and any week in 0..=sale.weeks.size { closes_as(sale, week, offer, ending) }
  }
}

pub spec fn closes_as(sale: Sale, accepted_in: Int, offer: Offer, ending: Ending) -> Bool {
  closed = accepted_in + terms(sale, offer).closing_weeks
  closed <= sale.weeks.size
    and ending.net.units
      == offer.price.units - commission_on(sale, offer.price) - costs_by(sale, closed)
}
