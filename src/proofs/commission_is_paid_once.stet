// Proves that every outcome pays commission exactly once. None of this runs.
//
// `chosen` is the one of today's offers that's accepted or kept open.
import ../definitions/following { are_odds_of }
import ../definitions/worth { after_commission, commission_on, costs_by, is_in_time }
import ../forecast { Choice, Ending }
import ../money { Amount }
import ../odds { Odds, weight_for }
import ../sale as sales { Offer, Sale, Thresholds }
import ./endings_are_possible { each_ending_is_possible }
import ./no_sale_closes_late { is_of_timely_deal }

// An outcome nets one price, less the commission on that price and the costs. Nothing else comes
// off it, whatever collapsed on the way.
pub proof fn commission_is_paid_once(
  endings: Odds<Ending>,
  sale: Sale,
  thresholds: [Thresholds],
  chosen: Offer,
  today: Choice,
  ending: Ending,
) {
  require are_odds_of(endings, sale, thresholds, chosen, today), is_in_time(sale, 0, chosen)
  require weight_for(endings.branches, ending) != 0
  claim is_of_one_sale(sale, chosen, ending)

  each_ending_is_possible(endings, sale, thresholds, chosen, today, ending)
}

pub spec fn is_of_one_sale(sale: Sale, chosen: Offer, ending: Ending) -> Bool {
  if ending.is_sold { return is_of_timely_deal(sale, chosen, ending) }
  ending.net.units
    == sale.fallback.units - commission_on(sale, sale.fallback) - costs_by(sale, sale.weeks.size)
}

pub proof fn no_contract_costs_nothing(sale: Sale, price: Amount) {
  claim if sale.commission is none { after_commission(sale, price) == price.units }
}
