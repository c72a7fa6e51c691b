// Works out every figure that the owner is told, so that all that's left is to lay them out.
import ./definitions/following
import ./definitions/worth
import ./forecast { Choice, Ending }
import ./fraction { Chance, is_nearest }
import ./money { Amount, Money }
import ./odds { Odds, one_if, weight_for, weighted }
import ./plan as plans { Plan }
import ./proofs/advice_is_best { advice_follows_thresholds, no_offer_beats_a_column }
import ./proofs/late_offers_add_nothing { first_is_in_time, kept_is_in_time }
import ./proofs/odds_average_the_worth { endings_average_the_worth }
import ./sale as sales { Offer, Sale, Thresholds }
import ./threshold_search { find_thresholds }
import ./todays_offers { listed_offers, offer_to_keep }

pub data Figures {
  // The offers in hand. The first is worth most to accept, and is the one called today's offer.
  offers: List<Offer>,
  // The average net proceeds of accepting each of them, or none if it's too late.
  averages: List<Money?>,
  // The one that's kept open if the owner waits, and so may return.
  kept: Offer,
  advice: Choice,
  // Today's comes first.
  thresholds: List<Thresholds>,
  // What today's offer nets if it closes. An ending is worse or better by comparison with this.
  benchmark: Money,
  // What the agent is paid if today's offer closes.
  commission: Amount,
  fallback_net: Money,
  accepted: Outlook,
  refused: Outlook,
}

// What comes of one of today's two choices.
pub data Outlook {
  // What the figures are claimed to be true of. It would take as much memory again to keep.
  endings: ProofOnly<Odds<Ending>>,
  average: Money,
  sells: Chance,
  worse: Chance,
  same: Chance,
  better: Chance,
  nets: Odds<Money>,
}

pub fn Figures.new(plan: Plan) -> Figures {
  claim worth.is_listed_best_first(plan.sale, result.offers)
  claim result.averages.size == result.offers.size and every at, average in result.averages {
    is_average_if_accepted(average, plan.sale, result.offers[at])
  }

  claim worth.is_in_time(plan.sale, 0, result.offers[0])
  claim worth.is_best_to_keep(plan.sale, result.offers, result.kept)
  claim (result.advice is :accept)
    == worth.beats_waiting(plan.sale, 0, result.offers[0], result.kept)
  claim worth.are_thresholds(plan.sale, result.thresholds)
  claim result.benchmark.units == worth.net_of_deal(plan.sale, 0, result.offers[0])
  claim result.commission.units == worth.commission_on(plan.sale, result.offers[0].price)
  claim result.fallback_net.units == worth.net_of_fallback(plan.sale)
  claim is_outlook(
    result.accepted,
    plan.sale,
    result.thresholds,
    result.benchmark,
    result.offers[0],
    :accept,
  )
  claim is_outlook(
    result.refused, plan.sale, result.thresholds, result.benchmark, result.kept, :wait,
  )

  // None of today's offers would make either column worth more.
  claim every other in plan.sale.offers {
    worth.waiting(plan.sale, 0, other) <= worth.waiting(plan.sale, 0, result.kept)
  }

  claim every other in plan.sale.offers {
    not worth.is_in_time(plan.sale, 0, other)
      or worth.accepting(plan.sale, 0, other) <= worth.accepting(plan.sale, 0, result.offers[0])
  }

  // The advice never contradicts the figures that are printed beside it.
  claim (result.advice is :accept)
    == following.reaches(plan.sale, 0, result.offers[0], result.thresholds[0])
  claim (result.advice is :accept) == any offer in plan.sale.offers {
    following.reaches(plan.sale, 0, offer, result.thresholds[0])
  }

  claim match result.advice {
    :accept => result.accepted.average >= result.refused.average
    :wait => result.accepted.average <= result.refused.average
  }

  sale = plan.sale
  offers = listed_offers(plan)
  proof first_is_in_time(sale, offers)  // So accepting it is always a choice.
  offer = offers[0]
  kept = offer_to_keep(plan, offers)
  proof kept_is_in_time(sale, offers, kept)
  proof no_offer_beats_a_column(sale, offers, kept)
  proof advice_follows_thresholds(sale, offers, kept)
  thresholds = find_thresholds(plan)

  // Without this step, the claim about any offer in hand takes a long search.
  prove every other in sale.offers {
    following.reaches(sale, 0, other, thresholds[0]) == worth.is_worth_accepting(sale, 0, other)
  }

  benchmark = sale.net_of_deal(0, offer)
  accepted = outlook(plan, thresholds, benchmark, offer, :accept)
  refused = outlook(plan, thresholds, benchmark, kept, :wait)
  proof fraction.rounding_keeps_order(
    (accepted.average.units, worth.accepting(sale, 0, offer)),
    (refused.average.units, worth.waiting(sale, 0, kept)),
    worth.scale(sale, 0),
    worth.collapse_total(sale),
  )
  Figures {
    averages: offers.map(other => average_if_accepted(plan, other)),
    offers,
    kept,
    advice: if plan.beats_waiting(0, offer, kept) { :accept } else { :wait },
    thresholds,
    benchmark,
    commission: sale.commission_on(offer.price),
    fallback_net: sale.net_of_fallback(),
    accepted,
    refused,
  }
}

pub spec fn is_average_if_accepted(average: Money?, sale: Sale, offer: Offer) -> Bool {
  rounded = average else return not worth.is_in_time(sale, 0, offer)
  denominator = following.denominator(sale, :accept)
  worth.is_in_time(sale, 0, offer)
    and is_nearest(rounded.units, worth.accepting(sale, 0, offer), denominator)
}

fn average_if_accepted(plan: Plan, offer: Offer) -> Money? {
  claim is_average_if_accepted(result, plan.sale, offer)

  if not plan.sale.is_in_time(0, offer) { return none }
  Money.units(plan.worth_of_accepting(0, offer).rounded_share(1))
}

// `offer` is the one that's accepted today, or the one that's kept open.
pub spec fn is_outlook(
  outlook: Outlook,
  sale: Sale,
  thresholds: [Thresholds],
  benchmark: Money,
  offer: Offer,
  today: Choice,
) -> Bool {
  endings = outlook.endings
  following.are_odds_of(endings, sale, thresholds, offer, today)
    and is_nearest(
      outlook.average.units,
      following.average_of(endings, :net_proceeds),
      endings.total.value(),
    )
    and is_chance(outlook.sells, endings, ending => ending.is_sold)
    and is_chance(outlook.worse, endings, ending => ending.net < benchmark)
    and is_chance(outlook.same, endings, ending => ending.net == benchmark)
    and is_chance(outlook.better, endings, ending => ending.net > benchmark)
    and is_distribution(outlook.nets, endings)
}

pub spec fn is_chance(chance: Chance, endings: Odds<Ending>, holds: fn(Ending) -> Bool) -> Bool {
  chance.numerator.value() == weighted(endings.branches, ending => one_if(holds(ending)))
    and chance.denominator == endings.total
}

// Whether each amount comes just once, with the chance of all the endings that net it.
pub spec fn is_distribution(nets: Odds<Money>, endings: Odds<Ending>) -> Bool {
  nets.total == endings.total and odds.are_distinct(nets.branches) and every net: Money {
    weight_for(nets.branches, net)
      == weighted(endings.branches, ending => one_if(ending.net == net))
  }
}

fn outlook(
  plan: Plan,
  thresholds: [Thresholds],
  benchmark: Money,
  offer: Offer,
  today: Choice,
) -> Outlook {
  proved require worth.are_thresholds(plan.sale, thresholds)
  proved require worth.is_in_time(plan.sale, 0, offer)
  claim is_outlook(result, plan.sale, thresholds, benchmark, offer, today)

  endings = forecast.endings(plan, thresholds, offer, today)
  average = match today {
    :accept => plan.worth_of_accepting(0, offer)
    :wait => plan.worth_of_waiting(0, offer)
  }

  proof endings_average_the_worth(endings, plan.sale, thresholds, offer, today)
  Outlook {
    average: Money.units(average.rounded_share(1)),
    sells: endings.chance_that(ending => ending.is_sold),
    worse: endings.chance_that(ending => ending.net < benchmark),
    same: endings.chance_that(ending => ending.net == benchmark),
    better: endings.chance_that(ending => ending.net > benchmark),
    nets: endings.map(ending => ending.net),
    endings: proof_only(endings),
  }
}
