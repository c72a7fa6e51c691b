// Why the odds count no sale that closes after the deadline, and why every outcome pays commission
// exactly once. None of this runs.
import ../definitions/following { Course, are_odds_of, average_of }
import ../definitions/worth {
  after_commission, commission_on, costs_by, is_in_time, last_lost_week, last_week, on_the_table,
  terms,
}
import ../forecast { Choice, Ending }
import ../money { Amount }
import ../odds { Odds, weight_for }
import ../sale as sales { Offer, Sale, Thresholds }

// Today's offer is in time, and so is the one that's kept open, as
// late_offers_add_nothing.stet shows.
pub proof fn no_sale_closes_late(
  endings: Odds<Ending>,
  sale: Sale,
  thresholds: [Thresholds],
  offer: Offer,
  today: Choice,
  ending: Ending,
) {
  require are_odds_of(endings, sale, thresholds, offer, today), is_in_time(sale, 0, offer)
  claim if ending.is_sold and weight_for(endings.branches, ending) != 0 {
    is_of_timely_deal(sale, offer, ending)
  }

  if weight_for(endings.branches, ending) != 0 {
    commission_is_paid_once(endings, sale, thresholds, offer, today, ending)
  }
}

// An outcome nets one price, less the commission on that price and the costs. Nothing else comes
// off it, whatever collapsed on the way.
pub proof fn commission_is_paid_once(
  endings: Odds<Ending>,
  sale: Sale,
  thresholds: [Thresholds],
  offer: Offer,
  today: Choice,
  ending: Ending,
) {
  require are_odds_of(endings, sale, thresholds, offer, today), is_in_time(sale, 0, offer)
  require weight_for(endings.branches, ending) != 0
  claim is_of_one_sale(sale, offer, ending)

  if not is_of_one_sale(sale, offer, ending) {
    course = Course { sale, thresholds, measure: :chance_of(ending) }
    waiting_never_ends_so(course, offer, 0, offer)
    accepting_never_ends_so(course, offer, 0, offer)
    prove weight_for(endings.branches, ending) == average_of(endings, :chance_of(ending))
  }
}

pub proof fn no_contract_costs_nothing(sale: Sale, price: Amount) {
  claim if sale.commission is none { after_commission(sale, price) == price.units }
}

pub spec fn is_of_one_sale(sale: Sale, stays: Offer, ending: Ending) -> Bool {
  if ending.is_sold { return is_of_timely_deal(sale, stays, ending) }
  ending.net.units
    == sale.fallback.units - commission_on(sale, sale.fallback) - costs_by(sale, sale.weeks.size)
}

// Whether it's what some offer nets, when its own buyer closes by the deadline.
pub spec fn is_of_timely_deal(sale: Sale, stays: Offer, ending: Ending) -> Bool {
  any offer: Offer {
    can_be_on_the_table(sale, stays, offer)
      and any week in 0..=sale.weeks.size { closes_as(sale, week, offer, ending) }
  }
}

pub spec fn closes_as(sale: Sale, accepted_in: Int, offer: Offer, ending: Ending) -> Bool {
  closed = accepted_in + terms(sale, offer).closing_weeks
  closed <= sale.weeks.size
    and ending.net.units
      == offer.price.units - commission_on(sale, offer.price) - costs_by(sale, closed)
}

// Of today's offers, only the one that's accepted or kept open counts.
pub spec fn can_be_on_the_table(sale: Sale, stays: Offer, offer: Offer?) -> Bool {
  offer is none or offer == stays or any week in sale.weeks {
    any branch in week.offers.branches { branch.outcome == offer }
  }
}

spec fn is_impossible(course: Course, stays: Offer) -> Bool {
  course.measure is :chance_of(ending) and not is_of_one_sale(course.sale, stays, ending)
}

proof fn waiting_never_ends_so(course: Course, stays: Offer, week: Int, refused: Offer?) {
  require is_impossible(course, stays), 0 <= week <= last_week(course.sale)
  require can_be_on_the_table(course.sale, stays, refused)
  decreases (last_week(course.sale) - week, 0)
  claim course.waiting(week, refused) == 0

  if week < last_week(course.sale) {
    count = course.sale.weeks[week].offers.branches.size
    facing_never_ends_so(course, stays, week + 1, refused, count)

    // The same goes for a week in which the offer doesn't return.
    facing_never_ends_so(course, stays, week + 1, none, count)
  }
}

proof fn accepting_never_ends_so(course: Course, stays: Offer, week: Int, offer: Offer) {
  require is_impossible(course, stays), 0 <= week, is_in_time(course.sale, week, offer)
  require can_be_on_the_table(course.sale, stays, offer)
  decreases (last_week(course.sale) - week, 1)
  claim course.accepting(week, offer) == 0

  back = last_lost_week(course.sale, week, terms(course.sale, offer).lost_weeks)
  waiting_never_ends_so(course, stays, back, none)
}

proof fn facing_never_ends_so(
  course: Course,
  stays: Offer,
  week: Int,
  returned: Offer?,
  count: Int,
) {
  require is_impossible(course, stays), 1 <= week <= last_week(course.sale)
  require can_be_on_the_table(course.sale, stays, returned)
  require 0 <= count <= course.sale.weeks[week - 1].offers.branches.size
  decreases (last_week(course.sale) - week, 2 + count)
  claim course.facing(week, returned, count) == 0

  if count > 0 {
    facing_never_ends_so(course, stays, week, returned, count - 1)
    fresh = course.sale.weeks[week - 1].offers.branches[count - 1].outcome
    offer = on_the_table(course.sale, week, returned, fresh)
    waiting_never_ends_so(course, stays, week, offer)
    if offer is some(held) and is_in_time(course.sale, week, held) {
      accepting_never_ends_so(course, stays, week, held)
    }
  }
}
