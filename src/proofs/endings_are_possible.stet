// Proves that the odds give no chance to an ending that can't happen. The proofs about commission,
// the deadline and refused offers all follow from this one. None of this runs.
//
// `chosen` is the one of today's offers that's accepted or kept open.
import ../definitions/following { Course, are_odds_of, average_of }
import ../definitions/worth {
  hits, last_lost_week, last_week, net_of_deal, net_of_fallback, on_the_table, terms,
}
import ../forecast { Choice, Ending }
import ../odds { Odds, weight_for }
import ../sale as sales { Offer, Sale, Thresholds, Week }

pub proof fn each_ending_is_possible(
  endings: Odds<Ending>,
  sale: Sale,
  thresholds: [Thresholds],
  chosen: Offer,
  today: Choice,
  ending: Ending,
) {
  require are_odds_of(endings, sale, thresholds, chosen, today)
  claim if weight_for(endings.branches, ending) != 0 {
    (today is :accept and is_of_deal(sale, 0, chosen, ending))
      or can_come_later(sale, thresholds, chosen, ending)
  }

  if not can_come_later(sale, thresholds, chosen, ending) {
    course = Course { sale, thresholds, measure: :chance_of(ending) }
    waiting_never_ends_so(course, chosen, 0, chosen)
    if not is_of_deal(sale, 0, chosen, ending) {
      accepting_never_ends_so(course, chosen, 0, chosen)
    }

    prove weight_for(endings.branches, ending) == average_of(endings, :chance_of(ending))
  }
}

// Whether it's the fallback, or the sale of an offer that reaches its threshold after today.
pub spec fn can_come_later(
  sale: Sale,
  thresholds: [Thresholds],
  chosen: Offer,
  ending: Ending,
) -> Bool {
  if not ending.is_sold { return ending.net.units == net_of_fallback(sale) }
  any before, next in sale.weeks {
    any offer: Offer {
      (is_new_in(next, offer) or can_return_in(sale, chosen, next, offer))
        and thresholds.get(before + 1) is some(row)
        and following.reaches(sale, before + 1, offer, row)
        and is_of_deal(sale, before + 1, offer, ending)
    }
  }
}

pub spec fn is_of_deal(sale: Sale, accepted_in: Int, offer: Offer, ending: Ending) -> Bool {
  ending.is_sold and ending.net.units == net_of_deal(sale, accepted_in, offer)
}

pub spec fn is_new_in(week: Week, offer: Offer?) -> Bool {
  any branch in week.offers.branches { branch.outcome == offer }
}

pub spec fn can_return_in(sale: Sale, chosen: Offer, week: Week, offer: Offer?) -> Bool {
  hits(week.return_chance) > 0 and can_be_on_the_table(sale, chosen, offer)
}

pub spec fn can_be_on_the_table(sale: Sale, chosen: Offer, offer: Offer?) -> Bool {
  offer is none or offer == chosen or any week in sale.weeks { is_new_in(week, offer) }
}

spec fn is_impossible(course: Course, chosen: Offer) -> Bool {
  course.measure is :chance_of(ending)
    and not can_come_later(course.sale, course.thresholds, chosen, ending)
}

proof fn waiting_never_ends_so(course: Course, chosen: Offer, week: Int, refused: Offer?) {
  require is_impossible(course, chosen), 0 <= week <= last_week(course.sale)
  require can_be_on_the_table(course.sale, chosen, refused)
  decreases (last_week(course.sale) - week, 0)
  claim course.waiting(week, refused) == 0

  if week < last_week(course.sale) {
    next = course.sale.weeks[week]
    count = next.offers.branches.size
    if hits(next.return_chance) > 0 {
      facing_never_ends_so(course, chosen, week + 1, refused, count)
    }

    // The same goes for a week in which the offer doesn't return.
    facing_never_ends_so(course, chosen, week + 1, none, count)
  }
}

proof fn accepting_never_ends_so(course: Course, chosen: Offer, week: Int, offer: Offer) {
  require is_impossible(course, chosen), 0 <= week <= last_week(course.sale)
  require course.measure is :chance_of(ending) and not is_of_deal(course.sale, week, offer, ending)
  decreases (last_week(course.sale) - week, 1)
  claim course.accepting(week, offer) == 0

  back = last_lost_week(course.sale, week, terms(course.sale, offer).lost_weeks)
  waiting_never_ends_so(course, chosen, back, none)
}

proof fn facing_never_ends_so(
  course: Course,
  chosen: Offer,
  week: Int,
  returned: Offer?,
  count: Int,
) {
  require is_impossible(course, chosen), 1 <= week <= last_week(course.sale)
  require returned is none
    or can_return_in(course.sale, chosen, course.sale.weeks[week - 1], returned)
  require 0 <= count <= course.sale.weeks[week - 1].offers.branches.size
  decreases (last_week(course.sale) - week, 2 + count)
  claim course.facing(week, returned, count) == 0

  if count > 0 {
    facing_never_ends_so(course, chosen, week, returned, count - 1)
    fresh = course.sale.weeks[week - 1].offers.branches[count - 1].outcome
    offer = on_the_table(course.sale, week, returned, fresh)
    waiting_never_ends_so(course, chosen, week, offer)
    if offer is some(held)
        and course.thresholds.get(week) is some(row)
        and following.reaches(course.sale, week, held, row) {
      accepting_never_ends_so(course, chosen, week, held)
    }
  }
}
