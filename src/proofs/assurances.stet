// What follows from the definitions in following.stet, and so holds of the odds that are printed.
// None of this runs.
import ../definitions/following { Course, are_odds_of, average_of }
import ../definitions/worth {
  are_thresholds, hits, last_lost_week, last_week, net_of_deal, on_the_table, terms, waiting,
}
import ../forecast { Choice, Ending }
import ../odds { Odds, weight_for }
import ../sale as sales { Offer, Sale, Thresholds }

// Following the plan's thresholds nets, on average, exactly what the plan says a choice is worth.
pub proof fn endings_average_the_worth(
  endings: Odds<Ending>,
  sale: Sale,
  thresholds: [Thresholds],
  offer: Offer,
  today: Choice,
) {
  require are_odds_of(endings, sale, thresholds, offer, today), are_thresholds(sale, thresholds)
  claim average_of(endings, :net_proceeds) == match today {
    :accept => worth.accepting(sale, 0, offer)
    :wait => worth.waiting(sale, 0, offer)
  }

  course = Course { sale, thresholds, measure: :net_proceeds }
  waiting_is_best(course, 0, offer)
  accepting_is_best(course, 0, offer)
}

spec fn is_best(course: Course) -> Bool {
  course.measure is :net_proceeds and are_thresholds(course.sale, course.thresholds)
}

proof fn waiting_is_best(course: Course, week: Int, refused: Offer?) {
  require is_best(course), 0 <= week <= last_week(course.sale)
  decreases (last_week(course.sale) - week, 0)
  claim course.waiting(week, refused) == worth.waiting(course.sale, week, refused)

  if week < last_week(course.sale) {
    count = course.sale.weeks[week].offers.branches.size
    facing_is_best(course, week + 1, refused, count)

    // The same goes for a week in which the offer doesn't return.
    facing_is_best(course, week + 1, none, count)
  }
}

proof fn accepting_is_best(course: Course, week: Int, offer: Offer) {
  require is_best(course), 0 <= week <= last_week(course.sale)
  decreases (last_week(course.sale) - week, 1)
  claim course.accepting(week, offer) == worth.accepting(course.sale, week, offer)

  back = last_lost_week(course.sale, week, terms(course.sale, offer).lost_weeks)
  waiting_is_best(course, back, none)
}

proof fn facing_is_best(course: Course, week: Int, returned: Offer?, count: Int) {
  require is_best(course), 1 <= week <= last_week(course.sale)
  require 0 <= count <= course.sale.weeks[week - 1].offers.branches.size
  decreases (last_week(course.sale) - week, 2 + count)
  claim course.facing(week, returned, count) == worth.facing(course.sale, week, returned, count)

  if count > 0 {
    facing_is_best(course, week, returned, count - 1)
    offer = on_the_table(
      course.sale,
      week,
      returned,
      course.sale.weeks[week - 1].offers.branches[count - 1].outcome,
    )
    waiting_is_best(course, week, offer)
    if offer is some(held) { accepting_is_best(course, week, held) }
  }
}

// Unless the agent gives it a chance of returning, a refused offer is as good as no offer.
pub proof fn refused_offers_are_gone(sale: Sale, week: Int, refused: Offer) {
  claim if sale.weeks.get(week) is some(next) and hits(next.return_chance) == 0 {
    waiting(sale, week, refused) == waiting(sale, week, none)
  }
}

// Unless the agent gives it a chance of returning, a refused offer changes no ending's chance.
pub proof fn refused_offers_change_no_odds(course: Course, week: Int, refused: Offer) {
  claim if course.sale.weeks.get(week) is some(next) and hits(next.return_chance) == 0 {
    course.waiting(week, refused) == course.waiting(week, none)
  }
}

// If no offer can return, an owner who waits is never shown a sale that nobody will offer: each one
// is of a week's new offer, which reaches that week's threshold and closes by the deadline.
pub proof fn only_new_offers_are_sold(
  endings: Odds<Ending>,
  sale: Sale,
  thresholds: [Thresholds],
  offer: Offer,
  ending: Ending,
) {
  require are_odds_of(endings, sale, thresholds, offer, :wait), nothing_returns(sale)
  claim if ending.is_sold and weight_for(endings.branches, ending) != 0 {
    is_of_new_offer(sale, thresholds, ending)
  }

  if ending.is_sold and not is_of_new_offer(sale, thresholds, ending) {
    waiting_never_ends_so(Course { sale, thresholds, measure: :chance_of(ending) }, 0, offer)
    prove weight_for(endings.branches, ending) == average_of(endings, :chance_of(ending))
  }
}

pub spec fn nothing_returns(sale: Sale) -> Bool {
  every week in sale.weeks { hits(week.return_chance) == 0 }
}

pub spec fn is_of_new_offer(sale: Sale, thresholds: [Thresholds], ending: Ending) -> Bool {
  any before, next in sale.weeks {
    any branch in next.offers.branches {
      branch.outcome is some(offer)
        and before + 1 + terms(sale, offer).closing_weeks <= sale.weeks.size
        and thresholds.get(before + 1) is some(row)
        and following.reaches(sale, before + 1, offer, row)
        and ending.net.units == net_of_deal(sale, before + 1, offer)
    }
  }
}

spec fn is_impossible(course: Course) -> Bool {
  course.measure is :chance_of(ending)
    and ending.is_sold
    and nothing_returns(course.sale)
    and not is_of_new_offer(course.sale, course.thresholds, ending)
}

proof fn waiting_never_ends_so(course: Course, week: Int, refused: Offer?) {
  require is_impossible(course), 0 <= week <= last_week(course.sale)
  decreases (last_week(course.sale) - week, 0)
  claim course.waiting(week, refused) == 0

  if week < last_week(course.sale) {
    facing_never_ends_so(course, week + 1, course.sale.weeks[week].offers.branches.size)
  }
}

proof fn facing_never_ends_so(course: Course, week: Int, count: Int) {
  require is_impossible(course), 1 <= week <= last_week(course.sale)
  require 0 <= count <= course.sale.weeks[week - 1].offers.branches.size
  decreases (last_week(course.sale) - week, 1 + count)
  claim course.facing(week, none, count) == 0

  if count > 0 {
    facing_never_ends_so(course, week, count - 1)
    offer = course.sale.weeks[week - 1].offers.branches[count - 1].outcome

    // Neither refusing the offer nor a collapse can lead to the ending.
    waiting_never_ends_so(course, week, offer)
    if offer is some(held) {
      back = last_lost_week(course.sale, week, terms(course.sale, held).lost_weeks)
      waiting_never_ends_so(course, back, none)
    }

    prove course.deciding(week, offer) == 0
  }
}
