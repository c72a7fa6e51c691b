// Proves that the two definitions agree, so the average that's printed is that of the odds that are
// printed. None of this runs.
import ../definitions/following { Course, are_odds_of, average_of }
import ../definitions/worth { are_thresholds, last_lost_week, last_week, on_the_table, terms }
import ../forecast { Choice, Ending }
import ../odds { Odds }
import ../sale as sales { Offer, Sale, Thresholds }

// Following the plan's thresholds nets, on average, exactly what the plan says a choice is worth.
pub proof fn endings_average_the_worth(
  endings: Odds<Ending>,
  sale: Sale,
  thresholds: [Thresholds],
  offer: Offer,
  today: Choice,
) {
  require are_odds_of(endings, sale, thresholds, offer, today), are_thresholds(sale, thresholds)
  claim average_of(endings, :net_proceeds) == match today {
    :accept => worth.accepting(sale, 0, offer)
    :wait => worth.waiting(sale, 0, offer)
  }

  course = Course { sale, thresholds, measure: :net_proceeds }
  waiting_is_best(course, 0, offer)
  accepting_is_best(course, 0, offer)
}

spec fn is_best(course: Course) -> Bool {
  course.measure is :net_proceeds and are_thresholds(course.sale, course.thresholds)
}

proof fn waiting_is_best(course: Course, week: Int, refused: Offer?) {
  require is_best(course), 0 <= week <= last_week(course.sale)
  decreases (last_week(course.sale) - week, 0)
  claim course.waiting(week, refused) == worth.waiting(course.sale, week, refused)

  if week < last_week(course.sale) {
    count = course.sale.weeks[week].offers.branches.size
    facing_is_best(course, week + 1, refused, count)

    // The same goes for a week in which the offer doesn't return.
    facing_is_best(course, week + 1, none, count)
  }
}

proof fn accepting_is_best(course: Course, week: Int, offer: Offer) {
  require is_best(course), 0 <= week <= last_week(course.sale)
  decreases (last_week(course.sale) - week, 1)
  claim course.accepting(week, offer) == worth.accepting(course.sale, week, offer)

  back = last_lost_week(course.sale, week, terms(course.sale, offer).lost_weeks)
  waiting_is_best(course, back, none)
}

proof fn facing_is_best(course: Course, week: Int, returned: Offer?, count: Int) {
  require is_best(course), 1 <= week <= last_week(course.sale)
  require 0 <= count <= course.sale.weeks[week - 1].offers.branches.size
  decreases (last_week(course.sale) - week, 2 + count)
  claim course.facing(week, returned, count) == worth.facing(course.sale, week, returned, count)

  if count > 0 {
    facing_is_best(course, week, returned, count - 1)
    offer = on_the_table(
      course.sale,
      week,
      returned,
      course.sale.weeks[week - 1].offers.branches[count - 1].outcome,
    )
    waiting_is_best(course, week, offer)
    if offer is some(held) { accepting_is_best(course, week, held) }
  }
}
