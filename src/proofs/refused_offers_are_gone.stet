// Proves that a refused offer only comes back if the agent says that it can. None of this runs.
import ../definitions/following { Course, are_odds_of }
import ../definitions/worth { hits, net_of_deal, terms, waiting }
import ../forecast { Ending }
import ../odds { Odds, weight_for }
import ../sale as sales { Offer, Sale, Thresholds }
import ./endings_are_possible { each_ending_is_possible }

// Unless the agent gives it a chance of returning, a refused offer is as good as no offer.
pub proof fn refused_offers_are_gone(sale: Sale, week: Int, refused: Offer) {
  claim if sale.weeks.get(week) is some(next) and hits(next.return_chance) == 0 {
    waiting(sale, week, refused) == waiting(sale, week, none)
  }
}

// Unless the agent gives it a chance of returning, a refused offer changes no ending's chance.
pub proof fn refused_offers_change_no_odds(course: Course, week: Int, refused: Offer) {
  claim if course.sale.weeks.get(week) is some(next) and hits(next.return_chance) == 0 {
    course.waiting(week, refused) == course.waiting(week, none)
  }
}

// If no offer can return, an owner who waits is never shown a sale that nobody will offer: each one
// is of a week's new offer, which reaches that week's threshold and closes by the deadline.
pub proof fn only_new_offers_are_sold(
  endings: Odds<Ending>,
  sale: Sale,
  thresholds: [Thresholds],
  kept: Offer,
  ending: Ending,
) {
  require are_odds_of(endings, sale, thresholds, kept, :wait), nothing_returns(sale)
  claim if ending.is_sold and weight_for(endings.branches, ending) != 0 {
    is_of_new_offer(sale, thresholds, ending)
  }

  each_ending_is_possible(endings, sale, thresholds, kept, :wait, ending)
}

pub spec fn nothing_returns(sale: Sale) -> Bool {
  every week in sale.weeks { hits(week.return_chance) == 0 }
}

pub spec fn is_of_new_offer(sale: Sale, thresholds: [Thresholds], ending: Ending) -> Bool {
  any before, next in sale.weeks {
    any branch in next.offers.branches {
      branch.outcome is some(offer)
        and before + 1 + terms(sale, offer).closing_weeks <= sale.weeks.size
        and thresholds.get(before + 1) is some(row)
        and following.reaches(sale, before + 1, offer, row)
        and ending.net.units == net_of_deal(sale, before + 1, offer)
    }
  }
}
