// Defines the odds of following some thresholds, for the claims in forecast.stet. None of it runs.
//
// It works backward, as worth.stet does and over the same denominators. But the owner goes by the
// thresholds, whether or not they're the best ones, and it can average any measure of the ending.
import ../forecast { Choice, Ending }
import ../odds { Odds, one_if, weighted }
import ../sale as sales { Offer, Sale, Thresholds }
import ./worth {
  collapse_total, gamble, growth, last_lost_week, last_week, net_of_deal, net_of_fallback,
  on_the_table, scale, terms, weeks_left,
}

// `chance_of` is 1 for that ending and 0 for the rest, so its average is that ending's chance.
pub type Measure = net_proceeds | chance_of(Ending)

pub spec fn score(measure: Measure, net: Int, is_sold: Bool) -> Int {
  match measure {
    :net_proceeds => net
    :chance_of(ending) => one_if(ending.net.units == net and ending.is_sold == is_sold)
  }
}

pub spec fn average_of(endings: Odds<Ending>, measure: Measure) -> Int {
  weighted(endings.branches, ending => score(measure, ending.net.units, ending.is_sold))
}

// Whether these are the odds of today's choice, and then of following the thresholds. `chosen` is
// the offer that's accepted today, or the one that's kept open.
pub spec fn are_odds_of(
  endings: Odds<Ending>,
  sale: Sale,
  thresholds: [Thresholds],
  chosen: Offer,
  today: Choice,
) -> Bool {
  endings.total.value() == denominator(sale, today) and every measure: Measure {
    average_of(endings, measure) == Course { sale, thresholds, measure }.choosing(chosen, today)
  }
}

pub spec fn denominator(sale: Sale, today: Choice) -> Int {
  match today {
    :accept => scale(sale, 0) * collapse_total(sale)
    :wait => scale(sale, 0)
  }
}

// Each of its methods gives the measure's average, from some point in the sale on.
pub spec data Course { sale: Sale, thresholds: [Thresholds], measure: Measure }

pub spec fn Course.choosing(self, chosen: Offer, today: Choice) -> Int {
  match today {
    :accept => @accepting(0, chosen)
    :wait => @waiting(0, chosen)
  }
}

// The deal closes, or it collapses and the owner sits out the lost weeks with no offer in hand.
pub spec fn Course.accepting(self, week: Int, offer: Offer) -> Int {
  decreases (weeks_left(@sale, week), 1)

  buyer = terms(@sale, offer)
  net = net_of_deal(@sale, week, offer)
  back = last_lost_week(@sale, week, buyer.lost_weeks)
  collapsed = growth(@sale, week, back) * @waiting(back, none)
  gamble(buyer.collapse_chance, collapsed, scale(@sale, week) * score(@measure, net, true))
}

// The owner goes on to the next week, where the refused offer may return, or takes the fallback.
pub spec fn Course.waiting(self, week: Int, refused: Offer?) -> Int {
  decreases (weeks_left(@sale, week), 0)

  if not (0 <= week < last_week(@sale)) { return @falling_back() }
  next = @sale.weeks[week]
  count = next.offers.branches.size
  gamble(next.return_chance, @facing(week + 1, refused, count), @facing(week + 1, none, count))
}

pub spec fn Course.falling_back(self) -> Int { score(@measure, net_of_fallback(@sale), false) }

// Adds up the first `count` of a week's possible new offers, each weighted by its chance.
pub spec fn Course.facing(self, week: Int, returned: Offer?, count: Int) -> Int {
  decreases (weeks_left(@sale, week), 3 + max(count, 0))

  current = @sale.weeks.get(week - 1) else return 0
  offer = current.offers.branches.get(count - 1) else return 0
  @facing(week, returned, count - 1)
    + offer.weight.value() * @deciding(week, on_the_table(@sale, week, returned, offer.outcome))
}

// The offer on the table is accepted if it reaches its buyer's threshold for the week.
pub spec fn Course.deciding(self, week: Int, offer: Offer?) -> Int {
  decreases (weeks_left(@sale, week), 2)

  if offer is some(held)
      and @thresholds.get(week) is some(row)
      and reaches(@sale, week, held, row) {
    @accepting(week, held)
  } else {
    collapse_total(@sale) * @waiting(week, offer)
  }
}

pub spec fn reaches(sale: Sale, week: Int, offer: Offer, row: Thresholds) -> Bool {
  worth.is_in_time(sale, week, offer)
    and offer.buyer < row.size
    and row[offer.buyer] is some(threshold)
    and threshold.admits(offer.price)
}
