// Defines what accepting and waiting are worth, for the claims in plan.stet. None of this runs.
//
// A worth is the average of the net proceeds in cents, if every later choice is the best one. Each
// is given as a numerator. Waiting is over `scale(sale, week)`. Accepting has one more gamble in
// it, so it's over that times the denominator of the chance of a collapse, and so is `best`.
import ./fraction { Chance }
import ./money { Amount }
import ./sale as sales { Sale }

pub spec fn is_worth_accepting(sale: Sale, week: Int, price: Amount) -> Bool {
  accepting(sale, week, price) >= out_of(sale.collapse_chance) * waiting(sale, week, price)
}

// Whether there's one for each week, which divides the offers worth accepting from the rest.
pub spec fn are_thresholds(sale: Sale, thresholds: [Amount]) -> Bool {
  thresholds.size == last_week(sale) + 1 and every week, threshold in thresholds {
    every price: Amount {
      is_worth_accepting(sale, week, price) == (price >= threshold)
    }
  }
}

// The deal closes, or it collapses and the owner sits out the lost weeks with no offer in hand.
pub spec fn accepting(sale: Sale, week: Int, price: Amount) -> Int {
  decreases (weeks_left(sale, week), 1)

  closed = scale(sale, week) * (price.units - costs_by(sale, week + sale.closing_weeks))
  back = max(week, min(week + sale.lost_weeks, last_week(sale)))
  collapsed = growth(sale, week, back) * waiting(sale, back, none)
  gamble(sale.collapse_chance, collapsed, closed)
}

// The owner goes on to the next week, where the refused offer may return, or takes the fallback.
pub spec fn waiting(sale: Sale, week: Int, refused: Amount?) -> Int {
  decreases (weeks_left(sale, week), 0)

  if not (0 <= week < last_week(sale)) {
    return sale.fallback.units - costs_by(sale, sale.weeks.size)
  }

  next = sale.weeks[week]
  count = next.offers.branches.size
  gamble(
    next.return_chance,
    facing(sale, week + 1, refused, count),
    facing(sale, week + 1, none, count),
  )
}

// Adds up the first `count` of a week's possible new offers, each weighted by its chance.
pub spec fn facing(sale: Sale, week: Int, returned: Amount?, count: Int) -> Int {
  decreases (weeks_left(sale, week), 3 + max(count, 0))

  current = sale.weeks.get(week - 1) else return 0
  offer = current.offers.branches.get(count - 1) else return 0
  facing(sale, week, returned, count - 1)
    + offer.weight.value() * best(sale, week, on_the_table(returned, offer.outcome))
}

// The better choice about the offer on the table.
pub spec fn best(sale: Sale, week: Int, offer: Amount?) -> Int {
  decreases (weeks_left(sale, week), 2)

  refusing = out_of(sale.collapse_chance) * waiting(sale, week, offer)
  if offer is some(price) { max(accepting(sale, week, price), refusing) } else { refusing }
}

pub spec fn on_the_table(returned: Amount?, fresh: Amount?) -> Amount? {
  earlier = returned else return fresh
  if fresh is some(later) and later > earlier { fresh } else { returned }
}

pub spec fn scale(sale: Sale, week: Int) -> Int { growth(sale, week, last_week(sale)) }

// The product of the denominators of all the chances between two weeks.
pub spec fn growth(sale: Sale, earlier: Int, later: Int) -> Int {
  decreases max(later - earlier, 0)
  claim result > 0

  if not (0 <= earlier < min(later, sale.weeks.size)) { return 1 }
  next = sale.weeks[earlier]
  out_of(next.return_chance) * next.offers.total.value() * out_of(sale.collapse_chance)
    * growth(sale, earlier + 1, later)
}

pub spec fn gamble(chance: Chance, if_so: Int, if_not: Int) -> Int {
  hits(chance) * if_so + misses(chance) * if_not
}

pub spec fn hits(chance: Chance) -> Int { chance.numerator.value() }
pub spec fn misses(chance: Chance) -> Int { out_of(chance) - hits(chance) }
pub spec fn out_of(chance: Chance) -> Int { chance.denominator.value() }

pub spec fn costs_by(sale: Sale, week: Int) -> Int {
  if 1 <= week <= sale.weeks.size { sale.weeks[week - 1].costs_so_far.units } else { 0 }
}

pub spec fn last_week(sale: Sale) -> Int { sale.weeks.size - sale.closing_weeks }
pub spec fn weeks_left(sale: Sale, week: Int) -> Int { max(last_week(sale) - week, 0) }
