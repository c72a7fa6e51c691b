// Works backward from the deadline, to find what accepting and waiting are worth in each week.
//
// All the worths of one week share a denominator, so only their numerators are kept.
// definitions/worth.stet defines them.
import big { Integer }
import ./definitions/worth
import ./fraction { Chance, Fraction }
import ./ladder { Ladder }
import ./odds { Branch, weighted }
import ./proofs/higher_net_is_better { greater_worth_stays }
import ./sale as sales { Buyer, Offer, Sale }

// What's worked out once for each week.
type Stage {
  scale: Integer,
  // The worth of having each of next week's new offers on the table, or none if no offer can return
  // to meet them.
  next_offers: Ladder?,
  // The sum of those worths, with each weighted by its chance.
  next_average: Integer,
  // The worth of waiting when there's no offer that could return.
  empty_handed: Integer,
  // For each buyer, the worth of going back on the market if this week's deal with them collapses.
  restarts: List<Integer>,
}

pub type Plan {
  pub readonly sale: Sale,
  // These run backward, from the last week in which an offer can be accepted.
  stages: List<Stage>,
  // Some offers' worths, by week. This is only for speed.
  known_worths: Map<(Size, Offer), Integer> = Map(),
}
  claim every at, stage in @stages { is_right(@sale, worth.last_week(@sale) - at, stage) }
  claim every key, known in @known_worths { known.value() == worth.best(@sale, key.0, key.1) }

spec fn is_right(sale: Sale, week: Int, stage: Stage) -> Bool {
  last = worth.last_week(sale)
  0 <= week <= last
    and stage.scale.value() == worth.scale(sale, week)
    and stage.empty_handed.value() == worth.waiting(sale, week, none)
    and stage.restarts.size == sale.buyers.size
    and every at, restart in stage.restarts {
      restart.value() == worth.restarting(sale, week, sale.buyers[at].lost_weeks)
    }
    and if week < last {
      offers = sale.weeks[week].offers.branches
      stage.next_average.value() == worth.facing(sale, week + 1, none, offers.size)
        and match stage.next_offers {
          none => worth.hits(sale.weeks[week].return_chance) == 0
          some(worths) => are_new_worths(sale, week + 1, worths.rungs, offers.size)
        }
    } else {
      stage.next_offers is none
    }
}

// Whether these can stand for a week's new offers, whichever offer returns to meet them.
spec fn are_new_worths(sale: Sale, week: Int, worths: [Branch<Integer>], count: Int) -> Bool {
  every returned: Offer {
    worth.facing(sale, week, returned, count)
      == weighted(worths, fresh => max(worth.best(sale, week, returned), fresh.value()))
  }
}

pub fn Plan.new(take sale: Sale) -> Plan {
  // Every other claim about a plan is in terms of its own copy of the sale.
  claim result.sale == old sale
  claim result.stages.size == worth.last_week(result.sale) + 1

  var plan = Plan { stages: [last_stage(sale)], sale }
  for week in reverse 0..plan.sale.last_week() {
    plan.remember_worths(week + 1)
    plan.stages.push(plan.earlier_stage(week))
  }

  plan
}

// After the last week's choice, all that's left is the fallback.
fn last_stage(sale: Sale) -> Stage {
  claim is_right(sale, worth.last_week(sale), result)

  fallback = Integer.from_int(sale.net_of_fallback().units)
  Stage {
    scale: Integer.from_int(1),
    next_offers: none,
    next_average: Integer.from_int(0),
    empty_handed: fallback,
    restarts: List.filled(sale.buyers.size, fallback),
  }
}

// The plan has to have the stages of all the later weeks.
fn Plan.earlier_stage(self, week: Size) -> Stage {
  require week < @sale.last_week()
  claim is_right(@sale, week, result)

  next = @sale.week_after(week)
  var worths = List<Branch<Integer>>(), next_average = Integer.from_int(0)
  for at, offer in next.offers.branches {
    invariant next_average.value() == worth.facing(@sale, week + 1, none, at)
    invariant are_new_worths(@sale, week + 1, worths, at)

    prove every returned: Offer {
      worth.best(@sale, week + 1, worth.on_the_table(@sale, week + 1, returned, offer.outcome))
        == max(worth.best(@sale, week + 1, returned), worth.best(@sale, week + 1, offer.outcome))
    } by {
      greater_worth_stays(@sale, week + 1, returned, offer.outcome)
    }

    best = @best(week + 1, offer.outcome)
    next_average = next_average.add(offer.weight.mul(best))
    worths.push(Branch { outcome: best, weight: offer.weight })
  }

  next_offers: Ladder? = if next.return_chance.numerator.is_zero() { none } else { Ladder(worths) }
  empty_handed = next.return_chance.denominator.mul(next_average)
  var restarts = List<Integer>()
  for at, buyer in @sale.buyers {
    invariant restarts.size == at and every done, restart in restarts {
      restart.value() == worth.restarting(@sale, week, @sale.buyers[done].lost_weeks)
    }

    restarts.push(@restarting(week, buyer, empty_handed))
  }

  scale = growth(@sale, week, week + 1).mul(@stage(week + 1).scale)
  Stage { scale, next_offers, next_average, empty_handed, restarts }
}

// This week's own stage isn't in the plan yet, so it needs the worth of waiting `empty_handed`.
fn Plan.restarting(self, week: Size, buyer: Buyer, empty_handed: Integer) -> Integer {
  proved require week < @sale.last_week()
  proved require empty_handed.value() == worth.waiting(@sale, week, none)
  claim result.value() == worth.restarting(@sale, week, buyer.lost_weeks)

  back = @sale.last_lost_week(week, buyer)
  if back == week { empty_handed } else { growth(@sale, week, back).mul(@stage(back).empty_handed) }
}

// Finding a worth from scratch takes a pass through all the later weeks. So if offers can return,
// this keeps those that will be asked for again: the new offers', and any that ranking needs.
fn Plan.remember_worths(edit self, week: Size) {
  current = @sale.week_after(week - 1)
  if current.return_chance.numerator.is_zero() { return }
  offers = if @sale.ranks_need_worths() {
    @sale.possible_offers(week).keys()
  } else {
    current.new_offers()
  }

  for offer in offers { @known_worths[(week, offer)] = @best(week, offer) }
}

pub fn Plan.beats_waiting(self, week: Size, offer: Offer, kept: Offer) -> Bool {
  claim result == worth.beats_waiting(@sale, week, offer, kept)

  if not @sale.is_in_time(week, offer) { return false }
  waiting = @waiting(week, kept).mul(@sale.collapse_total)
  @accepting(week, offer).compare(waiting) >= 0
}

pub fn Plan.worth_of_accepting(self, week: Size, offer: Offer) -> Fraction {
  claim result.numerator.value() == worth.accepting(@sale, week, offer)
  claim result.denominator.value() == worth.scale(@sale, week) * worth.collapse_total(@sale)

  denominator = @stage(week).scale.mul(@sale.collapse_total)
  Fraction { numerator: @accepting(week, offer), denominator }
}

pub fn Plan.worth_of_waiting(self, week: Size, refused: Offer) -> Fraction {
  claim result.numerator.value() == worth.waiting(@sale, week, refused)
  claim result.denominator.value() == worth.scale(@sale, week)

  Fraction { numerator: @waiting(week, refused), denominator: @stage(week).scale }
}

fn Plan.stage(self, week: Size) -> read Stage {
  claim is_right(@sale, week, result)

  @stages[@sale.last_week() - week]
}

pub fn Plan.accepting(self, week: Size, offer: Offer) -> Integer {
  claim result.value() == worth.accepting(@sale, week, offer)

  stage = @stage(week)
  closed = stage.scale.mul_int(@sale.net_of_deal(week, offer).units)
  gamble(@sale.buyer_of(offer).collapse_chance, stage.restarts[offer.buyer], closed)
}

pub fn Plan.waiting(self, week: Size, refused: Offer) -> Integer {
  claim result.value() == worth.waiting(@sale, week, refused)

  stage = @stage(week)
  next_offers = stage.next_offers else return stage.empty_handed
  returned = next_offers.average_at_least(@best(week + 1, refused))
  gamble(@sale.week_after(week).return_chance, returned, stage.next_average)
}

// The worth of having this offer on the table, and making the better choice about it.
pub fn Plan.best(self, week: Size, offer: Offer?) -> Integer {
  claim result.value() == worth.best(@sale, week, offer)

  rescale = @sale.collapse_total
  held = offer else return @stage(week).empty_handed.mul(rescale)
  if @known_worths.get((week, held)) is some(known) { return known }
  waiting = @waiting(week, held).mul(rescale)
  if not @sale.is_in_time(week, held) { return waiting }
  accepting = @accepting(week, held)
  if accepting.compare(waiting) >= 0 { accepting } else { waiting }
}

// How many times larger one week's scale is than a later week's.
fn growth(sale: Sale, earlier: Size, later: Size) -> Integer {
  claim result.value() == worth.growth(sale, earlier, later)

  var product = Integer.from_int(1)
  for week in reverse earlier..later {
    invariant product.value() == worth.growth(sale, week, later)

    next = sale.week_after(week)
    gambles = next.return_chance.denominator.mul(next.offers.total).mul(sale.collapse_total)
    product = gambles.mul(product)
  }

  product
}

// The average of two worths, times the chance's denominator.
fn gamble(chance: Chance, if_so: Integer, if_not: Integer) -> Integer {
  claim result.value() == worth.gamble(chance, if_so.value(), if_not.value())

  if chance.numerator.is_zero() { return chance.denominator.mul(if_not) }
  chance.numerator.mul(if_so).add(chance.denominator.sub(chance.numerator).mul(if_not))
}
