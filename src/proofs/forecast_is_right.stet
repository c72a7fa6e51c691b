// The proof that the forward pass gives the odds that following.stet defines. None of this runs.
//
// A position's prospects are the average of a measure over the endings that it leads to. Each event
// leaves the prospects the same on average, so at the end they're still those of today's choice.
part of forecast

// The prospects just after this week's choice.
spec fn prospects(course: Course, week: Int, position: Position) -> Int {
  sale = course.sale
  match position {
    :on_market(refused) => course.waiting(week, refused)
    :off_market(back) if week <= back <= last_week(sale) =>
      growth(sale, week, back) * course.waiting(back, none)
    :off_market(_) => scale(sale, week) * course.falling_back()
    :sold(net) => scale(sale, week) * following.score(course.measure, net.units, true)
  }
}

spec fn before_choice(course: Course, week: Int, row: Thresholds, position: Position) -> Int {
  if position is :on_market(some(offer)) and following.reaches(course.sale, week, offer, row) {
    course.accepting(week, offer)
  } else {
    collapse_total(course.sale) * prospects(course, week, position)
  }
}

spec fn before_offers(course: Course, week: Int, position: Position) -> Int {
  current = course.sale.weeks.get(week - 1) else return 0
  offers = current.offers
  if position is :on_market(returned) {
    course.facing(week, returned, offers.branches.size)
  } else {
    offers.total.value() * (collapse_total(course.sale) * prospects(course, week, position))
  }
}

spec fn average_prospects(course: Course, week: Int, positions: Odds<Position>) -> Int {
  weighted(positions.branches, position => prospects(course, week, position))
}

spec fn is_on_course(
  sale: Sale,
  thresholds: [Thresholds],
  offer: Offer,
  today: Choice,
  week: Int,
  positions: Odds<Position>,
) -> Bool {
  positions.total.value() * scale(sale, week) == following.denominator(sale, today)
    and every measure: Measure {
      course = Course { sale, thresholds, measure }
      average_prospects(course, week, positions) == course.choosing(offer, today)
    }
}

proof fn starts_on_course(
  sale: Sale,
  thresholds: [Thresholds],
  offer: Offer,
  today: Choice,
  any_price: Thresholds,
  start: Odds<Position>,
  positions: Odds<Position>,
) {
  require start.branches.size == 1, start.total.value() == 1
  require start.branches[0].outcome == :on_market(offer)
  require any_price.size == sale.buyers.size, following.reaches(sale, 0, offer, any_price)
  require positions
    == if today is :accept { after_choice(sale, start, 0, any_price) } else { start }
  claim is_on_course(sale, thresholds, offer, today, 0, positions)

  prove every measure: Measure {
    course = Course { sale, thresholds, measure }
    average_prospects(course, 0, positions) == course.choosing(offer, today)
  } by {
    if today is :accept {
      choice_keeps_prospects(Course { sale, thresholds, measure }, 0, any_price, start, positions)
    }
  }
}

proof fn stays_on_course(
  plan: Plan,
  sale: Sale,
  thresholds: [Thresholds],
  offer: Offer,
  today: Choice,
  week: Size,
  positions: Odds<Position>,
  returned: Odds<Position>,
  offered: Odds<Position>,
  chosen: Odds<Position>,
) {
  require week < last_week(sale), thresholds.size == last_week(sale) + 1
  require is_on_course(sale, thresholds, offer, today, week, positions)
  require plan.sale == sale, thresholds[week + 1].size == sale.buyers.size
  require returned == after_returns(positions, week, sale.weeks[week].return_chance)
  require offered == after_new_offers(plan, returned, week + 1, sale.weeks[week].offers)
  require chosen == after_choice(sale, offered, week + 1, thresholds[week + 1])
  claim is_on_course(sale, thresholds, offer, today, week + 1, chosen)

  next = sale.weeks[week]
  prove returned.total.value() == positions.total.value() * out_of(next.return_chance)
  prove offered.total.value() == returned.total.value() * next.offers.total.value()
  prove chosen.total.value() == offered.total.value() * collapse_total(sale)
  prove chosen.total.value() * scale(sale, week + 1) == positions.total.value() * scale(sale, week)
  prove every measure: Measure {
    course = Course { sale, thresholds, measure }
    average_prospects(course, week + 1, chosen) == course.choosing(offer, today)
  } by {
    course = Course { sale, thresholds, measure }
    returns_keep_prospects(course, week, positions, returned)
    offers_keep_prospects(plan, course, week + 1, thresholds[week + 1], returned, offered)
    choice_keeps_prospects(course, week + 1, thresholds[week + 1], offered, chosen)
  }
}

proof fn ends_on_course(
  sale: Sale,
  thresholds: [Thresholds],
  offer: Offer,
  today: Choice,
  fallback_net: Money,
  positions: Odds<Position>,
  all: Odds<Ending>,
) {
  require is_on_course(sale, thresholds, offer, today, last_week(sale), positions)
  require all.total == positions.total, fallback_net.units == worth.net_of_fallback(sale)
  require every ending: Ending {
    weight_for(all.branches, ending) == weighted(
      positions.branches,
      position => odds.one_if(position.ending(fallback_net) == ending),
    )
  }

  claim following.are_odds_of(all, sale, thresholds, offer, today)

  prove every measure: Measure {
    following.average_of(all, measure)
      == Course { sale, thresholds, measure }.choosing(offer, today)
  } by {
    chances_give_averages.after_map(
      positions,
      all,
      position => position.ending(fallback_net),
      ending => following.score(measure, ending.net.units, ending.is_sold),
    )
    prove every position: Position {
      ending = position.ending(fallback_net)
      prospects(Course { sale, thresholds, measure }, last_week(sale), position)
        == following.score(measure, ending.net.units, ending.is_sold)
    }
  }
}

proof fn returns_keep_prospects(
  course: Course,
  week: Size,
  before: Odds<Position>,
  after: Odds<Position>,
) {
  require week < last_week(course.sale)
  require after == after_returns(before, week, course.sale.weeks[week].return_chance)
  claim weighted(after.branches, position => before_offers(course, week + 1, position))
    == average_prospects(course, week, before)

  event = odds.whether(course.sale.weeks[week].return_chance)
  chances_give_averages.after_event(
    before,
    after,
    event,
    position => position is not :sold(_),
    (position, does_return) => position.in_next_week(week, does_return),
    position => before_offers(course, week + 1, position),
  )
  prove every start: Position {
    prospects(course, week, start) == odds.average_after(
      start,
      event,
      position => position is not :sold(_),
      (position, does_return) => position.in_next_week(week, does_return),
      position => before_offers(course, week + 1, position),
    )
  } by {
    if start is :sold(_) {
      week_changes_only_scale(course, week, start)
    } else {
      return_keeps_prospects(course, week, event, start)
    }
  }
}

proof fn return_keeps_prospects(course: Course, week: Size, event: Odds<Bool>, start: Position) {
  require week < last_week(course.sale)
  require weight_for(event.branches, true) == hits(course.sale.weeks[week].return_chance)
  require weight_for(event.branches, false) == misses(course.sale.weeks[week].return_chance)
  claim prospects(course, week, start) == weighted(
    event.branches,
    does_return => before_offers(course, week + 1, start.in_next_week(week, does_return)),
  )

  chances_give_averages.of_yes_or_no(
    event.branches,
    does_return => before_offers(course, week + 1, start.in_next_week(week, does_return)),
  )
  if start is not :on_market(_) and start != :off_market(week) {
    week_changes_only_scale(course, week, start)
  }
}

proof fn week_changes_only_scale(course: Course, week: Size, position: Position) {
  require week < last_week(course.sale),
    position is not :on_market(_),
    position != :off_market(week)
  claim prospects(course, week, position)
    == out_of(course.sale.weeks[week].return_chance) * before_offers(course, week + 1, position)
}

// Whether these are the odds that come of each position meeting each of the week's new offers.
spec fn are_after_offers(
  after: Odds<Position>,
  sale: Sale,
  week: Int,
  before: Odds<Position>,
  offers: Odds<Offer?>,
) -> Bool {
  every end: Position {
    weight_for(after.branches, end)
      == weighted(before.branches, start => leads_to(sale, week, offers, start, end))
  }
}

// The weight of the new offers that lead from one position to another.
spec fn leads_to(
  sale: Sale,
  week: Int,
  offers: Odds<Offer?>,
  start: Position,
  end: Position,
) -> Int {
  odds.average_after(
    start,
    offers,
    position => position is :on_market(_),
    (position, fresh) => position.with_offer(sale, week, fresh),
    other => one_if(other == end),
  )
}

proof fn lone_offers_stay(
  sale: Sale,
  week: Int,
  before: Odds<Position>,
  offers: Odds<Offer?>,
  after: Odds<Position>,
) {
  require every branch in before.branches { branch.outcome.offer() is none }
  require every end: Position {
    weight_for(after.branches, end) == weighted(
      before.branches,
      start => odds.average_after(
        start,
        offers,
        position => position is :on_market(_),
        (_, fresh) => :on_market(fresh),
        other => one_if(other == end),
      ),
    )
  }

  claim are_after_offers(after, sale, week, before, offers)

  prove every end: Position {
    every branch in before.branches {
      leads_to(sale, week, offers, branch.outcome, end) == odds.average_after(
        branch.outcome,
        offers,
        position => position is :on_market(_),
        (_, fresh) => :on_market(fresh),
        other => one_if(other == end),
      )
    }
  }
}

// Whether the offer that stays is the one with the higher rank, of any two that have one.
spec fn are_ranks(sale: Sale, week: Int, ranks: Map<Position, Size>) -> Bool {
  every start: Position {
    every fresh: Offer? {
      if ranks.has(:on_market(fresh)) and (ranks.has(start) or start is not :on_market(_)) {
        odds.winner(ranks, start, Position.on_market(fresh)) == start.with_offer(sale, week, fresh)
      }
    }
  }
}

spec fn are_places(ranks: Map<Position, Size>, order: [Offer]) -> Bool {
  every position, rank in ranks {
    if rank == 0 {
      position == :on_market(none)
    } else {
      rank <= order.size and position == :on_market(order[rank - 1])
    }
  }
}

proof fn places_are_ranks(sale: Sale, week: Int, order: [Offer], ranks: Map<Position, Size>) {
  require order.sorted((one, other) => worth.outranks(sale, week, other, one)),
    are_places(ranks, order)
  claim are_ranks(sale, week, ranks)

  prove every one in order {
    every other in order {
      worth.outranks(sale, week, one, other)
        == (one != other and not worth.outranks(sale, week, other, one))
    }
  } by {
    // No two offers tie, so one that's later in the order outranks an earlier one.
    just_one_stays(sale, week, one, other)
  }
}

proof fn higher_ranks_stay(
  sale: Sale,
  week: Int,
  before: Odds<Position>,
  offers: Odds<Offer?>,
  challengers: Odds<Position>,
  ranks: Map<Position, Size>,
  after: Odds<Position>,
) {
  require are_ranks(sale, week, ranks)
  require every branch in before.branches {
    ranks.has(branch.outcome) or branch.outcome is not :on_market(_)
  }

  require every branch in offers.branches { ranks.has(:on_market(branch.outcome)) }
  require every end: Position {
    weight_for(challengers.branches, end)
      == weighted(offers.branches, fresh => one_if(Position.on_market(fresh) == end))
  }

  require every end: Position {
    weight_for(after.branches, end) == weighted(before.branches, start => {
      weighted(challengers.branches, other => one_if(odds.winner(ranks, start, other) == end))
    })
  }

  claim are_after_offers(after, sale, week, before, offers)

  prove every end: Position {
    every branch in before.branches {
      leads_to(sale, week, offers, branch.outcome, end) == weighted(
        challengers.branches,
        other => one_if(odds.winner(ranks, branch.outcome, other) == end),
      )
    }
  } by {
    chances_give_averages.after_map(
      offers,
      challengers,
      fresh => Position.on_market(fresh),
      other => one_if(odds.winner(ranks, branch.outcome, other) == end),
    )
  }
}

proof fn offers_keep_prospects(
  plan: Plan,
  course: Course,
  week: Size,
  row: Thresholds,
  before: Odds<Position>,
  after: Odds<Position>,
) {
  require 1 <= week <= last_week(course.sale), course.thresholds.get(week) == row
  require plan.sale == course.sale
  require after == after_new_offers(plan, before, week, course.sale.weeks[week - 1].offers)
  claim weighted(after.branches, position => before_choice(course, week, row, position))
    == weighted(before.branches, position => before_offers(course, week, position))

  offers = course.sale.weeks[week - 1].offers
  chances_give_averages.after_event(
    before,
    after,
    offers,
    position => position is :on_market(_),
    (position, fresh) => position.with_offer(course.sale, week, fresh),
    position => before_choice(course, week, row, position),
  )
  prove every branch in before.branches {
    start = branch.outcome
    before_offers(course, week, start) == odds.average_after(
      start,
      offers,
      position => position is :on_market(_),
      (position, fresh) => position.with_offer(course.sale, week, fresh),
      position => before_choice(course, week, row, position),
    )
  } by {
    if branch.outcome is :on_market(_) {
      facing_is_an_average(course, week, row, branch.outcome, offers.branches.size)
    }
  }
}

proof fn facing_is_an_average(
  course: Course,
  week: Int,
  row: Thresholds,
  start: Position,
  count: Int,
) {
  require 1 <= week <= course.sale.weeks.size, course.thresholds.get(week) == row
  require 0 <= count <= course.sale.weeks[week - 1].offers.branches.size
  decreases count
  claim if start is :on_market(returned) {
    course.facing(week, returned, count) == weighted(
      course.sale.weeks[week - 1].offers.branches[..count],
      fresh => before_choice(course, week, row, start.with_offer(course.sale, week, fresh)),
    )
  }

  if count > 0 { facing_is_an_average(course, week, row, start, count - 1) }
}

proof fn choice_keeps_prospects(
  course: Course,
  week: Size,
  row: Thresholds,
  before: Odds<Position>,
  after: Odds<Position>,
) {
  require week <= last_week(course.sale), row.size == course.sale.buyers.size
  require after == after_choice(course.sale, before, week, row)
  claim average_prospects(course, week, after)
    == weighted(before.branches, position => before_choice(course, week, row, position))

  sale = course.sale
  chances_give_averages.after_gambles(
    before,
    after,
    collapse_total(sale),
    position => position.risk(sale, week, row),
    (position, collapses) => position.with_deal(sale, week, collapses),
    position => prospects(course, week, position),
  )
  prove every branch in before.branches {
    start = branch.outcome
    before_choice(course, week, row, start) == odds.average_after_gamble(
      start,
      collapse_total(sale),
      position => position.risk(sale, week, row),
      (position, collapses) => position.with_deal(sale, week, collapses),
      position => prospects(course, week, position),
    )
  } by {
    if branch.outcome.risk(sale, week, row) is not none {
      deal_keeps_prospects(course, week, branch.outcome)
    }
  }
}

proof fn deal_keeps_prospects(course: Course, week: Size, start: Position) {
  require start.with_deal(course.sale, week, false) returns _
  claim if start is :on_market(some(offer)) and worth.is_in_time(course.sale, week, offer) {
    course.accepting(week, offer) == worth.gamble(
      terms(course.sale, offer).collapse_chance,
      prospects(course, week, start.with_deal(course.sale, week, true)),
      prospects(course, week, start.with_deal(course.sale, week, false)),
    )
  }
}
