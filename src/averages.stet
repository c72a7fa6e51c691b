// odds.stet claims the chance of each outcome. These lemmas go from there to the average of any
// measure of the outcomes, which is what a proof about several events needs. None of this runs.
import ./fraction { Chance }
import ./odds { Branch, Odds, average_after, average_after_gamble, one_if, weight_for, weighted }

pub proof fn after_event<T: Key, E>(
  before: Odds<T>,
  after: Odds<T>,
  event: Odds<E>,
  affects: fn(T) -> Bool,
  change: fn(T, E) -> T,
  measure: fn(T) -> Int,
) {
  require every outcome: T {
    weight_for(after.branches, outcome) == weighted(
      before.branches,
      start => average_after(start, event, affects, change, other => one_if(other == outcome)),
    )
  }

  claim weighted(after.branches, measure)
    == weighted(before.branches, start => average_after(start, event, affects, change, measure))

  ways = ways_after(before.branches, event, affects, change)
  prove every outcome: T {
    weight_for(after.branches, outcome) == sum_of(ways, other => one_if(other == outcome))
  } by {
    ways_after_add_up(before.branches, event, affects, change, other => one_if(other == outcome))
  }

  merging_keeps_averages(after.branches, ways, measure)
  ways_after_add_up(before.branches, event, affects, change, measure)
}

pub proof fn after_gambles<T: Key>(
  before: Odds<T>,
  after: Odds<T>,
  total: Int,
  chance_of: fn(T) -> Chance?,
  change: fn(T, Bool) -> T,
  measure: fn(T) -> Int,
) {
  require every outcome: T {
    weight_for(after.branches, outcome) == weighted(before.branches, start => {
      average_after_gamble(start, total, chance_of, change, end => one_if(end == outcome))
    })
  }

  claim weighted(after.branches, measure) == weighted(before.branches, start => {
    average_after_gamble(start, total, chance_of, change, measure)
  })
}

pub proof fn after_map<T, U: Key>(
  before: Odds<T>,
  after: Odds<U>,
  change: fn(T) -> U,
  measure: fn(U) -> Int,
) {
  require every outcome: U {
    weight_for(after.branches, outcome)
      == weighted(before.branches, start => one_if(change(start) == outcome))
  }

  claim weighted(after.branches, measure)
    == weighted(before.branches, start => measure(change(start)))

  ways = ways_from(before.branches, 1, change)
  merging_keeps_averages(after.branches, ways, measure)
  ways_from_add_up(before.branches, 1, change, measure)
}

pub proof fn of_yes_or_no(branches: [Branch<Bool>], measure: fn(Bool) -> Int) {
  claim weighted(branches, measure)
    == weight_for(branches, true) * measure(true) + weight_for(branches, false) * measure(false)

  if branches.last() is some(last) {
    earlier = branches[..branches.size - 1]
    of_yes_or_no(earlier, measure)
    weighs_last(branches, measure)
  }
}

proof fn weighs_last<T>(branches: [Branch<T>], measure: fn(T) -> Int) {
  claim if branches.last() is some(last) {
    weighted(branches, measure)
      == weighted(branches[..branches.size - 1], measure)
        + last.weight.value() * measure(last.outcome)
  }
}

// One way to reach an outcome. A branch merges all the ways to reach its own.
spec data Way<T> { outcome: T, weight: Int }

spec fn sum_of<T>(ways: [Way<T>], measure: fn(T) -> Int) -> Int {
  ways.sum(way => way.weight * measure(way.outcome))
}

spec fn ways_from<T, U>(branches: [Branch<T>], factor: Int, change: fn(T) -> U) -> [Way<U>] {
  branches.map(branch => Way {
    outcome: change(branch.outcome),
    weight: factor * branch.weight.value(),
  })
}

proof fn ways_from_add_up<T, U>(
  branches: [Branch<T>],
  factor: Int,
  change: fn(T) -> U,
  measure: fn(U) -> Int,
) {
  claim sum_of(ways_from(branches, factor, change), measure)
    == factor * weighted(branches, start => measure(change(start)))
}

spec fn ways_on<T, E>(
  branch: Branch<T>,
  event: Odds<E>,
  affects: fn(T) -> Bool,
  change: fn(T, E) -> T,
) -> [Way<T>] {
  if affects(branch.outcome) {
    ways_from(event.branches, branch.weight.value(), happened => change(branch.outcome, happened))
  } else {
    [Way { outcome: branch.outcome, weight: branch.weight.value() * event.total.value() }]
  }
}

spec fn ways_after<T, E>(
  branches: [Branch<T>],
  event: Odds<E>,
  affects: fn(T) -> Bool,
  change: fn(T, E) -> T,
) -> [Way<T>] {
  branches.flat_map(branch => ways_on(branch, event, affects, change))
}

proof fn ways_on_add_up<T, E>(
  branch: Branch<T>,
  event: Odds<E>,
  affects: fn(T) -> Bool,
  change: fn(T, E) -> T,
  measure: fn(T) -> Int,
) {
  claim sum_of(ways_on(branch, event, affects, change), measure)
    == branch.weight.value() * average_after(branch.outcome, event, affects, change, measure)

  ways = ways_on(branch, event, affects, change)
  if affects(branch.outcome) {
    ways_from_add_up(
      event.branches,
      branch.weight.value(),
      happened => change(branch.outcome, happened),
      measure,
    )
    prove sum_of(ways, measure)
      == branch.weight.value()
        * weighted(event.branches, happened => measure(change(branch.outcome, happened)))
  } else {
    prove sum_of(ways, measure) == ways[0].weight * measure(branch.outcome)
  }
}

proof fn ways_after_add_up<T, E>(
  branches: [Branch<T>],
  event: Odds<E>,
  affects: fn(T) -> Bool,
  change: fn(T, E) -> T,
  measure: fn(T) -> Int,
) {
  claim sum_of(ways_after(branches, event, affects, change), measure)
    == weighted(branches, start => average_after(start, event, affects, change, measure))

  if branches.last() is some(last) {
    earlier = branches[..branches.size - 1]
    ways_after_add_up(earlier, event, affects, change, measure)
    ways_on_add_up(last, event, affects, change, measure)
  }
}

proof fn merging_keeps_averages<T: Key>(
  branches: [Branch<T>],
  ways: [Way<T>],
  measure: fn(T) -> Int,
) {
  require every outcome: T {
    weight_for(branches, outcome) == sum_of(ways, other => one_if(other == outcome))
  }

  claim weighted(branches, measure) == sum_of(ways, measure)

  difference = ways + ways_from(branches, -1, outcome => outcome)
  ways_cancel(difference, measure)
  ways_from_add_up(branches, -1, outcome => outcome, measure)
}

// Takes out the ways to one outcome at a time.
proof fn ways_cancel<T: Key>(ways: [Way<T>], measure: fn(T) -> Int) {
  require every outcome: T { sum_of(ways, other => one_if(other == outcome)) == 0 }
  decreases ways.size
  claim sum_of(ways, measure) == 0

  if ways.first() is some(first) {
    rest = ways.filter(way => way.outcome != first.outcome)
    ways_cancel(rest, measure)
    taking_out(ways, first.outcome, measure)
  }
}

proof fn taking_out<T: Key>(ways: [Way<T>], outcome: T, measure: fn(T) -> Int) {
  claim sum_of(ways, measure)
    == sum_of(ways.filter(way => way.outcome != outcome), measure)
      + measure(outcome) * sum_of(ways, other => one_if(other == outcome))
}
