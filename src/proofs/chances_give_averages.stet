// odds.stet claims the chance of each outcome. These lemmas go from there to the average of any
// measure of the outcomes, which is what a proof about several events needs. None of this runs.
import ../fraction { Chance }
import ../odds { Branch, Odds, average_after, average_after_gamble, one_if, weight_for, weighted }

pub proof fn after_event<T: Key, E>(
  before: Odds<T>,
  after: Odds<T>,
  event: Odds<E>,
  affects: fn(T) -> Bool,
  change: fn(T, E) -> T,
  measure: fn(T) -> Int,
) {
  require every outcome: T {
    weight_for(after.branches, outcome) == weighted(
      before.branches,
      start => average_after(start, event, affects, change, other => one_if(other == outcome)),
    )
  }

  claim weighted(after.branches, measure)
    == weighted(before.branches, start => average_after(start, event, affects, change, measure))

  ways = ways_after(before.branches, event, affects, change)
  prove every outcome: T {
    weight_for(after.branches, outcome) == sum_of(ways, other => one_if(other == outcome))
  } by {
    ways_after_add_up(before.branches, event, affects, change, other => one_if(other == outcome))
  }

  merging_keeps_averages(after.branches, ways, measure)
  ways_after_add_up(before.branches, event, affects, change, measure)
}

pub proof fn after_gambles<T: Key>(
  before: Odds<T>,
  after: Odds<T>,
  total: Int,
  chance_of: fn(T) -> Chance?,
  change: fn(T, Bool) -> T,
  measure: fn(T) -> Int,
) {
  require every outcome: T {
    weight_for(after.branches, outcome) == weighted(before.branches, start => {
      average_after_gamble(start, total, chance_of, change, end => one_if(end == outcome))
    })
  }

  claim weighted(after.branches, measure) == weighted(before.branches, start => {
    average_after_gamble(start, total, chance_of, change, measure)
  })

  hits = ways_if(true, before.branches, total, chance_of, change)
  misses = ways_if(false, before.branches, total, chance_of, change)
  prove every outcome: T {
    weight_for(after.branches, outcome)
      == sum_of(hits, end => one_if(end == outcome)) + sum_of(misses, end => one_if(end == outcome))
  } by {
    gambles_add_up(before.branches, total, chance_of, change, end => one_if(end == outcome))
  }

  ways_agree(ways_from(after.branches, 1, outcome => outcome), hits, misses, measure)
  gambles_add_up(before.branches, total, chance_of, change, measure)
}

pub proof fn after_map<T, U: Key>(
  before: Odds<T>,
  after: Odds<U>,
  change: fn(T) -> U,
  measure: fn(U) -> Int,
) {
  require every outcome: U {
    weight_for(after.branches, outcome)
      == weighted(before.branches, start => one_if(change(start) == outcome))
  }

  claim weighted(after.branches, measure)
    == weighted(before.branches, start => measure(change(start)))

  ways = ways_from(before.branches, 1, change)
  merging_keeps_averages(after.branches, ways, measure)
}

pub proof fn of_yes_or_no(branches: [Branch<Bool>], measure: fn(Bool) -> Int) {
  claim weighted(branches, measure)
    == weight_for(branches, true) * measure(true) + weight_for(branches, false) * measure(false)

  if branches.last() is some(last) {
    earlier = branches[..branches.size - 1]
    of_yes_or_no(earlier, measure)
    weighs_last(branches, measure)
  }
}

pub proof fn weighs_last<T>(branches: [Branch<T>], measure: fn(T) -> Int) {
  claim if branches.last() is some(last) {
    weighted(branches, measure)
      == weighted(branches[..branches.size - 1], measure)
        + last.weight.value() * measure(last.outcome)
  }
}

// One way to reach an outcome. A branch merges all the ways to reach its own.
spec data Way<T> { outcome: T, weight: Int }

spec fn sum_of<T>(ways: [Way<T>], measure: fn(T) -> Int) -> Int {
  ways.sum(way => way.weight * measure(way.outcome))
}

spec fn ways_from<T, U>(branches: [Branch<T>], factor: Int, change: fn(T) -> U) -> [Way<U>] {
  branches.map(branch => Way {
    outcome: change(branch.outcome),
    weight: factor * branch.weight.value(),
  })
}

proof fn ways_from_add_up<T, U>(
  branches: [Branch<T>],
  factor: Int,
  change: fn(T) -> U,
  measure: fn(U) -> Int,
) {
  claim sum_of(ways_from(branches, factor, change), measure)
    == factor * weighted(branches, start => measure(change(start)))
}

spec fn ways_on<T, E>(
  branch: Branch<T>,
  event: Odds<E>,
  affects: fn(T) -> Bool,
  change: fn(T, E) -> T,
) -> [Way<T>] {
  if affects(branch.outcome) {
    ways_from(event.branches, branch.weight.value(), happened => change(branch.outcome, happened))
  } else {
    [Way { outcome: branch.outcome, weight: branch.weight.value() * event.total.value() }]
  }
}

spec fn ways_after<T, E>(
  branches: [Branch<T>],
  event: Odds<E>,
  affects: fn(T) -> Bool,
  change: fn(T, E) -> T,
) -> [Way<T>] {
  branches.flat_map(branch => ways_on(branch, event, affects, change))
}

proof fn ways_on_add_up<T, E>(
  branch: Branch<T>,
  event: Odds<E>,
  affects: fn(T) -> Bool,
  change: fn(T, E) -> T,
  measure: fn(T) -> Int,
) {
  claim sum_of(ways_on(branch, event, affects, change), measure)
    == branch.weight.value() * average_after(branch.outcome, event, affects, change, measure)

  ways = ways_on(branch, event, affects, change)
  if affects(branch.outcome) {
    ways_from_add_up(
      event.branches,
      branch.weight.value(),
      happened => change(branch.outcome, happened),
      measure,
    )
  } else {
    prove sum_of(ways, measure) == ways[0].weight * measure(branch.outcome)
  }
}

proof fn ways_after_add_up<T, E>(
  branches: [Branch<T>],
  event: Odds<E>,
  affects: fn(T) -> Bool,
  change: fn(T, E) -> T,
  measure: fn(T) -> Int,
) {
  claim sum_of(ways_after(branches, event, affects, change), measure)
    == weighted(branches, start => average_after(start, event, affects, change, measure))

  if branches.last() is some(last) {
    earlier = branches[..branches.size - 1]
    ways_after_add_up(earlier, event, affects, change, measure)
    ways_on_add_up(last, event, affects, change, measure)
  }
}

// One side of each outcome's gamble. An outcome that has none counts as a miss.
spec fn ways_if<T>(
  happens: Bool,
  branches: [Branch<T>],
  total: Int,
  chance_of: fn(T) -> Chance?,
  change: fn(T, Bool) -> T,
) -> [Way<T>] {
  branches.map(branch => way_if(happens, branch, total, chance_of, change))
}

spec fn way_if<T>(
  happens: Bool,
  branch: Branch<T>,
  total: Int,
  chance_of: fn(T) -> Chance?,
  change: fn(T, Bool) -> T,
) -> Way<T> {
  start = branch.outcome
  hits = if chance_of(start) is some(chance) { chance.numerator.value() } else { 0 }
  Way {
    outcome: if chance_of(start) is none { start } else { change(start, happens) },
    weight: branch.weight.value() * if happens { hits } else { total - hits },
  }
}

proof fn last_way_adds_up<T>(
  happens: Bool,
  branches: [Branch<T>],
  total: Int,
  chance_of: fn(T) -> Chance?,
  change: fn(T, Bool) -> T,
  measure: fn(T) -> Int,
) {
  claim if branches.last() is some(last) {
    earlier = branches[..branches.size - 1]
    way = way_if(happens, last, total, chance_of, change)
    sum_of(ways_if(happens, branches, total, chance_of, change), measure)
      == sum_of(ways_if(happens, earlier, total, chance_of, change), measure)
        + way.weight * measure(way.outcome)
  }
}

proof fn gambles_add_up<T>(
  branches: [Branch<T>],
  total: Int,
  chance_of: fn(T) -> Chance?,
  change: fn(T, Bool) -> T,
  measure: fn(T) -> Int,
) {
  claim sum_of(ways_if(true, branches, total, chance_of, change), measure)
      + sum_of(ways_if(false, branches, total, chance_of, change), measure)
    == weighted(branches, start => average_after_gamble(start, total, chance_of, change, measure))

  if branches.last() is some(last) {
    earlier = branches[..branches.size - 1]
    gambles_add_up(earlier, total, chance_of, change, measure)
    hit = way_if(true, last, total, chance_of, change)
    miss = way_if(false, last, total, chance_of, change)
    last_way_adds_up(true, branches, total, chance_of, change, measure)
    last_way_adds_up(false, branches, total, chance_of, change, measure)
    weighs_last(branches, start => average_after_gamble(start, total, chance_of, change, measure))
    prove hit.weight * measure(hit.outcome) + miss.weight * measure(miss.outcome)
      == last.weight.value() * average_after_gamble(last.outcome, total, chance_of, change, measure)
  }
}

proof fn merging_keeps_averages<T: Key>(
  branches: [Branch<T>],
  ways: [Way<T>],
  measure: fn(T) -> Int,
) {
  require every outcome: T {
    weight_for(branches, outcome) == sum_of(ways, other => one_if(other == outcome))
  }

  claim weighted(branches, measure) == sum_of(ways, measure)

  ways_agree(ways_from(branches, 1, outcome => outcome), ways, [], measure)
}

// Takes out the ways to one outcome at a time. The two parts aren't joined, because the prover
// can't see that a joined list of positions still fits its type.
proof fn ways_agree<T: Key>(
  whole: [Way<T>],
  left: [Way<T>],
  right: [Way<T>],
  measure: fn(T) -> Int,
) {
  require every outcome: T {
    sum_of(whole, end => one_if(end == outcome))
      == sum_of(left, end => one_if(end == outcome)) + sum_of(right, end => one_if(end == outcome))
  }

  decreases whole.size + left.size + right.size
  claim sum_of(whole, measure) == sum_of(left, measure) + sum_of(right, measure)

  if (whole.first() else left.first() else right.first()) is some(first) {
    outcome = first.outcome
    ways_agree(
      whole.filter(way => way.outcome != outcome),
      left.filter(way => way.outcome != outcome),
      right.filter(way => way.outcome != outcome),
      measure,
    )
    taking_out(whole, outcome, measure)
    taking_out(left, outcome, measure)
    taking_out(right, outcome, measure)
  }
}

proof fn taking_out<T: Key>(ways: [Way<T>], outcome: T, measure: fn(T) -> Int) {
  claim sum_of(ways, measure)
    == sum_of(ways.filter(way => way.outcome != outcome), measure)
      + measure(outcome) * sum_of(ways, other => one_if(other == outcome))
}
