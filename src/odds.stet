// Exact distributions. Every chance in one is a whole weight over the same total, so that adding
// and multiplying chances never needs a common denominator to be found.
import big { Integer }
import ./fraction { Chance, Fraction }
import ./proofs/ranks_cover_pairs { displaced, survived }

pub data Branch<T> { outcome: T, weight: Integer }

pub spec fn weight_of<T>(branches: [Branch<T>]) -> Int {
  branches.sum(branch => branch.weight.value())
}

// The average of some measure of the outcomes, as a numerator.
pub spec fn weighted<T>(branches: [Branch<T>], measure: fn(T) -> Int) -> Int {
  branches.sum(branch => branch.weight.value() * measure(branch.outcome))
}

// The chance of one outcome, as a numerator.
pub spec fn weight_for<T: Key>(branches: [Branch<T>], outcome: T) -> Int {
  weighted(branches, other => one_if(other == outcome))
}

// As a measure, this averages to the chance that something holds.
pub spec fn one_if(holds: Bool) -> Int {
  if holds { 1 } else { 0 }
}

pub spec fn are_distinct<T: Key>(branches: [Branch<T>]) -> Bool {
  every first, one in branches {
    every second, other in branches { first == second or one.outcome != other.outcome }
  }
}

pub type Odds<T> { pub readonly branches: List<Branch<T>>, pub readonly total: Integer }
  // The chances total exactly one, and each is above zero.
  claim weight_of(@branches) == @total.value() and @total.value() > 0
  claim every branch in @branches { branch.weight.value() > 0 }

pub fn certain<T: Key>(take outcome: T) -> Odds<T> {
  claim result.branches.size == 1 and result.branches[0].outcome == old outcome
  claim result.total.value() == 1

  Odds { branches: [Branch { outcome, weight: Integer.from_int(1) }], total: Integer.from_int(1) }
}

// The sum of the chances that are listed for one outcome, as a numerator over `total`.
pub spec fn given_to<T: Key>(chances: [(T, Chance)], outcome: T, total: Int) -> Int {
  chances.sum(((listed, chance)) => {
    chance.numerator.value() * (total / chance.denominator.value()) * one_if(listed == outcome)
  })
}

// Gives `otherwise` whatever chance is left. Returns none if the chances total more than one.
pub fn of<T: Key + Plain>(chances: [(T, Chance)], otherwise: T) -> Odds<T>? {
  claim if result is some(made) {
    every (_, chance) in chances { made.total.value() % chance.denominator.value() == 0 }
  }

  claim if result is some(made) {
    every outcome: T {
      outcome == otherwise
        or weight_for(made.branches, outcome) == given_to(chances, outcome, made.total.value())
    }
  }

  var total = Integer.from_int(1)
  for (_, chance) in chances {
    invariant total.value() > 0

    total = fraction.common_multiple(total, chance.denominator)
  }

  var tally = Tally<T> {}, left = copy total
  for at, (outcome, chance) in chances {
    invariant weight_of(tally.branches) + left.value() == total.value()
    invariant every (_, done) in chances[..at] { total.value() % done.denominator.value() == 0 }
    invariant every other: T {
      weight_for(tally.branches, other) == given_to(chances[..at], other, total.value())
    }

    weight = chance.numerator.mul(fraction.divide_exactly(total, chance.denominator))
    left = left.sub(weight)
    tally.add(outcome, weight)
  }

  if left.sign() < 0 { return none }
  tally.add(otherwise, left)
  Odds { branches: take tally.branches, total }
}

// The odds of whether something happens.
pub fn whether(chance: Chance) -> Odds<Bool> {
  claim result.total == chance.denominator
  claim weight_for(result.branches, true) == chance.numerator.value()
  claim weight_for(result.branches, false) == chance.denominator.value() - chance.numerator.value()

  var tally = Tally<Bool> {}
  tally.add(true, chance.numerator)
  tally.add(false, chance.denominator.sub(chance.numerator))
  Odds { branches: take tally.branches, total: chance.denominator }
}

// The average of a measure after an event, starting from one outcome. It's over the event's total.
pub spec fn average_after<T, E>(
  before: T,
  event: Odds<E>,
  affects: fn(T) -> Bool,
  change: fn(T, E) -> T,
  measure: fn(T) -> Int,
) -> Int {
  if affects(before) {
    weighted(event.branches, happened => measure(change(before, happened)))
  } else {
    event.total.value() * measure(before)
  }
}

// The odds after an independent event, which changes each outcome that it `affects`.
pub fn Odds.after<T: Key + Plain, E>(
  self,
  event: Odds<E>,
  affects: fn(T) -> Bool,
  change: fn(T, E) -> T,
) -> Odds<T> {
  claim result.total.value() == @total.value() * event.total.value()

  claim every outcome: T {
    weight_for(result.branches, outcome) == weighted(
      @branches,
      before => average_after(before, event, affects, change, other => one_if(other == outcome)),
    )
  }

  var tally = Tally<T> {}
  for at, before in @branches {
    invariant weight_of(tally.branches) == weight_of(@branches[..at]) * event.total.value()
    invariant every outcome: T {
      weight_for(tally.branches, outcome) == weighted(
        @branches[..at],
        start => average_after(start, event, affects, change, other => one_if(other == outcome)),
      )
    }

    if not affects(before.outcome) {
      tally.add(before.outcome, before.weight.mul(event.total))
      continue
    }

    spec earlier = tally.branches
    for done, next in event.branches {
      invariant weight_of(tally.branches)
        == weight_of(earlier) + before.weight.value() * weight_of(event.branches[..done])
      invariant every outcome: T {
        weight_for(tally.branches, outcome)
          == weight_for(earlier, outcome)
            + before.weight.value() * weighted(
              event.branches[..done],
              happened => one_if(change(before.outcome, happened) == outcome),
            )
      }

      tally.add(change(before.outcome, next.outcome), before.weight.mul(next.weight))
    }
  }

  Odds { branches: take tally.branches, total: @total.mul(event.total) }
}

// An outcome that has no rank is never displaced.
pub spec fn displaces<T: Key>(ranks: Map<T, Size>, challenger: T, holder: T) -> Bool {
  ranks.get(challenger) is some(rank) and is_below(ranks, holder, rank)
}

pub spec fn is_below<T: Key>(ranks: Map<T, Size>, outcome: T, limit: Int) -> Bool {
  ranks.get(outcome) is some(rank) and rank < limit
}

pub spec fn winner<T: Key>(ranks: Map<T, Size>, holder: T, challenger: T) -> T {
  if displaces(ranks, challenger, holder) { challenger } else { holder }
}

// The odds after an independent challenger comes, and displaces any outcome of a lower rank. Unlike
// `after`, it doesn't go through every pair. The ranks count up from 0.
pub fn Odds.after_challenge<T: Key + Plain>(
  self,
  challengers: Odds<T>,
  ranks: Map<T, Size>,
) -> Odds<T> {
  require every challenger in challengers.branches { ranks.has(challenger.outcome) }
  claim result.total.value() == @total.value() * challengers.total.value()
  claim every outcome: T {
    weight_for(result.branches, outcome) == weighted(@branches, holder => {
      weighted(challengers.branches, other => one_if(winner(ranks, holder, other) == outcome))
    })
  }

  others = challengers.branches
  holders_below = weights_below(@branches, ranks)
  others_below = weights_below(others, ranks)
  var tally = Tally<T> {}
  for at, holder in @branches {
    invariant weight_of(tally.branches)
      == weighted(@branches[..at], past => survived(others, ranks, past))
    invariant every outcome: T {
      weight_for(tally.branches, outcome) == weighted(
        @branches[..at],
        past => survived(others, ranks, past) * one_if(past == outcome),
      )
    }

    harmless = if ranks.get(holder.outcome) is some(rank) {
      others_below[rank + 1]
    } else {
      challengers.total
    }

    prove harmless.value() == survived(others, ranks, holder.outcome)
    tally.add(holder.outcome, holder.weight.mul(harmless))
  }

  spec stayed = tally.branches
  for at, other in others {
    invariant weight_of(tally.branches)
      == weight_of(stayed) + weighted(others[..at], past => displaced(@branches, ranks, past))
    invariant every outcome: T {
      weight_for(tally.branches, outcome)
        == weight_for(stayed, outcome) + weighted(
          others[..at],
          past => displaced(@branches, ranks, past) * one_if(past == outcome),
        )
    }

    weaker = holders_below[ranks[other.outcome]]
    prove weaker.value() == displaced(@branches, ranks, other.outcome)
    tally.add(other.outcome, other.weight.mul(weaker))
  }

  prove every outcome: T {
    weight_for(tally.branches, outcome) == weighted(@branches, holder => {
      weighted(others, other => one_if(winner(ranks, holder, other) == outcome))
    })
  } by {
    prove weight_for(stayed, outcome)
      == weighted(@branches, past => survived(others, ranks, past) * one_if(past == outcome))
    ranks_cover_pairs.pairs_add_up(@branches, others, ranks, end => one_if(end == outcome))
  }

  proof ranks_cover_pairs.each_pair_has_a_winner(@branches, others, ranks)
  Odds { branches: take tally.branches, total: @total.mul(challengers.total) }
}

// The weight of the outcomes below each rank, and then of all those that have one.
fn weights_below<T: Key>(branches: [Branch<T>], ranks: Map<T, Size>) -> List<Integer> {
  claim every limit, weight in result {
    weight.value() == weighted(branches, outcome => one_if(is_below(ranks, outcome, limit)))
  }

  var by_rank = List.filled(ranks.size, Integer.from_int(0))
  for at, branch in branches {
    invariant every rank, weight in by_rank {
      weight.value()
        == weighted(branches[..at], outcome => one_if(is_below(ranks, outcome, rank + 1)))
          - weighted(branches[..at], outcome => one_if(is_below(ranks, outcome, rank)))
    }

    if ranks.get(branch.outcome) is some(rank) { by_rank[rank] = by_rank[rank].add(branch.weight) }
  }

  var below: List<Integer> = [Integer.from_int(0)]
  for rank, weight in by_rank {
    invariant below.size == rank + 1 and every limit, sum in below {
      sum.value() == weighted(branches, outcome => one_if(is_below(ranks, outcome, limit)))
    }

    below.push(below[rank].add(weight))
  }

  below
}

// The average of a measure after one outcome's own gamble, if it has one. It's over `total`.
pub spec fn average_after_gamble<T>(
  before: T,
  total: Int,
  chance_of: fn(T) -> Chance?,
  change: fn(T, Bool) -> T,
  measure: fn(T) -> Int,
) -> Int {
  chance = chance_of(before) else return total * measure(before)
  chance.numerator.value() * measure(change(before, true))
    + (total - chance.numerator.value()) * measure(change(before, false))
}

// A claim can only say that a call returns if it's of a named function.
fn apply<T: Plain, E>(change: fn(T, E) -> T, before: T, happened: E) -> T {
  change(before, happened)
}

// The odds after something whose chance depends on the outcome so far. Each chance is over `total`,
// and an outcome that has none is left alone.
pub fn Odds.after_gambles<T: Key + Plain>(
  self,
  total: Integer,
  chance_of: fn(T) -> Chance?,
  change: fn(T, Bool) -> T,
) -> Odds<T> {
  proved require total.value() > 0
  proved require every before: T {
    if chance_of(before) is some(chance) { chance.denominator.value() == total.value() }
  }

  claim result.total.value() == @total.value() * total.value()

  // A proof doesn't otherwise know that a call inside a sum returns.
  claim every before in @branches {
    chance_of(before.outcome) is none or apply(change, before.outcome, false) returns _
  }

  claim every outcome: T {
    weight_for(result.branches, outcome) == weighted(@branches, before => {
      average_after_gamble(before, total.value(), chance_of, change, end => one_if(end == outcome))
    })
  }

  var tally = Tally<T> {}
  for at, before in @branches {
    invariant weight_of(tally.branches) == weight_of(@branches[..at]) * total.value()
    invariant every outcome: T {
      weight_for(tally.branches, outcome) == weighted(@branches[..at], start => {
        average_after_gamble(start, total.value(), chance_of, change, end => one_if(end == outcome))
      })
    }

    invariant every past in @branches[..at] {
      chance_of(past.outcome) is none or apply(change, past.outcome, false) returns _
    }

    if chance_of(before.outcome) is some(chance) {
      tally.add(change(before.outcome, true), before.weight.mul(chance.numerator))
      tally.add(change(before.outcome, false), before.weight.mul(total.sub(chance.numerator)))
    } else {
      tally.add(before.outcome, before.weight.mul(total))
    }
  }

  Odds { branches: take tally.branches, total: @total.mul(total) }
}

pub fn Odds.map<T, U: Key + Plain>(self, change: fn(T) -> U) -> Odds<U> {
  claim result.total == @total
  claim are_distinct(result.branches)
  claim every outcome: U {
    weight_for(result.branches, outcome)
      == weighted(@branches, before => one_if(change(before) == outcome))
  }

  var tally = Tally<U> {}
  for at, branch in @branches {
    invariant weight_of(tally.branches) == weight_of(@branches[..at])
    invariant every outcome: U {
      weight_for(tally.branches, outcome)
        == weighted(@branches[..at], before => one_if(change(before) == outcome))
    }

    tally.add(change(branch.outcome), branch.weight)
  }

  Odds { branches: take tally.branches, total: @total }
}

pub fn Odds.chance_that<T>(self, holds: fn(T) -> Bool) -> Chance {
  claim result.numerator.value() == weighted(@branches, outcome => one_if(holds(outcome)))
  claim result.denominator == @total

  @average(outcome => if holds(outcome) { 1 } else { 0 })
}

pub fn Odds.average<T>(self, measure: fn(T) -> Int) -> Fraction {
  claim result.numerator.value() == weighted(@branches, measure) and result.denominator == @total

  var sum = Integer.from_int(0)
  for branch in @branches {
    sum = sum.add(branch.weight.mul_int(measure(branch.outcome)))
  }

  Fraction { numerator: sum, denominator: @total }
}

// Collects weights, with one branch for each outcome that can happen.
type Tally<T: Key> { branches: List<Branch<T>> = [], positions: Map<T, Size> = Map() }
  claim every branch in @branches { branch.weight.value() > 0 }
  claim every outcome, at in @positions { at < @branches.size and @branches[at].outcome == outcome }
  claim every at, branch in @branches { @positions.get(branch.outcome) == at }

fn Tally.add<T: Key + Plain>(edit self, outcome: T, take weight: Integer) {
  proved require weight.value() >= 0
  claim weight_of(@branches) == weight_of(old @branches) + (old weight).value()
  claim every other: T {
    weight_for(@branches, other)
      == weight_for(old @branches, other) + (old weight).value() * one_if(outcome == other)
  }

  if weight.is_zero() { return }
  if @positions.get(outcome) is some(at) {
    @branches[at].weight = @branches[at].weight.add(weight)
    return
  }

  @positions[outcome] = @branches.size
  @branches.push(Branch { outcome, weight })
}
