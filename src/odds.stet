// Exact distributions. Every chance in one is a whole weight over the same total, so that adding
// and multiplying chances never needs a common denominator to be found.
import big { Integer }
import ./fraction { Chance, Fraction }

pub data Branch<T> { outcome: T, weight: Integer }

pub spec fn weight_of<T>(branches: [Branch<T>]) -> Int {
  branches.sum(branch => branch.weight.value())
}

pub type Odds<T> { pub readonly branches: List<Branch<T>>, pub readonly total: Integer }
  // The chances total exactly one, and each is above zero.
  claim weight_of(@branches) == @total.value() and @total.value() > 0
  claim every branch in @branches { branch.weight.value() > 0 }

pub fn certain<T: Key>(take outcome: T) -> Odds<T> {
  Odds { branches: [Branch { outcome, weight: Integer.from_int(1) }], total: Integer.from_int(1) }
}

// Gives `otherwise` whatever chance is left. Returns none if the chances total more than one.
pub fn of<T: Key + Plain>(chances: [(T, Chance)], otherwise: T) -> Odds<T>? {
  var total = Integer.from_int(1)
  for (_, chance) in chances {
    invariant total.value() > 0

    total = fraction.common_multiple(total, chance.denominator)
  }

  var tally = Tally<T> {}, left = copy total
  for (outcome, chance) in chances {
    invariant weight_of(tally.branches) + left.value() == total.value()

    weight = chance.numerator.mul(fraction.divide_exactly(total, chance.denominator))
    left = left.sub(weight)
    tally.add(outcome, weight)
  }

  if left.sign() < 0 { return none }
  tally.add(otherwise, left)
  Odds { branches: take tally.branches, total }
}

// The odds of whether something happens.
pub fn whether(chance: Chance) -> Odds<Bool> {
  of([(true, chance)], false) else panic("a chance is at most one")
}

// The odds after an independent event, which changes each outcome that it `affects`.
pub fn Odds.after<T: Key + Plain, E>(
  self,
  event: Odds<E>,
  affects: fn(T) -> Bool,
  change: fn(T, E) -> T,
) -> Odds<T> {
  claim result.total.value() == @total.value() * event.total.value()

  var tally = Tally<T> {}
  for at, before in @branches {
    invariant weight_of(tally.branches) == weight_of(@branches[..at]) * event.total.value()

    if not affects(before.outcome) {
      tally.add(before.outcome, before.weight.mul(event.total))
      continue
    }

    spec earlier = weight_of(tally.branches)
    for done, next in event.branches {
      invariant weight_of(tally.branches)
        == earlier + before.weight.value() * weight_of(event.branches[..done])

      tally.add(change(before.outcome, next.outcome), before.weight.mul(next.weight))
    }
  }

  Odds { branches: take tally.branches, total: @total.mul(event.total) }
}

pub fn Odds.map<T, U: Key + Plain>(self, change: fn(T) -> U) -> Odds<U> {
  claim result.total == @total

  var tally = Tally<U> {}
  for at, branch in @branches {
    invariant weight_of(tally.branches) == weight_of(@branches[..at])

    tally.add(change(branch.outcome), branch.weight)
  }

  Odds { branches: take tally.branches, total: @total }
}

pub fn Odds.chance_that<T>(self, holds: fn(T) -> Bool) -> Chance {
  @average(outcome => if holds(outcome) { 1 } else { 0 })
}

pub fn Odds.average<T>(self, measure: fn(T) -> Int) -> Fraction {
  var sum = Integer.from_int(0)
  for branch in @branches {
    sum = sum.add(branch.weight.mul_int(measure(branch.outcome)))
  }

  Fraction { numerator: sum, denominator: @total }
}

// Collects weights, with one branch for each outcome that can happen.
type Tally<T: Key> { branches: List<Branch<T>> = [], positions: Map<T, Size> = Map() }
  claim every branch in @branches { branch.weight.value() > 0 }

fn Tally.add<T: Key + Plain>(edit self, outcome: T, take weight: Integer) {
  proved require weight.value() >= 0
  claim weight_of(@branches) == weight_of(old @branches) + (old weight).value()

  if weight.is_zero() { return }
  if @positions.get(outcome) is some(at) {
    @branches[at].weight = @branches[at].weight.add(weight)
    return
  }

  @positions[outcome] = @branches.size
  @branches.push(Branch { outcome, weight })
}
