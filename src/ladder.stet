// Averages the greater of one worth and a random other, without going through all the others.
import big { Integer }
import ./odds { Branch, weight_of, weighted }

pub type Ladder {
  // The worths that may come, highest first.
  pub readonly rungs: List<Branch<Integer>>,
  // One for each place where a worth could fall, from above the first rung to below the last.
  cuts: List<Cut>,
}
  claim @rungs.sorted((one, other) => one.outcome.value() > other.outcome.value())
  claim @cuts.size == @rungs.size + 1 and every at, cut in @cuts { is_cut(cut, @rungs, at) }

type Cut { weighted_above: Integer, weight_below: Integer }

spec fn is_cut(cut: Cut, rungs: [Branch<Integer>], at: Int) -> Bool {
  0 <= at <= rungs.size
    and cut.weighted_above.value() == weighted(rungs[..at], worth => worth.value())
    and cut.weight_below.value() == weight_of(rungs) - weight_of(rungs[..at])
}

pub fn Ladder.new(take rungs: List<Branch<Integer>>) -> Ladder {
  claim is_permutation(result.rungs, old rungs)

  rungs.sort_with((one, other) => one.outcome.compare(other.outcome) > 0)
  var total = Integer.from_int(0)
  for at, rung in rungs {
    invariant total.value() == weight_of(rungs[..at])

    total = total.add(rung.weight)
  }

  var cuts: List<Cut> = [Cut { weighted_above: Integer.from_int(0), weight_below: total }]
  for at, rung in rungs {
    invariant cuts.size == at + 1 and every done, cut in cuts { is_cut(cut, rungs, done) }

    cuts.push(Cut {
      weighted_above: cuts[at].weighted_above.add(rung.weight.mul(rung.outcome)),
      weight_below: cuts[at].weight_below.sub(rung.weight),
    })
  }

  Ladder { rungs, cuts }
}

// The average of the rungs, as a numerator, if each that's lower is raised to `least`.
pub fn Ladder.average_at_least(self, least: Integer) -> Integer {
  claim result.value() == weighted(@rungs, worth => max(least.value(), worth.value()))

  at = @rungs.partition_point(rung => rung.outcome.compare(least) > 0)
  proof cut_adds_up(@rungs, least.value(), at, @rungs.size)
  raised = @cuts[at].weight_below.mul(least)

  // Even adding 0 costs a copy.
  if at == 0 { raised } else { raised.add(@cuts[at].weighted_above) }
}

proof fn cut_adds_up(rungs: [Branch<Integer>], least: Int, at: Int, count: Int) {
  require 0 <= at <= count <= rungs.size
  require every place, rung in rungs { (rung.outcome.value() > least) == (place < at) }
  decreases count
  claim weighted(rungs[..count], worth => max(least, worth.value()))
    == weighted(rungs[..at], worth => worth.value())
      + (weight_of(rungs[..count]) - weight_of(rungs[..at])) * least

  if count > at { cut_adds_up(rungs, least, at, count - 1) }
}

test "the average is a plain sum's, with ties and in any order" (drawn: [(i8, u8)], least: i8) {
  ladder = Ladder(drawn.map(((worth, weight)) => {
    Branch { outcome: Integer.from_int(worth), weight: Integer.from_int(weight) }
  }))

  expect ladder.average_at_least(Integer.from_int(least)).to_int()
    == drawn.sum(((worth, weight)) => Int(max(worth, least)) * Int(weight))
}
