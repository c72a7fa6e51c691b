// Proves that Odds.after_challenge needn't go through every pair of a holder and a challenger. None
// of this runs.
import ../odds { Branch, displaces, one_if, weight_of, weighted, winner }
import ./chances_give_averages { weighs_last }

// The weight of the challengers that leave this holder in place.
pub spec fn survived<T: Key>(challengers: [Branch<T>], ranks: Map<T, Size>, holder: T) -> Int {
  weighted(challengers, challenger => one_if(not displaces(ranks, challenger, holder)))
}

// The weight of the holders that this challenger displaces.
pub spec fn displaced<T: Key>(holders: [Branch<T>], ranks: Map<T, Size>, challenger: T) -> Int {
  weighted(holders, holder => one_if(displaces(ranks, challenger, holder)))
}

pub proof fn each_pair_has_a_winner<T: Key>(
  holders: [Branch<T>],
  challengers: [Branch<T>],
  ranks: Map<T, Size>,
) {
  claim weight_of(holders) * weight_of(challengers)
    == weighted(holders, holder => survived(challengers, ranks, holder))
      + weighted(challengers, other => displaced(holders, ranks, other))

  pairs_add_up(holders, challengers, ranks, _ => 1)
  prove weighted(challengers, _ => 1) == weight_of(challengers)
  prove weighted(holders, _ => weight_of(challengers))
    == weight_of(holders) * weight_of(challengers)
}

pub proof fn pairs_add_up<T: Key>(
  holders: [Branch<T>],
  challengers: [Branch<T>],
  ranks: Map<T, Size>,
  measure: fn(T) -> Int,
) {
  claim weighted(
    holders,
    holder => weighted(challengers, other => measure(winner(ranks, holder, other))),
  )
    == weighted(holders, holder => survived(challengers, ranks, holder) * measure(holder))
      + weighted(challengers, other => displaced(holders, ranks, other) * measure(other))

  if holders.last() is some(last) {
    earlier = holders[..holders.size - 1]
    pairs_add_up(earlier, challengers, ranks, measure)
    last_holder_adds_up(holders, challengers, ranks, measure)
  }
}

proof fn last_holder_adds_up<T: Key>(
  holders: [Branch<T>],
  challengers: [Branch<T>],
  ranks: Map<T, Size>,
  measure: fn(T) -> Int,
) {
  claim if holders.last() is some(last) {
    earlier = holders[..holders.size - 1]
    weight = last.weight.value()
    weight * weighted(challengers, other => measure(winner(ranks, last.outcome, other)))
      == weight * (survived(challengers, ranks, last.outcome) * measure(last.outcome))
        + weighted(challengers, other => displaced(holders, ranks, other) * measure(other))
        - weighted(challengers, other => displaced(earlier, ranks, other) * measure(other))
  }

  if holders.last() is some(last) and challengers.last() is some(latest) {
    earlier = holders[..holders.size - 1]
    last_holder_adds_up(holders, challengers[..challengers.size - 1], ranks, measure)
    weighs_last(holders, holder => one_if(displaces(ranks, latest.outcome, holder)))
    weighs_last(challengers, other => one_if(not displaces(ranks, other, last.outcome)))
    weighs_last(challengers, other => measure(winner(ranks, last.outcome, other)))
    weighs_last(challengers, other => displaced(holders, ranks, other) * measure(other))
    weighs_last(challengers, other => displaced(earlier, ranks, other) * measure(other))
  }
}
