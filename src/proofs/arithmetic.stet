// Lemmas about products and the weeks' denominators, which the other proofs use. None of this runs.
import ../definitions/worth { gamble, growth }
import ../fraction { Chance }
import ../sale as sales { Sale }

pub proof fn scaling_keeps_order(factor: Int, small: Int, large: Int) {
  require factor >= 0, small <= large
  claim factor * small <= factor * large
}

pub proof fn gambles_keep_order(chance: Chance, step: Int, later: (Int, Int), now: (Int, Int)) {
  require step * later.0 <= now.0, step * later.1 <= now.1
  claim step * gamble(chance, later.0, later.1) <= gamble(chance, now.0, now.1)
}

pub proof fn growth_splits(sale: Sale, first: Int, middle: Int, last: Int) {
  require 0 <= first <= middle <= last <= sale.weeks.size
  decreases middle - first
  claim growth(sale, first, last) == growth(sale, first, middle) * growth(sale, middle, last)

  if first < middle { growth_splits(sale, first + 1, middle, last) }
}
