// Searches for the prices that are worth accepting, from each buyer in each week.
import ./definitions/worth
import ./money { Amount, Money }
import ./plan as plans { Plan }
import ./proofs/higher_price_is_accepted { higher_offers_are_accepted_too, is_one_sided }
import ./proofs/top_price_is_accepted { some_price_is_worth_accepting }
import ./sale as sales { Offer, Thresholds }
import ./threshold { Gap, Threshold }
import ./todays_offers { find_rivals, is_rival }

// A row for each week, from today to the last in which an offer can be accepted.
pub fn find_thresholds(plan: Plan) -> List<Thresholds> {
  claim worth.are_thresholds(plan.sale, result)

  search = Search(plan)
  List.filled_by(plan.sale.last_week() + 1, week => {
    List.filled_by(plan.sale.buyers.size, buyer => search.threshold(week, buyer))
  })
}

type Search {
  plan: read Plan,
  // Today, a buyer's price also has to beat waiting with that buyer's rival kept open.
  rivals: List<Offer?>,
}
  claim every buyer, rival in @rivals { is_rival(@plan.sale, buyer, rival) }

fn Search.new(plan: Plan) -> Search { Search { plan, rivals: find_rivals(plan) } }

// The prices that are accepted from this buyer in this week. A price that reaches the commission's
// target may net less than one that doesn't, so each side of the target is searched separately.
fn Search.threshold(self, week: Size, buyer: Size) -> Threshold? {
  require week <= @plan.sale.last_week()
  claim worth.is_threshold(@plan.sale, week, buyer, result)
  claim if @plan.sale.buyers.size == 1 and buyer == sales.usual { result is not none } by {
    some_price_is_worth_accepting(@plan.sale, week)
  }

  target = @plan.sale.target()
  below = if target > 0 { @lowest_accepted(week, buyer, 0, target - 0.01) } else { none }
  if below is some(lowest) and @accepts(week, Offer { price: target, buyer }) {
    prove every price: Amount {
      price < target or worth.is_worth_accepting(@plan.sale, week, Offer { price, buyer })
    } by {
      higher_offers_are_accepted_too(@plan.sale, week, buyer, target, price)
    }

    return Threshold { lowest }
  }

  above = @lowest_accepted(week, buyer, target, money.max_amount)
  lowest = below else return Threshold { lowest: try above }
  last = if above is some(price) { price - 0.01 } else { money.max_amount }
  Threshold { lowest, gap: Gap { first: target, last } }
}

// The lowest price that's accepted, in a range that all pays one rate of commission. It has to be
// searched for, since an offer that may return changes what waiting is worth.
fn Search.lowest_accepted(self, week: Size, buyer: Size, least: Amount, most: Amount) -> Amount? {
  proved require is_one_sided(@plan.sale, least, most)
  claim if result is some(lowest) { least <= lowest <= most }
  claim every price: Amount {
    if least <= price <= most {
      worth.is_worth_accepting(@plan.sale, week, Offer { price, buyer })
        == (result is some(lowest) and price >= lowest)
    }
  }

  var low = least, high = try @acceptable_price(week, buyer, least, most)
  while low < high {
    // The threshold is at most `high`.
    invariant least <= low <= high <= most
    invariant worth.is_worth_accepting(@plan.sale, week, Offer { price: high, buyer })

    // The price just below `low` isn't worth accepting, so no lower one is.
    invariant low == least
      or not worth.is_worth_accepting(@plan.sale, week, Offer { price: low - 0.01, buyer })

    middle = Money.units(low.units + (high.units - low.units) / 2)
    if @accepts(week, Offer { price: middle, buyer }) { high = middle } else { low = middle + 0.01 }
  }

  prove every price: Amount {
    if least <= price <= most {
      worth.is_worth_accepting(@plan.sale, week, Offer { price, buyer }) == (price >= high)
    }
  } by {
    higher_offers_are_accepted_too(@plan.sale, week, buyer, high, price)

    // If a lower price were worth accepting, the one just below `low` would be too.
    if low > least {
      higher_offers_are_accepted_too(@plan.sale, week, buyer, price, low - 0.01)
    }
  }

  high
}

// Some price in the range that's accepted, if any is. A slow or risky buyer may have to beat every
// other price, and by any amount.
fn Search.acceptable_price(self, week: Size, buyer: Size, least: Amount, most: Amount) -> Amount? {
  proved require is_one_sided(@plan.sale, least, most)
  claim if result is some(price) {
    least <= price <= most and worth.is_worth_accepting(@plan.sale, week, Offer { price, buyer })
  } else {
    every price: Amount {
      not (least <= price <= most
        and worth.is_worth_accepting(@plan.sale, week, Offer { price, buyer }))
    }
  }

  var price = max(@plan.sale.top_price(), 0.01).clamp(least, most)
  while not @accepts(week, Offer { price, buyer }) {
    if price == most {
      prove every lower: Amount {
        if least <= lower <= most {
          not worth.is_worth_accepting(@plan.sale, week, Offer { price: lower, buyer })
        }
      } by {
        higher_offers_are_accepted_too(@plan.sale, week, buyer, lower, price)
      }

      return none
    }

    price = min(price.checked_add(price) else most, most)
  }

  price
}

fn Search.accepts(self, week: Size, offer: Offer) -> Bool {
  claim result == worth.is_worth_accepting(@plan.sale, week, offer)

  if week == 0
      and @rivals[offer.buyer] is some(rival)
      and not @plan.beats_waiting(0, offer, rival) {
    return false
  }

  @plan.beats_waiting(week, offer, offer)
}
