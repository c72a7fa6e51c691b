// What the agent knows about one sale. Today is week 0, and the deadline is the last week.
import ./fraction { Chance }
import ./money { Amount, Money }
import ./odds { Odds }

pub data Week {
  // The best new offer of the week, or none.
  offers: Odds<Amount?>,
  // The chance that an offer that was refused the week before is there again.
  return_chance: Chance,
  // The carrying costs from week 1 up to and including this one.
  costs_so_far: Amount,
}

pub type Weeks = List<Week> where costs_never_fall(it)

pub fn costs_never_fall(weeks: [Week]) -> Bool {
  every at in 1..weeks.size { weeks[at - 1].costs_so_far <= weeks[at].costs_so_far }
}

pub data Sale {
  offer: Amount,
  fallback: Amount,
  // Week 1 comes first.
  weeks: Weeks,
  closing_weeks: Size,
  collapse_chance: Chance,
  lost_weeks: Size,
} where closing_weeks <= weeks.size

pub fn Sale.deadline(self) -> Size { @weeks.size }

// The last week in which an offer can be accepted and still close by the deadline.
pub fn Sale.last_week(self) -> Size { @deadline() - @closing_weeks }

pub fn Sale.week_after(self, week: Size) -> read Week { @weeks[week] }

// What the owner keeps from a sale that closes in this week.
fn Sale.net(self, week: Size, price: Amount) -> Money {
  if week == 0 { price } else { price - @weeks[week - 1].costs_so_far }
}

pub fn Sale.net_of_deal(self, accepted_in: Size, price: Amount) -> Money {
  @net(accepted_in + @closing_weeks, price)
}

pub fn Sale.net_of_fallback(self) -> Money { @net(@deadline(), @fallback) }

// The last week whose offers the owner misses, if a deal collapses.
pub fn Sale.last_lost_week(self, accepted_in: Size) -> Size {
  min(accepted_in + @lost_weeks, @last_week())
}

pub spec fn nothing_beats(sale: Sale, top: Amount) -> Bool {
  sale.fallback <= top and every week in sale.weeks {
    every offer in week.offers.branches { (offer.outcome else top) <= top }
  }
}

// The most that any later offer or the fallback could bring.
pub fn Sale.top_price(self) -> Amount {
  claim nothing_beats(self, result)

  var top = @fallback
  for week in @weeks {
    for offer in week.offers.branches {
      if offer.outcome is some(price) { top = max(top, price) }
    }
  }

  top
}

// The offer on the table, when one may have returned and a new one may have come.
pub fn higher(returned: Amount?, fresh: Amount?) -> Amount? {
  if returned is some(earlier) and fresh is some(later) {
    max(earlier, later)
  } else {
    returned else fresh
  }
}
