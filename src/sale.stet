// What the agent knows about one sale. Today is week 0, and the deadline is the last week.
import big { Integer }
import ./commission { Commission }
import ./fraction { Chance }
import ./money { Amount, Money }
import ./odds { Odds }
import ./threshold { Threshold }

pub data Buyer { name: Text, closing_weeks: Size, collapse_chance: Chance, lost_weeks: Size }

// `buyer` is a position in the sale's list of buyers.
pub data Offer { price: Amount, buyer: Size }

// The position of the buyer whose offers name nobody.
pub const usual = 0

// One week's prices that are worth accepting from each buyer, or none if no price is.
pub type Thresholds = List<Threshold?>

pub data Week {
  // The best new offer of the week, or none.
  offers: Odds<Offer?>,
  // The chance that an offer that was refused the week before is there again.
  return_chance: Chance,
  // The carrying costs from week 1 up to and including this one.
  costs_so_far: Amount,
}

pub fn Week.new_offers(self) -> List<Offer> {
  @offers.branches.filter_map(branch => branch.outcome)
}

pub type Weeks = List<Week> where costs_never_fall(it)

pub fn costs_never_fall(weeks: [Week]) -> Bool {
  every at in 1..weeks.size { weeks[at - 1].costs_so_far <= weeks[at].costs_so_far }
}

pub type Sale {
  // The offers in hand today.
  pub readonly offers: List<Offer>,
  pub readonly fallback: Amount,
  // Week 1 comes first.
  pub readonly weeks: Weeks,
  pub readonly buyers: List<Buyer>,
  // None if the description doesn't mention it.
  pub readonly commission: Commission?,
  pub readonly shortest_closing: Size,
  // Every buyer's chance of a collapse is over this, so that their deals' worths can be compared.
  pub readonly collapse_total: Integer,
}
  claim @buyers.size > 0 and @shortest_closing <= @weeks.size and @collapse_total.value() > 0
  claim any offer in @offers { can_close(@buyers, offer, @weeks.size) }
  claim any buyer in @buyers { buyer.closing_weeks == @shortest_closing }
  claim every buyer in @buyers {
    buyer.closing_weeks >= @shortest_closing
      and buyer.collapse_chance.denominator.value() == @collapse_total.value()
  }

pub fn Sale.new(
  offers: [Offer],
  fallback: Amount,
  take weeks: Weeks,
  buyers: [Buyer],
  commission: Commission? = none,
) -> Sale {
  require offers.any(offer => can_close(buyers, offer, weeks.size))
  claim result.offers == offers and result.fallback == fallback and result.weeks == old weeks
  claim result.commission == commission
  claim result.buyers.size == buyers.size and every at, buyer in result.buyers {
    buyer == Buyer { ..buyers[at], collapse_chance: buyer.collapse_chance }
      and fraction.are_equal(buyer.collapse_chance, buyers[at].collapse_chance)
  }

  var collapse_total = Integer.from_int(1)
  for buyer in buyers {
    collapse_total = fraction.common_multiple(collapse_total, buyer.collapse_chance.denominator)
  }

  quickest = buyers.min_by(buyer => buyer.closing_weeks) else panic("an offer has a buyer")
  Sale {
    offers,
    fallback,
    weeks,
    buyers: buyers.map(buyer => Buyer {
      ..buyer,
      collapse_chance: fraction.over(buyer.collapse_chance, collapse_total),
    }),
    commission,
    shortest_closing: quickest.closing_weeks,
    collapse_total,
  }
}

pub fn Sale.deadline(self) -> Size { @weeks.size }

// The last week in which some buyer can be accepted and still close by the deadline.
pub fn Sale.last_week(self) -> Size { @deadline() - @shortest_closing }

pub fn Sale.week_after(self, week: Size) -> read Week { @weeks[week] }

pub fn Sale.buyer_of(self, offer: Offer) -> read Buyer { @buyers[offer.buyer] }

pub fn Sale.is_in_time(self, week: Size, offer: Offer) -> Bool {
  can_close(@buyers, offer, @deadline() - week)
}

pub fn can_close(buyers: [Buyer], offer: Offer, weeks_left: Int) -> Bool {
  buyers.get(offer.buyer) is some(buyer) and buyer.closing_weeks <= weeks_left
}

// False if the sale can take the shortcut for one buyer. Of one buyer's offers, the one that's
// better to accept always stays (proofs/which_offer_stays.stet). So `lowest_rank_first` doesn't ask
// what each is worth, and `Plan.remember_worths` needn't keep the worths of earlier weeks' offers.
pub fn Sale.ranks_need_worths(self) -> Bool { @buyers.size > 1 }

// The price at which the rate of commission changes, or 0 if it never does.
pub fn Sale.target(self) -> Amount { @commission?.target else 0 }

pub fn Sale.commission_on(self, price: Amount) -> Amount {
  if @commission is some(contract) { contract.on(price) } else { 0 }
}

pub fn Sale.after_commission(self, price: Amount) -> Amount { price - @commission_on(price) }

// What the owner keeps from a sale that closes in this week.
fn Sale.net(self, week: Size, price: Amount) -> Money {
  kept = @after_commission(price)
  if week == 0 { kept } else { kept - @weeks[week - 1].costs_so_far }
}

pub fn Sale.net_of_deal(self, accepted_in: Size, offer: Offer) -> Money {
  @net(accepted_in + @buyer_of(offer).closing_weeks, offer.price)
}

pub fn Sale.net_of_fallback(self) -> Money { @net(@deadline(), @fallback) }

// The last week whose offers the owner misses, if a deal collapses.
pub fn Sale.last_lost_week(self, accepted_in: Size, buyer: Buyer) -> Size {
  min(accepted_in + buyer.lost_weeks, @last_week())
}

pub spec fn nothing_beats(sale: Sale, top: Amount) -> Bool {
  sale.fallback <= top and every week in sale.weeks {
    every offer in week.offers.branches { (offer.outcome?.price else top) <= top }
  }
}

// The most that any later offer or the fallback could bring.
pub fn Sale.top_price(self) -> Amount {
  claim nothing_beats(self, result)

  var top = @fallback
  for week in @weeks {
    for offer in week.offers.branches {
      if offer.outcome is some(fresh) { top = max(top, fresh.price) }
    }
  }

  top
}

// All the offers that could be on the table in this week, whether they're new or have returned.
pub fn Sale.possible_offers(self, week: Size) -> Set<Offer> {
  var offers = Set<Offer>()
  for past in reverse @weeks[..week] {
    offers.extend(past.new_offers())
    if past.return_chance.numerator.is_zero() { return offers }
  }

  offers.extend(@offers)
  offers
}
