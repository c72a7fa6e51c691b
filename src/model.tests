// A slow model that plays out every possible future of a small sale. It calls none of the program's
// code, and keeps no tables or thresholds.
import ./forecast
import ./helpers { plan_for }
import ./money { Money }

type Sixths = Int where 0 <= it <= 6
type FewSixths = Int where 0 <= it <= 3
type Cents = Int where 0 <= it <= 40
type FewCents = Int where 0 <= it <= 3
type Weeks = Int where 0 <= it <= 4

data SmallWeek { offers: [(Cents, FewSixths); 2], returns: Sixths, cost: FewCents }

data SmallSale {
  offer: Cents,
  fallback: Cents,
  weeks: [SmallWeek; 8],
  open_weeks: Weeks,
  closing: Weeks,
  lost: Weeks,
  collapse: Sixths,
}

fn SmallSale.deadline(self) -> Int { @open_weeks + @closing }

fn SmallSale.description(self) -> Text {
  var text = "offer: {Money.units(@offer)}; fallback: {Money.units(@fallback)};"
  text += "deadline: {@deadline()} weeks; closing: {@closing} weeks;"
  text += "lost: {@lost} weeks; collapse: {@collapse}/6;"
  for index, week in @weeks[..@deadline()] {
    when = "in week {index + 1};"
    text += "cost: {Money.units(week.cost)} {when} returns: {week.returns}/6 {when}"
    for (price, sixths) in week.offers {
      text += "chance: {sixths}/6 of {Money.units(price)} {when}"
    }
  }

  text
}

// A future has at most 13 gambles in it, so its chance is a whole number of these parts.
const whole = 6.pow(13)

data Future { net: Int, is_sold: Bool, parts: Int = whole }

fn worth(futures: [Future]) -> Int { futures.sum(future => future.net * future.parts) }

fn share(sixths: Int, futures: fn() -> List<Future>) -> List<Future> {
  if sixths == 0 { return [] }
  futures().map(future => Future { ..future, parts: future.parts * sixths / 6 })
}

fn SmallSale.paid_by(self, week: Int) -> Int { @weeks[..week].sum(past => past.cost) }

fn SmallSale.accept(self, week: Int, price: Int) -> List<Future> {
  closed = Future { net: price - @paid_by(week + @closing), is_sold: true }
  share(6 - @collapse, () => [closed]) + share(@collapse, () => @wait(week + @lost, none))
}

fn SmallSale.wait(self, week: Int, refused: Int?) -> List<Future> {
  if week + 1 + @closing > @deadline() {
    return [Future { net: @fallback - @paid_by(@deadline()), is_sold: false }]
  }

  returns = if refused is none { 0 } else { @weeks[week].returns }
  share(returns, () => @hear_offers(week + 1, refused))
    + share(6 - returns, () => @hear_offers(week + 1, none))
}

fn SmallSale.hear_offers(self, week: Int, returned: Int?) -> List<Future> {
  offers = @weeks[week - 1].offers
  var futures = share(6 - offers[0].1 - offers[1].1, () => @choose(week, returned))
  for (price, sixths) in offers {
    futures += share(sixths, () => @choose(week, max(price, returned else price)))
  }

  futures
}

fn SmallSale.choose(self, week: Int, offer: Int?) -> List<Future> {
  waiting = @wait(week, offer)
  accepting = @accept(week, offer else return waiting)
  if worth(accepting) >= worth(waiting) { accepting } else { waiting }
}

fn SmallSale.is_worth_accepting(self, week: Int, price: Int) -> Bool {
  worth(@accept(week, price)) >= worth(@wait(week, price))
}

fn exact(parts: Int) -> Text {
  common = parts.gcd(whole)
  if common == whole { "{parts / whole}" } else { "{parts / common}/{whole / common}" }
}

test "the worths and the thresholds are the model's" (sale: SmallSale) {
  plan = plan_for(sale.description())
  thresholds = plan.thresholds()
  expect thresholds.size == sale.open_weeks + 1
  for week, threshold in thresholds {
    offer = plan.sale.offer
    expect plan.worth_of_accepting(week, offer).exact()
      == exact(worth(sale.accept(week, sale.offer)))
    expect plan.worth_of_waiting(week, offer).exact() == exact(worth(sale.wait(week, sale.offer)))
    expect sale.is_worth_accepting(week, sale.offer) == (offer >= threshold)
    expect sale.is_worth_accepting(week, threshold.units)
    expect threshold == 0 or not sale.is_worth_accepting(week, threshold.units - 1)
  }
}

test "the endings are the model's" (sale: SmallSale, today: forecast.Choice) {
  plan = plan_for(sale.description())
  endings = forecast.endings(plan.sale, plan.thresholds(), today)
  futures = if today is :accept { sale.accept(0, sale.offer) } else { sale.wait(0, sale.offer) }
  var expected = Map<(Int, Bool), Int>()
  for future in futures {
    expected.get_or_insert((future.net, future.is_sold), 0) += future.parts
  }

  expect expected.values().sum() == whole
  expect endings.branches.size == expected.size
  for key, parts in expected {
    expect endings.chance_that(ending => (ending.net.units, ending.is_sold) == key).exact()
      == exact(parts)
  }
}
