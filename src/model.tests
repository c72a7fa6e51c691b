// A slow model that plays out every possible future of a small sale. It calls none of the program's
// code, and keeps no tables or thresholds.
import ./forecast
import ./helpers { plan_for }
import ./money { Money }
import ./report

type Sixths = Int where 0 <= it <= 6
type FewSixths = Int where 0 <= it <= 3
type Cents = Int where 0 <= it <= 40
type FewCents = Int where 0 <= it <= 3
type Weeks = Int where 0 <= it <= 4

data SmallWeek { offers: [(Cents, FewSixths); 2], returns: Sixths, cost: FewCents }

data SmallSale {
  offer: Cents,
  fallback: Cents,
  weeks: [SmallWeek; 8],
  open_weeks: Weeks,
  closing: Weeks,
  lost: Weeks,
  collapse: Sixths,
}

fn SmallSale.deadline(self) -> Int { @open_weeks + @closing }

fn SmallSale.description(self) -> Text {
  var text = "offer: {Money.units(@offer)}; fallback: {Money.units(@fallback)};"
  text += "deadline: {@deadline()} weeks; closing: {@closing} weeks;"
  text += "lost: {@lost} weeks; collapse: {@collapse}/6;"
  for index, week in @weeks[..@deadline()] {
    when = "in week {index + 1};"
    text += "cost: {Money.units(week.cost)} {when} returns: {week.returns}/6 {when}"
    for (price, sixths) in week.offers {
      text += "chance: {sixths}/6 of {Money.units(price)} {when}"
    }
  }

  text
}

// A future has at most 13 gambles in it, so its chance is a whole number of these parts.
const whole = 6.pow(13)

data Future { net: Int, is_sold: Bool, parts: Int = whole }

fn worth(futures: [Future]) -> Int { futures.sum(future => future.net * future.parts) }

fn share(sixths: Int, futures: fn() -> List<Future>) -> List<Future> {
  if sixths == 0 { return [] }
  futures().map(future => Future { ..future, parts: future.parts * sixths / 6 })
}

fn SmallSale.paid_by(self, week: Int) -> Int { @weeks[..week].sum(past => past.cost) }

fn SmallSale.accept(self, week: Int, price: Int) -> List<Future> {
  closed = Future { net: price - @paid_by(week + @closing), is_sold: true }
  share(6 - @collapse, () => [closed]) + share(@collapse, () => @wait(week + @lost, none))
}

fn SmallSale.wait(self, week: Int, refused: Int?) -> List<Future> {
  if week + 1 + @closing > @deadline() {
    return [Future { net: @fallback - @paid_by(@deadline()), is_sold: false }]
  }

  returns = if refused is none { 0 } else { @weeks[week].returns }
  share(returns, () => @hear_offers(week + 1, refused))
    + share(6 - returns, () => @hear_offers(week + 1, none))
}

fn SmallSale.hear_offers(self, week: Int, returned: Int?) -> List<Future> {
  offers = @weeks[week - 1].offers
  var futures = share(6 - offers[0].1 - offers[1].1, () => @choose(week, returned))
  for (price, sixths) in offers {
    futures += share(sixths, () => @choose(week, max(price, returned else price)))
  }

  futures
}

fn SmallSale.choose(self, week: Int, offer: Int?) -> List<Future> {
  waiting = @wait(week, offer)
  accepting = @accept(week, offer else return waiting)
  if worth(accepting) >= worth(waiting) { accepting } else { waiting }
}

fn SmallSale.is_worth_accepting(self, week: Int, price: Int) -> Bool {
  worth(@accept(week, price)) >= worth(@wait(week, price))
}

fn parts_where(futures: [Future], holds: fn(Future) -> Bool) -> Int {
  futures.filter(holds).sum(future => future.parts)
}

fn exact(parts: Int) -> Text {
  common = parts.gcd(whole)
  if common == whole { "{parts / whole}" } else { "{parts / common}/{whole / common}" }
}

test "the worths and the thresholds are the model's" (sale: SmallSale) {
  plan = plan_for(sale.description())
  thresholds = plan.thresholds().map(row => row[0] else panic("a lone buyer has a threshold"))
  expect thresholds.size == sale.open_weeks + 1
  for week, threshold in thresholds {
    offer = plan.sale.offers[0]
    expect plan.worth_of_accepting(week, offer).exact()
      == exact(worth(sale.accept(week, sale.offer)))
    expect plan.worth_of_waiting(week, offer).exact() == exact(worth(sale.wait(week, sale.offer)))
    expect sale.is_worth_accepting(week, sale.offer) == (offer.price >= threshold)
    expect sale.is_worth_accepting(week, threshold.units)
    expect threshold == 0 or not sale.is_worth_accepting(week, threshold.units - 1)
  }
}

test "the endings are the model's" (sale: SmallSale, today: forecast.Choice) {
  plan = plan_for(sale.description())
  endings = forecast.endings(plan, plan.thresholds(), plan.sale.offers[0], today)
  futures = if today is :accept { sale.accept(0, sale.offer) } else { sale.wait(0, sale.offer) }
  var expected = Map<(Int, Bool), Int>()
  for future in futures {
    expected.get_or_insert((future.net, future.is_sold), 0) += future.parts
  }

  expect expected.values().sum() == whole
  expect endings.branches.size == expected.size
  for key, parts in expected {
    expect endings.chance_that(ending => (ending.net.units, ending.is_sold) == key).exact()
      == exact(parts)
  }
}

// Divides by `whole`, and rounds a half away from zero.
fn nearest(parts: Int) -> Int { parts.sign() * ((parts.abs() + whole / 2) / whole) }

fn two_places(hundredths: Int) -> Text {
  sign = if hundredths < 0 { "-" } else { "" }
  "{sign}{hundredths.abs() / 100}.{(hundredths.abs() % 100).zero_pad(2)}"
}

fn percent(parts: Int) -> Text {
  if 0 < parts * 20_000 < whole { return "<0.01%" }
  if 0 < (whole - parts) * 20_000 <= whole { return ">99.99%" }
  "{two_places(nearest(parts * 10_000))}%"
}

fn listing(futures: [Future]) -> Text {
  nets = Set.of(futures.map(future => future.net)).keys().sorted().reversed()
  rows = nets.map(net => {
    parts = parts_where(futures, future => future.net == net)
    "{two_places(net)} {percent(parts)} {exact(parts)}"
  })

  rows.join("\n")
}

// The lines of the report, without their padding. The thresholds have a test of their own, above.
fn SmallSale.report(self, thresholds: [Int]) -> List<Text> {
  accepted = @accept(0, @offer)
  refused = @wait(0, @offer)
  today = @offer - @paid_by(@closing)
  deadline = @deadline()
  verdict = if worth(accepted) >= worth(refused) { "ACCEPT" } else { "KEEP WAITING" }
  sold = [accepted, refused].map(futures => parts_where(futures, future => future.is_sold))
  worse = [accepted, refused].map(futures => parts_where(futures, future => future.net < today))
  same = [accepted, refused].map(futures => parts_where(futures, future => future.net == today))
  better = [accepted, refused].map(futures => parts_where(futures, future => future.net > today))
  var text = """
    {verdict}: today's offer is {two_places(@offer)}, and the lowest worth accepting is {two_places(thresholds[0])}.
    If today's offer closes, it nets {two_places(today)}. The fallback nets {two_places(@fallback - @paid_by(deadline))}.
    Accept Wait
    Average net proceeds {two_places(nearest(worth(accepted)))} {two_places(nearest(worth(refused)))}
    Sells by week {deadline} {percent(sold[0])} {percent(sold[1])}
    Ends worse than today's offer {percent(worse[0])} {percent(worse[1])}
    Ends the same {percent(same[0])} {percent(same[1])}
    Ends better {percent(better[0])} {percent(better[1])}
    Exact odds
    Accepting sells by week {deadline} {exact(sold[0])}
    Refusing sells by week {deadline} {exact(sold[1])}
    Refusing ends worse {exact(worse[1])}
    Week Accept at least
    today {two_places(thresholds[0])}

    """
  for week in 1..=@open_weeks { text += "{week} {two_places(thresholds[week])}\n" }
  if @closing > 0 { text += "A later offer can't close by week {deadline}.\n" }
  text += "Net proceeds if you accept\n{listing(accepted)}\n"
  text += "Net proceeds if you wait\n{listing(refused)}\n"
  unpadded(text)
}

fn unpadded(text: Str) -> List<Text> {
  text.lines().filter(line => not line.is_blank()).map(line => line.words().list().join(" "))
}

test "every figure in the report is the model's" (sale: SmallSale) {
  plan = plan_for(sale.description())
  expect unpadded(report.write(plan, is_exact: true))
    == sale.report(plan.thresholds().filter_map(row => row[0]?.units))
}
