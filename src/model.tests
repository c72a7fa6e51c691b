// A slow model that plays out every possible future of a small sale. It calls none of the program's
// code, and keeps no tables or thresholds.
import ./forecast
import ./helpers { plan_for }
import ./money { Money }
import ./report
import ./sale as sales { Offer, Thresholds }
import ./threshold_search { find_thresholds }
import ./todays_offers { listed_offers, offer_to_keep }

type Sixths = Int where 0 <= it <= 6
type FewSixths = Int where 0 <= it <= 3
type Rate = Int where 0 <= it <= 5  // In sixths.
type Cents = Int where 0 <= it <= 40
type FewCents = Int where 0 <= it <= 3
type Weeks = Int where 0 <= it <= 4
type Position = Int where 0 <= it <= 2
type OtherOffers = List<SmallOffer> where it.size <= 2
type OtherBuyers = List<SmallBuyer> where it.size <= 2

const names: List<Text> = ["usual", "smith", "jones"]

data SmallBuyer { closing: Weeks, lost: Weeks, collapse: Sixths }
data SmallOffer { price: Cents, from: Position }
data SmallCommission { rate: Rate, second: (Rate, Cents)? }
data SmallWeek { offers: [(SmallOffer, FewSixths); 2], returns: Sixths, cost: FewCents }

data SmallSale {
  offer: SmallOffer,
  other_offers: OtherOffers,
  fallback: Cents,
  weeks: [SmallWeek; 8],
  open_weeks: Weeks,
  usual: SmallBuyer,
  other_buyers: OtherBuyers,
  commission: SmallCommission?,
}

fn SmallSale.buyers(self) -> List<SmallBuyer> { [@usual] + @other_buyers }

// Few drawn sales have offers in hand from two buyers, a week to wait and a chance of returning.
fn SmallSale.contested(self) -> SmallSale {
  var sale = copy self
  if @other_buyers.is_empty() {
    sale.other_buyers = [SmallBuyer { closing: 0, lost: 0, collapse: 0 }]
  }

  sale.offer.from = 0
  sale.other_offers =
    [SmallOffer { ..@weeks[7].offers[0].0, from: 1 }] + @other_offers.first_items(1)
  sale.open_weeks = max(@open_weeks, 1)
  sale.weeks[0].returns = max(@weeks[0].returns, 3)
  sale
}

// An offer at any price, since a threshold can be far above those that are drawn.
data Bid { price: Int, buyer: Int }

// An offer is drawn without knowing how many buyers there are.
fn SmallSale.bid(self, offer: SmallOffer) -> Bid {
  Bid { price: offer.price, buyer: offer.from % (1 + @other_buyers.size) }
}

fn SmallSale.buyer(self, offer: Bid) -> SmallBuyer { @buyers()[offer.buyer] }

fn SmallSale.quickest(self) -> Int {
  @buyers().find_min_by(buyer => buyer.closing) else panic("there's the usual buyer")
}

fn SmallSale.deadline(self) -> Int { @open_weeks + @buyers()[@quickest()].closing }

fn SmallSale.is_in_time(self, week: Int, offer: Bid) -> Bool {
  week + @buyer(offer).closing <= @deadline()
}

// A description is refused unless one of these is in time.
fn SmallSale.offers(self) -> List<Bid> {
  drawn = ([@offer] + @other_offers).map(offer => @bid(offer))
  if drawn.any(offer => @is_in_time(0, offer)) { return drawn }
  drawn + [Bid { price: @offer.price, buyer: @quickest() }]
}

fn SmallSale.written(self, offer: Bid) -> Text {
  from = if offer.buyer == 0 { "" } else { " from {names[offer.buyer]}" }
  "{Money.units(offer.price)}{from}"
}

fn SmallSale.description(self) -> Text {
  var text = @offers().map(offer => "offer: {@written(offer)};").join("")
  text += "fallback: {Money.units(@fallback)}; deadline: {@deadline()} weeks;"
  text += "closing: {@usual.closing} weeks;"
  text += "lost: {@usual.lost} weeks; collapse: {@usual.collapse}/6;"
  for index, buyer in @other_buyers {
    common = buyer.collapse.gcd(6)  // So that the denominators differ.
    text += "buyer: {names[index + 1]}, closing {buyer.closing} weeks,"
    text += "collapse {buyer.collapse / common}/{6 / common}, lost {buyer.lost} weeks;"
  }

  if @commission is some(contract) {
    text += "commission: {contract.rate}/6"
    if contract.second is some((rate, target)) { text += " or {rate}/6 from {Money.units(target)}" }
    text += ";"
  }

  for index, week in @weeks[..@deadline()] {
    when = "in week {index + 1};"
    text += "cost: {Money.units(week.cost)} {when} returns: {week.returns}/6 {when}"
    for (offer, sixths) in week.offers {
      text += "chance: {sixths}/6 of {@written(@bid(offer))} {when}"
    }
  }

  text
}

// A future has at most 13 gambles in it, so its chance is a whole number of these parts.
const whole = 6.pow(13)

data Future { net: Int, is_sold: Bool, parts: Int = whole }

fn worth(futures: [Future]) -> Int { futures.sum(future => future.net * future.parts) }

fn share(sixths: Int, futures: fn() -> List<Future>) -> List<Future> {
  if sixths == 0 { return [] }
  futures().map(future => Future { ..future, parts: future.parts * sixths / 6 })
}

fn SmallSale.paid_by(self, week: Int) -> Int { @weeks[..week].sum(past => past.cost) }

fn SmallSale.invoice(self, price: Int) -> Int {
  contract = @commission else return 0
  if contract.second is some((rate, target)) and price >= target { return (price * rate + 3) / 6 }
  (price * contract.rate + 3) / 6
}

fn SmallSale.net(self, price: Int, closed_in: Int) -> Int {
  price - @invoice(price) - @paid_by(closed_in)
}

fn SmallSale.accept(self, week: Int, offer: Bid) -> List<Future> {
  SmallBuyer { closing, lost, collapse } = @buyer(offer)
  closed = Future { net: @net(offer.price, week + closing), is_sold: true }
  share(6 - collapse, () => [closed]) + share(collapse, () => @wait(week + lost, none))
}

fn SmallSale.wait(self, week: Int, refused: Bid?) -> List<Future> {
  if week >= @open_weeks {
    return [Future { net: @net(@fallback, @deadline()), is_sold: false }]
  }

  returns = if refused is none { 0 } else { @weeks[week].returns }
  share(returns, () => @hear_offers(week + 1, refused))
    + share(6 - returns, () => @hear_offers(week + 1, none))
}

fn SmallSale.hear_offers(self, week: Int, returned: Bid?) -> List<Future> {
  offers = @weeks[week - 1].offers
  held = returned.map(offer => @weigh(week, offer))
  var futures = share(6 - offers[0].1 - offers[1].1, () => {
    if held is some(alone) { alone.futures } else { @wait(week, none) }
  })

  for (offer, sixths) in offers {
    futures += share(sixths, () => {
      fresh = @weigh(week, @bid(offer))
      if held is some(rival) and rival.rank > fresh.rank { rival.futures } else { fresh.futures }
    })
  }

  futures
}

// What comes of the better choice about an offer. Where offers meet, the highest rank stays.
data Weighed { futures: List<Future>, rank: List<Int> }

fn SmallSale.weigh(self, week: Int, offer: Bid) -> Weighed {
  var futures = @wait(week, offer), to_accept = Int.min_value()
  if @is_in_time(week, offer) {
    accepting = @accept(week, offer)
    to_accept = worth(accepting)
    if to_accept >= worth(futures) { futures = accepting }
  }

  Weighed {
    rank: [worth(futures), to_accept, -@buyer(offer).collapse, offer.price, -offer.buyer],
    futures,
  }
}

// Today's offers go by what accepting is worth, so the first part of each rank is left out.
fn SmallSale.listed_offers(self) -> List<Bid> {
  ranks = @offers().map(offer => (@weigh(0, offer).rank, offer))
  ranks.sorted_by(ranked => ranked.0[1..]).reversed().map(ranked => ranked.1)
}

// Of those that make waiting worth most, the one that's listed first.
fn SmallSale.kept(self) -> Bid {
  @listed_offers().sorted_by(offer => -worth(@wait(0, offer)))[0]
}

// Today, the offer replaces its own buyer's, and any of the others could be kept open instead.
fn SmallSale.is_worth_accepting(self, week: Int, offer: Bid) -> Bool {
  if not @is_in_time(week, offer) { return false }
  in_hand = [offer] + @offers().filter(other => week == 0 and other.buyer != offer.buyer)
  accepting = worth(@accept(week, offer))
  in_hand.all(kept => accepting >= worth(@wait(week, kept)))
}

fn parts_where(futures: [Future], holds: fn(Future) -> Bool) -> Int {
  futures.filter(holds).sum(future => future.parts)
}

fn exact(parts: Int) -> Text {
  common = parts.gcd(whole)
  if common == whole { "{parts / whole}" } else { "{parts / common}/{whole / common}" }
}

test "the worths and the thresholds are the model's" (drawn: SmallSale) {
  sale = each(drawn, drawn.contested())
  plan = plan_for(sale.description())
  thresholds = find_thresholds(plan)
  expect thresholds.size == sale.open_weeks + 1
  for week, row in thresholds {
    expect row.size == sale.buyers().size
    for buyer, threshold in row {
      bid = Bid { price: sale.offer.price, buyer }
      offer = Offer { price: Money.units(bid.price), buyer }
      if sale.is_in_time(week, bid) {
        expect plan.worth_of_accepting(week, offer).exact() == exact(worth(sale.accept(week, bid)))
      }

      expect plan.worth_of_waiting(week, offer).exact() == exact(worth(sale.wait(week, bid)))
      expect sale.is_worth_accepting(week, bid)
        == (threshold is some(found) and found.admits(offer.price))
      if threshold?.lowest.units is some(price) {
        expect sale.is_worth_accepting(week, Bid { ..bid, price })
        expect price == 0 or not sale.is_worth_accepting(week, Bid { ..bid, price: price - 1 })
      } else {
        expect not sale.is_worth_accepting(week, Bid { ..bid, price: 1_000_000 })
      }
    }
  }
}

type SmallTarget = Int where 1 <= it <= 40

// The rate jumps at the target, so that many of these sales have a gap.
test "a threshold admits just the model's prices, on both sides of a target" (
  drawn: SmallSale,
  target: SmallTarget,
) {
  commission = SmallCommission { rate: 1, second: (4, target) }
  sale = SmallSale { ..each(drawn, drawn.contested()), commission }
  for week, row in find_thresholds(plan_for(sale.description())) {
    for buyer, threshold in row {
      var edges: List<Int> = [target]
      if threshold?.lowest is some(lowest) and lowest > 0 { edges.push(lowest.units) }
      if threshold?.gap is some(gap) { edges.push(gap.last.units + 1) }
      for price in edges.flat_map(edge => [edge - 1, edge]) {
        expect sale.is_worth_accepting(week, Bid { price, buyer })
          == (threshold is some(found) and found.admits(Money.units(price)))
      }
    }
  }
}

// The best offer to accept and the best to keep mostly differ when they're close, and something
// better may come. So week 1 may bring the top price, and one of today's is tried at every price.
test "today's offers are listed as in the model, and the same one is kept open" (drawn: SmallSale) {
  var sale = drawn.contested()
  sale.open_weeks = min(sale.open_weeks, 2)
  sale.weeks[0].offers[0] = (SmallOffer { price: 40, from: sale.quickest() }, 3)
  for price in 0..=40 {
    sale.offer.price = price
    plan = plan_for(sale.description())
    offers = listed_offers(plan)
    expect offers.map(offer => as_bid(offer)) == sale.listed_offers()
    expect as_bid(offer_to_keep(plan, offers)) == sale.kept()
  }
}

fn as_bid(offer: Offer) -> Bid { Bid { price: offer.price.units, buyer: offer.buyer } }

test "the endings are the model's" (sale: SmallSale, today: forecast.Choice) {
  plan = plan_for(sale.description())
  endings = forecast.endings(plan, find_thresholds(plan), listed_offers(plan)[0], today)
  offer = sale.listed_offers()[0]
  futures = if today is :accept { sale.accept(0, offer) } else { sale.wait(0, offer) }
  var expected = Map<(Int, Bool), Int>()
  for future in futures {
    expected.get_or_insert((future.net, future.is_sold), 0) += future.parts
  }

  expect expected.values().sum() == whole
  expect endings.branches.size == expected.size
  for key, parts in expected {
    expect endings.chance_that(ending => (ending.net.units, ending.is_sold) == key).exact()
      == exact(parts)
  }
}

// Divides by `whole`, and rounds a half away from zero.
fn nearest(parts: Int) -> Int { parts.sign() * ((parts.abs() + whole / 2) / whole) }

fn two_places(hundredths: Int) -> Text {
  sign = if hundredths < 0 { "-" } else { "" }
  "{sign}{hundredths.abs() / 100}.{(hundredths.abs() % 100).zero_pad(2)}"
}

fn percent(parts: Int) -> Text {
  if 0 < parts * 20_000 < whole { return "<0.01%" }
  if 0 < (whole - parts) * 20_000 <= whole { return ">99.99%" }
  "{two_places(nearest(parts * 10_000))}%"
}

fn listing(futures: [Future]) -> Text {
  nets = Set.of(futures.map(future => future.net)).keys().sorted().reversed()
  rows = nets.map(net => {
    parts = parts_where(futures, future => future.net == net)
    "{two_places(net)} {percent(parts)} {exact(parts)}"
  })

  rows.join("\n")
}

fn SmallSale.offer_table(self, offers: [Bid]) -> Text {
  var text = "Offer From Average if accepted\n"
  for offer in offers {
    average = if @is_in_time(0, offer) {
      two_places(nearest(worth(@accept(0, offer))))
    } else {
      "too late"
    }

    text += "{two_places(offer.price)} {names[offer.buyer]} {average}\n"
  }

  text
}

fn SmallSale.threshold_table(self, thresholds: [Thresholds]) -> Text {
  columns = names[..@buyers().size].join(" ")
  var text = if @other_buyers.is_empty() {
    "Week Accept at least\n"
  } else {
    "Accept at least\nWeek {columns}\n"
  }

  for week in 0..=@open_weeks {
    text += if week == 0 { "today" } else { "{week}" }
    for threshold in thresholds[week] {
      text += if threshold?.lowest is some(price) { " {two_places(price.units)}" } else { " -" }
      if threshold?.gap is some(gap) {
        text += " to {two_places(gap.first.units - 1)}, or from {two_places(gap.last.units + 1)}"
      }
    }

    text += "\n"
  }

  if @open_weeks < @deadline() { text += "A later offer can't close by week {@deadline()}.\n" }
  text
}

// The lines of the report, without their padding. The thresholds have a test of their own, above.
fn SmallSale.report(self, thresholds: [Thresholds]) -> List<Text> {
  offers = @listed_offers()
  offer = offers[0]
  accepted = @accept(0, offer)
  kept = @kept()
  refused = @wait(0, kept)
  today = @net(offer.price, @buyer(offer).closing)
  invoice = two_places(@invoice(offer.price))
  after = if @commission is none { "" } else { ", after commission of {invoice}" }
  from = if @other_buyers.is_empty() { "" } else { " from {names[offer.buyer]}" }
  lowest = match thresholds[0][offer.buyer]?.lowest {
    some(price) => "the lowest worth accepting is {two_places(price.units)}"
    none => "no price is worth accepting"
  }

  deadline = @deadline()
  verdict = if worth(accepted) >= worth(refused) { "ACCEPT" } else { "KEEP WAITING" }
  sold = [accepted, refused].map(futures => parts_where(futures, future => future.is_sold))
  worse = [accepted, refused].map(futures => parts_where(futures, future => future.net < today))
  same = [accepted, refused].map(futures => parts_where(futures, future => future.net == today))
  better = [accepted, refused].map(futures => parts_where(futures, future => future.net > today))
  var text = "{verdict}: today's offer is {two_places(offer.price)}{from}, and {lowest}.\n"
  if thresholds[0][offer.buyer]?.gap is some(gap) {
    text += "Prices from {two_places(gap.first.units)} to {two_places(gap.last.units)} "
    text += "aren't worth accepting, as they pay the higher commission.\n"
  }

  if kept != offer {
    text += "If you wait, the offer to keep open is "
    text += "{two_places(kept.price)} from {names[kept.buyer]}.\n"
  }

  if offers.size > 1 { text += @offer_table(offers) }
  text += """
    If today's offer closes, it nets {two_places(today)}{after}. The fallback nets {two_places(@net(@fallback, deadline))}.
    Accept Wait
    Average net proceeds {two_places(nearest(worth(accepted)))} {two_places(nearest(worth(refused)))}
    Sells by week {deadline} {percent(sold[0])} {percent(sold[1])}
    Ends worse than today's offer {percent(worse[0])} {percent(worse[1])}
    Ends the same {percent(same[0])} {percent(same[1])}
    Ends better {percent(better[0])} {percent(better[1])}
    Exact odds
    Accepting sells by week {deadline} {exact(sold[0])}
    Refusing sells by week {deadline} {exact(sold[1])}
    Refusing ends worse {exact(worse[1])}

    """
  text += @threshold_table(thresholds)
  text += "Net proceeds if you accept\n{listing(accepted)}\n"
  text += "Net proceeds if you wait\n{listing(refused)}\n"
  unpadded(text)
}

fn unpadded(text: Str) -> List<Text> {
  text.lines().filter(line => not line.is_blank()).map(line => line.words().list().join(" "))
}

test "every figure in the report is the model's" (drawn: SmallSale) {
  sale = each(drawn, drawn.contested())
  plan = plan_for(sale.description())
  expect unpadded(report.write(plan, is_exact: true)) == sale.report(find_thresholds(plan))
}

test "the order of the offer lines changes nothing" (drawn: SmallSale, extra: SmallOffer) {
  sale = each(drawn, drawn.contested())
  line = "offer: {sale.written(sale.bid(extra))};"
  expect report.write(plan_for(line + sale.description()), is_exact: true)
    == report.write(plan_for(sale.description() + line), is_exact: true)
}
