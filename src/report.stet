// Lays out what the owner is told.
import unicode
import ./forecast { Ending }
import ./fraction { Chance, Fraction, percent }
import ./money { Amount, Money, show }
import ./odds { Odds }
import ./plan as plans { Plan }
import ./proceeds
import ./sale as sales { Sale }

pub fn write(plan: Plan, is_exact: Bool = false) -> Text {
  sale = plan.sale
  thresholds = plan.thresholds()
  accepted = forecast.endings(sale, thresholds, :accept)
  refused = forecast.endings(sale, thresholds, :wait)
  sections = [
    advice(plan, thresholds[0]),
    comparison(plan, accepted, refused),
    exact_odds(sale, accepted, refused),
    threshold_table(sale, thresholds),
    "Net proceeds if you accept\n" + distribution(accepted, is_exact),
    "Net proceeds if you wait\n" + distribution(refused, is_exact),
  ]

  sections.join("\n")
}

fn advice(plan: Plan, threshold: Amount) -> Text {
  offer = plan.sale.offer
  verdict = if plan.accepts(0, offer) { "ACCEPT" } else { "KEEP WAITING" }
  "{verdict}: today's offer is {show(offer)}, and the lowest worth accepting is {show(threshold)}.\n"
}

// What today's offer nets if it closes. An ending is worse or better by comparison with this.
fn benchmark(sale: Sale) -> Money { sale.net_of_deal(0, sale.offer) }

fn chance_of_selling(endings: Odds<Ending>) -> Chance {
  endings.chance_that(ending => ending.is_sold)
}

fn chance_of_worse(sale: Sale, endings: Odds<Ending>) -> Chance {
  endings.chance_that(ending => ending.net < benchmark(sale))
}

fn comparison(plan: Plan, accepted: Odds<Ending>, refused: Odds<Ending>) -> Text {
  sale = plan.sale
  left = summary(sale, plan.worth_of_accepting(0, sale.offer), accepted)
  right = summary(sale, plan.worth_of_waiting(0, sale.offer), refused)
  var rows: List<List<Text>> = [["", "Accept", "Wait"]]
  for at, (label, figure) in left { rows.push([label, figure, right[at].1]) }

  "If today's offer closes, it nets {show(benchmark(sale))}. "
    + "The fallback nets {show(sale.net_of_fallback())}.\n\n"
    + unicode.format_table(rows, [:left, :right, :right])
}

// The labelled figures for one of today's two choices.
fn summary(sale: Sale, worth: Fraction, endings: Odds<Ending>) -> List<(Text, Text)> {
  [
    ("Average net proceeds", show(Money.units(worth.rounded_share(1)))),
    ("Sells by week {sale.deadline()}", percent(chance_of_selling(endings))),
    ("Ends worse than today's offer", percent(chance_of_worse(sale, endings))),
    ("Ends the same", percent(endings.chance_that(ending => ending.net == benchmark(sale)))),
    ("Ends better", percent(endings.chance_that(ending => ending.net > benchmark(sale)))),
  ]
}

fn exact_odds(sale: Sale, accepted: Odds<Ending>, refused: Odds<Ending>) -> Text {
  rows: List<List<Text>> = [
    ["Accepting sells by week {sale.deadline()}", chance_of_selling(accepted).exact()],
    ["Refusing sells by week {sale.deadline()}", chance_of_selling(refused).exact()],
    ["Refusing ends worse", chance_of_worse(sale, refused).exact()],
  ]

  "Exact odds\n" + unicode.format_table(rows, [])
}

fn threshold_table(sale: Sale, thresholds: [Amount]) -> Text {
  var rows: List<List<Text>> = [["Week", "Accept at least"]]
  for week, threshold in thresholds {
    rows.push([if week == 0 { "today" } else { "{week}" }, show(threshold)])
  }

  var text = unicode.format_table(rows, [:right, :right])
  if sale.last_week() < sale.deadline() {
    text += "A later offer can't close by week {sale.deadline()}.\n"
  }

  text
}

fn distribution(endings: Odds<Ending>, is_exact: Bool) -> Text {
  nets = endings.map(ending => ending.net)
  if is_exact { proceeds.listing(nets) } else { proceeds.chart(nets) }
}
