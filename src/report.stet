// Lays out what the owner is told.
import unicode
import ./figures { Figures, Outlook }
import ./fraction { percent }
import ./money { show }
import ./plan as plans { Plan }
import ./proceeds
import ./sale as sales { Offer, Sale, Thresholds }

pub fn write(plan: Plan, is_exact: Bool = false) -> Text {
  sale = plan.sale
  figures = Figures(plan)
  var sections: List<Text> = [advice(sale, figures)]
  if figures.offers.size > 1 { sections.push(offer_table(sale, figures)) }
  sections += [
    comparison(sale, figures),
    exact_odds(sale, figures),
    threshold_table(sale, figures.thresholds),
    "Net proceeds if you accept\n" + distribution(figures.accepted, is_exact),
    "Net proceeds if you wait\n" + distribution(figures.refused, is_exact),
  ]

  sections.join("\n")
}

fn advice(sale: Sale, figures: Figures) -> Text {
  verdict = match figures.advice {
    :accept => "ACCEPT"
    :wait => "KEEP WAITING"
  }

  offer = figures.offers[0]
  today = figures.thresholds[0][offer.buyer]
  lowest = match today {
    some(threshold) => "the lowest worth accepting is {show(threshold.lowest)}"
    none => "no price is worth accepting"
  }

  var text = "{verdict}: today's offer is {written(sale, offer)}, and {lowest}.\n"
  if today?.gap is some(gap) {
    text += "Prices from {show(gap.first)} to {show(gap.last)} aren't worth accepting, "
      + "as they pay the higher commission.\n"
  }

  if figures.kept != offer {
    text += "If you wait, the offer to keep open is {written(sale, figures.kept)}.\n"
  }

  text
}

fn written(sale: Sale, offer: Offer) -> Text {
  from = if names_buyers(sale) { " from {sale.buyer_of(offer).name}" } else { "" }
  show(offer.price) + from
}

// The usual buyer is only named if there's another.
fn names_buyers(sale: Sale) -> Bool { sale.buyers.size > 1 }

fn offer_table(sale: Sale, figures: Figures) -> Text {
  var rows: List<List<Text>> = [["Offer", "From", "Average if accepted"]]
  for at, offer in figures.offers {
    average = if figures.averages[at] is some(net) { show(net) } else { "too late" }
    rows.push([show(offer.price), sale.buyer_of(offer).name, average])
  }

  unicode.format_table(rows, [:right, :left, :right])
}

fn comparison(sale: Sale, figures: Figures) -> Text {
  left = summary(sale, figures.accepted)
  right = summary(sale, figures.refused)
  var rows: List<List<Text>> = [["", "Accept", "Wait"]]
  for at, (label, figure) in left { rows.push([label, figure, right[at].1]) }

  paid = if sale.commission is none {
    ""
  } else {
    ", after commission of {show(figures.commission)}"
  }

  "If today's offer closes, it nets {show(figures.benchmark)}{paid}. "
    + "The fallback nets {show(figures.fallback_net)}.\n\n"
    + unicode.format_table(rows, [:left, :right, :right])
}

// The labelled figures for one of today's two choices.
fn summary(sale: Sale, outlook: Outlook) -> List<(Text, Text)> {
  [
    ("Average net proceeds", show(outlook.average)),
    ("Sells by week {sale.deadline()}", percent(outlook.sells)),
    ("Ends worse than today's offer", percent(outlook.worse)),
    ("Ends the same", percent(outlook.same)),
    ("Ends better", percent(outlook.better)),
  ]
}

fn exact_odds(sale: Sale, figures: Figures) -> Text {
  rows: List<List<Text>> = [
    ["Accepting sells by week {sale.deadline()}", figures.accepted.sells.exact()],
    ["Refusing sells by week {sale.deadline()}", figures.refused.sells.exact()],
    ["Refusing ends worse", figures.refused.worse.exact()],
  ]

  "Exact odds\n" + unicode.format_table(rows, [])
}

fn threshold_table(sale: Sale, thresholds: [Thresholds]) -> Text {
  title: Text = "Accept at least"
  headings = if names_buyers(sale) { sale.buyers.map(buyer => copy buyer.name) } else { [title] }
  var rows: List<List<Text>> = [["Week"] + headings]
  for week, row in thresholds {
    label = if week == 0 { "today" } else { "{week}" }
    rows.push([label] + row.map(threshold => threshold?.written() else "-"))
  }

  var text = if names_buyers(sale) { "{title}\n" } else { "" }
  text += unicode.format_table(rows, List.filled(rows[0].size, unicode.Align.right))
  if sale.last_week() < sale.deadline() {
    text += "A later offer can't close by week {sale.deadline()}.\n"
  }

  text
}

fn distribution(outlook: Outlook, is_exact: Bool) -> Text {
  if is_exact { proceeds.listing(outlook.nets) } else { proceeds.chart(outlook.nets) }
}
