// Lays out what the owner is told.
import unicode
import ./figures { Figures, Outlook }
import ./fraction { percent }
import ./money { Amount, show }
import ./plan as plans { Plan }
import ./proceeds
import ./sale as sales { Sale }

pub fn write(plan: Plan, is_exact: Bool = false) -> Text {
  sale = plan.sale
  figures = Figures(plan)
  sections = [
    advice(sale, figures),
    comparison(sale, figures),
    exact_odds(sale, figures),
    threshold_table(sale, figures.thresholds),
    "Net proceeds if you accept\n" + distribution(figures.accepted, is_exact),
    "Net proceeds if you wait\n" + distribution(figures.refused, is_exact),
  ]

  sections.join("\n")
}

fn advice(sale: Sale, figures: Figures) -> Text {
  verdict = match figures.advice {
    :accept => "ACCEPT"
    :wait => "KEEP WAITING"
  }

  "{verdict}: today's offer is {show(sale.offer.price)}, "
    + "and the lowest worth accepting is {show(figures.thresholds[0])}.\n"
}

fn comparison(sale: Sale, figures: Figures) -> Text {
  left = summary(sale, figures.accepted)
  right = summary(sale, figures.refused)
  var rows: List<List<Text>> = [["", "Accept", "Wait"]]
  for at, (label, figure) in left { rows.push([label, figure, right[at].1]) }

  "If today's offer closes, it nets {show(figures.benchmark)}. "
    + "The fallback nets {show(figures.fallback_net)}.\n\n"
    + unicode.format_table(rows, [:left, :right, :right])
}

// The labelled figures for one of today's two choices.
fn summary(sale: Sale, outlook: Outlook) -> List<(Text, Text)> {
  [
    ("Average net proceeds", show(outlook.average)),
    ("Sells by week {sale.deadline()}", percent(outlook.sells)),
    ("Ends worse than today's offer", percent(outlook.worse)),
    ("Ends the same", percent(outlook.same)),
    ("Ends better", percent(outlook.better)),
  ]
}

fn exact_odds(sale: Sale, figures: Figures) -> Text {
  rows: List<List<Text>> = [
    ["Accepting sells by week {sale.deadline()}", figures.accepted.sells.exact()],
    ["Refusing sells by week {sale.deadline()}", figures.refused.sells.exact()],
    ["Refusing ends worse", figures.refused.worse.exact()],
  ]

  "Exact odds\n" + unicode.format_table(rows, [])
}

fn threshold_table(sale: Sale, thresholds: [Amount]) -> Text {
  var rows: List<List<Text>> = [["Week", "Accept at least"]]
  for week, threshold in thresholds {
    rows.push([if week == 0 { "today" } else { "{week}" }, show(threshold)])
  }

  var text = unicode.format_table(rows, [:right, :right])
  if sale.last_week() < sale.deadline() {
    text += "A later offer can't close by week {sale.deadline()}.\n"
  }

  text
}

fn distribution(outlook: Outlook, is_exact: Bool) -> Text {
  if is_exact { proceeds.listing(outlook.nets) } else { proceeds.chart(outlook.nets) }
}
