// Works forward from today's choice, to find the chance of every way that the sale can end.
import ./fraction { Chance }
import ./money { Amount, Money }
import ./odds { Odds }
import ./sale as sales { Sale }

pub type Choice = accept | wait

// `is_sold` is false for the fallback.
pub data Ending { net: Money, is_sold: Bool }

// Where the owner stands.
type Position = on_market(offer: Amount?) | off_market(last_lost_week: Size) | sold(net: Money)

// The owner makes this choice today, and follows the thresholds from week 1 on.
pub fn endings(sale: Sale, thresholds: [Amount], today: Choice) -> Odds<Ending> {
  require thresholds.size == sale.last_week() + 1

  var positions = odds.certain(Position.on_market(sale.offer))
  if today is :accept { positions = after_choice(sale, positions, 0, sale.offer) }
  for week in 0..sale.last_week() {
    next = sale.week_after(week)
    positions = after_returns(positions, week, next.return_chance)
    positions = after_new_offers(positions, next.offers)
    positions = after_choice(sale, positions, week + 1, thresholds[week + 1])
  }

  positions.map(position => match position {
    :sold(net) => Ending { net, is_sold: true }
    :on_market(_) | :off_market(_) => Ending { net: sale.net_of_fallback(), is_sold: false }
  })
}

// Ends a week. Any offer that's still on the table has been refused, and is gone unless it returns.
fn after_returns(positions: Odds<Position>, week: Size, return_chance: Chance) -> Odds<Position> {
  positions.after(
    odds.whether(return_chance),
    position => position is not :sold(_),
    (position, does_return) => {
      match position {
        :on_market(_) if not does_return => :on_market(none)
        :off_market(last_lost_week) if last_lost_week == week => :on_market(none)
        else => position
      }
    },
  )
}

fn after_new_offers(positions: Odds<Position>, offers: Odds<Amount?>) -> Odds<Position> {
  positions.after(
    offers,
    position => position is :on_market(_),
    (position, fresh) => {
      :on_market(returned) = position else return position
      :on_market(sales.higher(returned, fresh))
    },
  )
}

fn after_choice(
  sale: Sale,
  positions: Odds<Position>,
  week: Size,
  threshold: Amount,
) -> Odds<Position> {
  positions.after(
    odds.whether(sale.collapse_chance),
    position => position is :on_market(some(price)) and price >= threshold,
    (position, collapses) => {
      :on_market(some(price)) = position else return position
      if collapses {
        :off_market(sale.last_lost_week(week))
      } else {
        :sold(sale.net_of_deal(week, price))
      }
    },
  )
}
