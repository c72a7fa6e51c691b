fn quiet_week(costs_so_far: Amount) -> Week {
  Week { offers: odds.certain<Amount?>(none), return_chance: fraction.no_chance(), costs_so_far }
}

test "costs run until a sale closes" {
  sale = Sale {
    offer: 100,
    fallback: 5,
    weeks: [quiet_week(1), quiet_week(3), quiet_week(7), quiet_week(8)],
    closing_weeks: 1,
    collapse_chance: fraction.no_chance(),
    lost_weeks: 2,
  }

  expect sale.last_week() == 3
  expect sale.net_of_deal(0, 100) == 99 and sale.net_of_deal(3, 100) == 92
  expect Sale { ..sale, closing_weeks: 0 }.net_of_deal(0, 100) == 100
  expect sale.net_of_fallback() == -3
  expect sale.last_lost_week(0) == 2 and sale.last_lost_week(3) == 3
}

test "the higher offer is the one on the table" {
  expect higher(5, 7) == 7 and higher(7, 5) == 7
  expect higher(5, none) == 5 and higher(none, 5) == 5 and higher(none, none) is none
}
