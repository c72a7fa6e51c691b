import ./helpers { plan_for }

// The figures for accepting and for waiting, from the row with this label.
fn row(description: Str, label: Str) -> Text {
  figures = write(plan_for(description)).lines().filter_map(line => line.strip_prefix(label))
  figures[0].words().list().join(" ")
}

const one_week = "offer: 100; deadline: 1 week; fallback: 40;"

test "a sale counts as a sale, whether it nets more than the fallback, the same or less" {
  expect row(one_week + "chance: 1/3 of 41", "Sells by week 1") == "100.00% 33.33%"
  expect row(one_week + "chance: 1/3 of 40", "Sells by week 1") == "100.00% 33.33%"
  expect row("offer: 5; deadline: 1 week; fallback: 40; collapse: 1/4", "Sells by week 1")
    == "75.00% 0.00%"
}

test "a cent decides whether an ending is worse, the same or better" {
  sale = one_week + "chance: 1/2 of 99.99; chance: 1/3 of 100; chance: 1/6 of 100.01"
  expect row(sale, "Ends worse than today's offer") == "0.00% 50.00%"
  expect row(sale, "Ends the same") == "100.00% 33.33%"
  expect row(sale, "Ends better") == "0.00% 16.67%"
  expect row(sale, "Refusing ends worse") == "1/2"
}

test "an average is rounded to the nearest cent, and a half away from zero" {
  (extra, averages) = each(
    ("chance: 1/3 of 41", "100.00 40.33"),
    ("chance: 2/3 of 41", "100.00 40.67"),
    ("chance: 1/2 of 40.01", "100.00 40.01"),
    ("chance: 1/2 of 40.01; cost: 41", "100.00 -1.00"),
    ("chance: 1/3 of 41; cost: 1,234,567.89", "100.00 -1,234,527.56"),
    ("chance: 2/3 of 40.01; cost: 40.01", "100.00 0.00"),
  )
  expect row(one_week + extra, "Average net proceeds") == averages
}
