import ./helpers { plan_for }

fn charged(contract: Str, price: Amount) -> Amount {
  sale = plan_for("offer: 1; deadline: 0 weeks; fallback: 1; commission: {contract}").sale
  sale.commission_on(price)
}

test "commission is rounded to the nearest cent, and a half goes up" {
  expect charged("1.5%", 300_000) == 4_500
  expect charged("1.5%", 300_000.99) == 4_500.01
  expect charged("1.5%", 300_001) == 4_500.02
  expect charged("1.5%", 300_003) == 4_500.05
  expect charged("1/3", 1) == 0.33
}

test "the largest price and the finest rate don't overflow" {
  expect charged("0%", money.max_amount) == 0
  expect charged("50%", money.max_amount) == 46_116_860_184_273_879.04
  expect charged("99.{"9".repeat(30)}%", money.max_amount) == money.max_amount
}

test "a price at the target pays the second rate on all of it" {
  expect charged("1.5% or 2% from 320,000", 319_999.99) == 4_800
  expect charged("1.5% or 2% from 320,000", 320_000) == 6_400
  expect charged("3%  OR 1/50 From 500000.00", 500_000) == 10_000
  expect charged("3% or 2% from 0", 100) == 2
}
