import ./helpers { chance }

test "chances are read exactly" {
  expect chance("15%").exact() == "3/20"
  expect chance("12.5%").exact() == "1/8"
  expect chance("2/6").exact() == "1/3"
  expect chance("0%").exact() == "0"
  expect chance("100%").exact() == "1"
  expect chance("0.00000000000000000001%").exact() == "1/10000000000000000000000"
}

type Thousandths = Int where 0 <= it <= 100_000

test "a percentage is read exactly, whatever zeros it ends with" (thousandths: Thousandths) {
  number = "{thousandths / 1000}.{(thousandths % 1000).zero_pad(3)}"
  for written in [number.without_trailing_zeros(), number, number + "00"] {
    found = chance("{written}%")
    expect found.numerator.mul_int(100_000) == found.denominator.mul_int(thousandths)
  }
}

test "what isn't a chance is refused" {
  text = each("", "%", ".%", "1", "0.5", "100.01%", "-1%", "4/3", "0/0", "1/", "1/2/3", "1.2.3%")
  expect read_chance(text) is none
}

test "a percentage is rounded to the nearest hundredth" {
  expect percent(chance("1/3")) == "33.33%"
  expect percent(chance("2/3")) == "66.67%"
  expect percent(chance("0.005%")) == "0.01%"
  expect percent(chance("0.004%")) == "<0.01%"
  expect percent(chance("99.995%")) == ">99.99%"
}

test "only what's certain is printed as 0% or 100%" (hits: u32, misses: u32) {
  if hits == 0 and misses == 0 { return }
  shown = percent(chance("{hits}/{Int(hits) + misses}"))
  expect (shown == "0.00%") == (hits == 0)
  expect (shown == "100.00%") == (misses == 0)
}
