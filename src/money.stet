// Money in any one currency, to the cent.

pub type Money = Decimal(2)

// A price or a cost. One of these less another always fits in a Money.
pub type Amount = Money where it >= 0

pub const max_amount: Amount = Money.units(Int.max_value())

// Reads "300000" or "300,000.50". Some countries swap the comma and the point, so "450,50", "0,500"
// and "300.000" are refused and not guessed at.
pub fn read_amount(text: Str) -> Amount? {
  plain = text.replace(",", "")
  if not plain.bytes.all(byte => byte.is_digit() or byte == '.') { return none }
  if text.has(',') and (text.starts_with("0") or text != plain.with_commas()) { return none }
  if plain.cut('.').1 is some(cents) and cents.size > 2 { return none }
  Amount.of(try Money.read(plain))
}

pub fn show(money: Money) -> Text { money.text().with_commas() }

test "amounts are read with or without commas" {
  expect read_amount(each("1234567.5", "1,234,567.50")) == 1_234_567.50
  expect read_amount(each("", "-5", "450,50", "300.000", ",300", "1e5", "1".repeat(18))) is none
  expect show(-123_456.7) == "-123,456.70"
}

test "a half that's written with a decimal comma isn't read as five hundred" {
  expect read_amount("0,500") is none
}

test "an amount that's shown reads back" (amount: Amount) {
  expect read_amount(show(amount)) == amount
}

test "a comma is read only where it separates the thousands of the number" {
  // Tries every run of zeros, fives and commas that's no longer than "5,000,000".
  var wholes: List<Text> = [""]
  for _ in 0..9 {
    wholes = wholes.flat_map(start => ["0", "5", ","].map(next => start + next))
    for whole in wholes {
      number = whole.replace(",", "").to_int() else continue
      if whole.has(',') and whole != number.with_commas() {
        expect read_amount(whole) is none and read_amount("{whole}.25") is none
      } else {
        expect read_amount(whole)?.units == number * 100
        expect read_amount("{whole}.25")?.units == number * 100 + 25
      }
    }
  }
}
