// Exact fractions of any size, and how chances are read and printed.
import big { Integer }

// A fraction isn't kept in its lowest terms, since reducing costs more than all the other work.
pub data Fraction { numerator: Integer, denominator: Integer } where denominator.sign() > 0

pub type Chance = Fraction
  where it.numerator.sign() >= 0 and it.numerator.compare(it.denominator) <= 0

pub fn no_chance() -> Chance {
  Fraction { numerator: Integer.from_int(0), denominator: Integer.from_int(1) }
}

// Divides by a number that's known to be a factor.
pub fn divide_exactly(multiple: Integer, factor: Integer) -> Integer {
  claim result.value() * factor.value() == multiple.value()
  claim factor.value() != 0
  claim result.value() == multiple.value() / factor.value()
    and multiple.value() % factor.value() == 0

  division = multiple.div_rem_floor(factor) else panic("a factor isn't zero")
  if not division.remainder.is_zero() { panic("a factor leaves no remainder") }
  division.quotient
}

fn gcd(a: Integer, b: Integer) -> Integer { a.magnitude.gcd(b.magnitude).to_integer() }

pub fn common_multiple(a: Integer, b: Integer) -> Integer { a.mul(divide_exactly(b, gcd(a, b))) }

// The same chance, over a multiple of its denominator.
pub fn over(chance: Chance, denominator: Integer) -> Chance {
  claim result.denominator == denominator and are_equal(result, chance)

  factor = divide_exactly(denominator, chance.denominator)
  Fraction { numerator: chance.numerator.mul(factor), denominator }
}

pub spec fn are_equal(one: Fraction, other: Fraction) -> Bool {
  one.numerator.value() * other.denominator.value()
    == other.numerator.value() * one.denominator.value()
}

fn Fraction.reduced(self) -> Fraction {
  claim result.numerator.value() * @denominator.value()
    == @numerator.value() * result.denominator.value()

  common = gcd(@numerator, @denominator)
  Fraction {
    numerator: divide_exactly(@numerator, common),
    denominator: divide_exactly(@denominator, common),
  }
}

// Writes the fraction in its lowest terms, as in "3/8" or "1".
pub fn Fraction.exact(self) -> Text {
  Fraction { numerator, denominator } = @reduced()
  if denominator.to_int() == 1 { "{numerator}" } else { "{numerator}/{denominator}" }
}

// Whether no whole number is closer to `numerator / denominator`. A half goes away from zero.
pub spec fn is_nearest(rounded: Int, numerator: Int, denominator: Int) -> Bool {
  twice_error = 2 * (rounded * denominator - numerator)
  -denominator < (if numerator < 0 { -twice_error } else { twice_error }) <= denominator
}

// Each pair is a rounded fraction and its numerator. The first's denominator is `factor` times the
// second's.
pub proof fn rounding_keeps_order(
  first: (Int, Int),
  second: (Int, Int),
  denominator: Int,
  factor: Int,
) {
  require denominator > 0, factor > 0
  require is_nearest(first.0, first.1, denominator * factor),
    is_nearest(second.0, second.1, denominator)
  claim if first.1 >= factor * second.1 { first.0 >= second.0 } else { first.0 <= second.0 }
}

// Returns the whole number that's nearest to this fraction of `whole`.
pub fn Fraction.rounded_share(self, whole: Int) -> Int {
  claim is_nearest(result, @numerator.value() * whole, @denominator.value())

  nearest = @numerator.mul_int(whole).div_rounded(@denominator, :half_up)
    else panic("a denominator isn't zero")
  nearest.to_int() else panic("only chances and averages of amounts are rounded")
}

// Rounds to two places, but never makes an uncertain thing look certain or impossible.
pub fn percent(chance: Chance) -> Text {
  claim (result == "0.00%") == (chance.numerator.value() == 0)
  claim (result == "100.00%") == (chance.numerator.value() == chance.denominator.value())

  proof chance.numerator.equals_by_value(chance.denominator)
  hundredths = chance.rounded_share(10_000)
  if hundredths == 0 and not chance.numerator.is_zero() { return "<0.01%" }
  if hundredths == 10_000 and chance.numerator != chance.denominator { return ">99.99%" }
  prove decimal(100) == "100".bytes
  "{hundredths / 100}.{(hundredths % 100).zero_pad(2)}%"
}

// Reads "15%", "12.5%" or "1/3". A bare number is refused, since "1" could mean 1% or 100%.
pub fn read_chance(text: Str) -> Chance? {
  if text.strip_suffix("%") is some(number) { return Chance.of(try read_percentage(number)) }
  (top, bottom) = text.cut('/')
  numerator = try read_digits(top)
  denominator = try read_digits(try bottom)
  if denominator.is_zero() { return none }
  Chance.of(Fraction { numerator, denominator })
}

fn read_percentage(number: Str) -> Fraction? {
  (whole, after_point) = number.cut('.')
  places = after_point else ""
  numerator = try read_digits("{whole}{places}")
  Fraction { numerator, denominator: Integer.from_int(10).pow(places.size + 2) }.reduced()
}

fn read_digits(digits: Str) -> Integer? {
  (try big.Nat.parse_decimal(digits, digits.size)).to_integer()
}
