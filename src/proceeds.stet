// Lays out the distribution of net proceeds.
import unicode
import ./fraction { Fraction, percent }
import ./money { Money, show }
import ./odds { Odds }

// A chart has at most this many rows, so that it fits on a screen.
const chart_rows = 20
const bar_width = 40

// Shows the highest amounts first. If there are too many to list, those that are close share a row.
pub fn chart(nets: Odds<Money>) -> Text {
  var rows = List<List<Text>>()
  for (low, high) in reverse bands(nets.branches.map(branch => branch.outcome).sorted()) {
    chance = nets.chance_that(net => low <= net <= high)
    label = if low == high { show(low) } else { "{show(low)} to {show(high)}" }
    rows.push([label, percent(chance), "#".repeat(chance.rounded_share(bar_width))])
  }

  unicode.format_table(rows, [:right, :right])
}

// Shows every amount, with its exact chance.
pub fn listing(nets: Odds<Money>) -> Text {
  var rows = List<List<Text>>()
  for branch in reverse nets.branches.sorted_by(other => other.outcome) {
    chance = Fraction { numerator: branch.weight, denominator: copy nets.total }
    rows.push([show(branch.outcome), percent(chance), chance.exact()])
  }

  unicode.format_table(rows, [:right, :right])
}

// Cuts sorted amounts at the multiples of the smallest round width that leaves few enough bands.
// Returns the lowest and highest amount in each band that has any.
fn bands(nets: [Money]) -> List<(Money, Money)> {
  for digits in 0..=18 {
    for first_digit in [1, 2, 5] {
      width = first_digit * 10.pow(digits)
      found = nets
        .chunks_by(net => net.units.floor_div(width))
        .map(band => (band[0], band[band.size - 1]))
      if found.size <= chart_rows { return found }
    }
  }

  panic("twenty bands of 10^18 cents cover every amount")
}
