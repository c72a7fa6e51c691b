# Accept or Keep Waiting

A command for an estate agent whose client has an offer in hand. It works backward from the owner's
deadline in exact fractions, and prints whether to accept, the lowest offer worth accepting in each
week, the odds of selling in time, the chance that refusing ends worse, and the distribution of net
proceeds.

    stet build -o tmp/keep-waiting
    tmp/keep-waiting examples/elm-street.txt
    tmp/keep-waiting --exact < examples/elm-street.txt

The report begins like this:

    KEEP WAITING: today's offer is 300,000.00, and the lowest worth accepting is 307,848.56.

    If today's offer closes, it nets 298,200.00. The fallback nets 263,400.00.

                                       Accept        Wait
    Average net proceeds           298,423.46  305,094.73
    Sells by week 12                   98.63%      94.82%
    Ends worse than today's offer       5.77%      21.29%
    Ends the same                      85.00%       0.00%
    Ends better                         9.23%      78.71%

    Exact odds
    Accepting sells by week 12  6312038749/6400000000
    Refusing sells by week 12   60686789771/64000000000
    Refusing ends worse         3405670581/16000000000

     Week  Accept at least
    today       307,848.56
        1       306,202.88
        2       304,200.44

Both columns suppose that the owner follows the thresholds from week 1 on. The report ends with a
chart of the net proceeds for each choice. `--exact` lists every amount instead, with its chance as
a fraction.

## Describing a sale
Today is week 0. The first three lines below are required, and `#` begins a comment.

| Line | Meaning | If it's left out |
|-|-|-|
| `offer: 300,000` | Today's offer | |
| `deadline: 12 weeks` | When a sale has to have closed | |
| `fallback: 270,000` | A certain sale at the deadline, if there's been no other | |
| `chance: 10% of 310,000` | The chance that this is a week's best new offer | No offers come |
| `cost: 450` | Paid each week from week 1 to the week that a sale closes | Nothing |
| `closing: 4 weeks` | The time from accepting to closing | No time |
| `collapse: 15%` | The chance that an accepted deal collapses | None do |
| `lost: 2 weeks` | How many weeks after accepting bring no offers, if the deal collapses | As `closing` |
| `returns: 1/4` | The chance that the offer refused the week before is there again | None return |

`chance`, `cost` and `returns` can be repeated, and apply to every week unless they end with
`in week 3` or `in weeks 1-4`. Chances and costs add up where they overlap, and `returns` lines can't
overlap. So `returns: 100% in weeks 1-2` keeps the best offer open for two more weeks. Enter prices
net of any commission.

It exits with 1 for a mistake in the description, 2 for a wrong option or an unreadable file, and 3
if the output was lost.

With 20 prices, a deadline of two years takes under a second. Ten years take about a second, or half
a minute if offers can return. There's no limit, so one of centuries runs out of time or memory.

## What's proved
src/worth.stet defines what accepting and waiting are worth, counting costs, collapses and lost
weeks. For every sale, once it's been read:
- An offer is recommended exactly when accepting is worth at least as much as waiting.
- Every offer at or above a week's threshold is worth accepting, and none below it is.
- A refused offer adds nothing to the worth of waiting, unless it's given a chance of returning.
- The recommended choice is never worth less than sitting still until the fallback.
- The chances of the final outcomes total exactly one, and each is above zero.

## What's only tested
- That each final outcome has the right chance, which includes that no refused offer comes back
  unless it may. Sales with up to four weeks of offers are compared with a model that plays out
  every future. Over a year, the outcomes have to average exactly the proved worth.
- Reading the description, which includes adding up each week's costs and chances.
- Turning the results into the report: its words, averages, summed chances, rounding and charts.
