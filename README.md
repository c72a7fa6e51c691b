# Accept or Keep Waiting

A command for an estate agent whose client has offers in hand. It works backward from the owner's
deadline in exact fractions, and prints whether to accept, the lowest offer worth accepting in each
week, the odds of selling in time, the chance that refusing ends worse, and the distribution of net
proceeds.

    stet build -o tmp/keep-waiting
    tmp/keep-waiting examples/elm-street.txt
    tmp/keep-waiting --exact < examples/elm-street.txt

The report begins like this:

    KEEP WAITING: today's offer is 300,000.00, and the lowest worth accepting is 307,848.56.

    If today's offer closes, it nets 298,200.00. The fallback nets 263,400.00.

                                       Accept        Wait
    Average net proceeds           298,423.46  305,094.73
    Sells by week 12                   98.63%      94.82%
    Ends worse than today's offer       5.77%      21.29%
    Ends the same                      85.00%       0.00%
    Ends better                         9.23%      78.71%

    Exact odds
    Accepting sells by week 12  6312038749/6400000000
    Refusing sells by week 12   60686789771/64000000000
    Refusing ends worse         3405670581/16000000000

     Week  Accept at least
    today       307,848.56
        1       306,202.88
        2       304,200.44

Both columns suppose that the owner follows the thresholds from week 1 on. The report ends with a
chart of the net proceeds for each choice. `--exact` lists every amount instead, with its chance as
a fraction.

## Describing a sale
A description is plain text in ASCII or UTF-8. Today is week 0. The first three lines below are
required, and `#` begins a comment.

| Line | Meaning | If it's left out |
|-|-|-|
| `offer: 300,000` | One of today's offers | |
| `deadline: 12 weeks` | When a sale has to have closed, at most 520 weeks away | |
| `fallback: 270,000` | A certain sale at the deadline, if there's been no other | |
| `chance: 10% of 310,000` | The chance that this is a week's best new offer | No offers come |
| `cost: 450` | Paid each week from week 1 to the week that a sale closes | Nothing |
| `closing: 4 weeks` | The time from accepting to closing | No time |
| `collapse: 15%` | The chance that an accepted deal collapses | None do |
| `lost: 2 weeks` | How many weeks after accepting bring no offers, if the deal collapses | As `closing` |
| `returns: 1/4` | The chance that the offer refused the week before is there again | None return |
| `commission: 1.5%` | The share of the price that the agent is paid | Nothing |
| `buyer: cash, closing 2 weeks, collapse 3%, lost 1 week` | A buyer, or a kind of buyer, with other terms | There's only `usual` |

`chance`, `cost` and `returns` can be repeated, and apply to every week unless they end with
`in week 3` or `in weeks 1-4`. Chances and costs add up where they overlap, and `returns` lines can't
overlap. So `returns: 100% in weeks 1-2` keeps the best offer open for two more weeks.

`returns` covers every refused offer, so it can't stand for one buyer's promise to wait. The advice
would suppose that any new buyer will wait too.

## Several offers and buyers
`offer` and `buyer` can be repeated too, anywhere in the file. The `closing`, `collapse` and `lost`
lines describe the buyer `usual`, and a price is from `usual` unless it names another:

    offer: 397,000
    offer: 392,000 from cash
    chance: 5% of 380,000 from cash in weeks 1-4
    buyer: cash, closing 2 weeks, collapse 3%

A name is one word of the letters a to z, in either case. A buyer's terms come in the order shown.
Only `lost` may be left out, and is then that buyer's closing time. A week's chances, over all
buyers, total at most 100%. At least one of today's offers has to be able to close by the deadline.

Today's offers are listed by what they're worth to accept, with those that are too late last. Ties
go to the less likely to collapse, then the higher price, then the buyer listed first, starting with
`usual`. The first is "today's offer", which the verdict, the Accept column and its chart, and
"ends worse", "the same" and "better" all speak of. For examples/cash-offer.txt the report says:

    ACCEPT: today's offer is 392,000.00 from cash, and the lowest worth accepting is 391,228.90.

         Offer  From   Average if accepted
    392,000.00  cash            390,672.16
    397,000.00  usual           389,534.28
    ...
    Accept at least
     Week       usual        cash
    today  397,519.89  391,228.90
        1  396,715.23  390,190.22
    ...
       14  350,000.00  347,600.00
       15           -  348,200.00

Waiting keeps open the one of today's offers that makes waiting worth most, whatever the verdict. A
tie goes to the one that's listed first. If that isn't today's offer, a line below the verdict says:

    If you wait, the offer to keep open is 280,000.00 from cash.

Today's threshold for a buyer supposes that the price replaces that buyer's own offers, and that any
other buyer's could be kept open instead. A later week's is for an offer alone on the table. A
threshold may be above every price in the description. It's `-` where no price is worth accepting,
as when it's too late.

In a later week, a returned offer may meet a new one. Each is worth the greater of accepting it, if
it can close in time, and of waiting after refusing it. The one worth most stays, whatever its
price, and a tie is broken as today's offers are listed. In any week, an offer that's neither
accepted nor kept open is gone for good, and is no backup after a collapse.

## Commission
Every price, thresholds included, is what the buyer pays. Net proceeds are after commission, which
is paid on the sale that closes or on the fallback, and never on a deal that collapses. It's rounded
to the nearest cent, a half going up. A rate is written as a chance is, and is below 100%. With a
`commission:` line, which may be given once, the report says:

    If today's offer closes, it nets 293,700.00, after commission of 4,500.00.

A contract may have a target. A price at or above it pays the second rate on the whole price, and a
lower one pays the first. Either rate may be the greater.

    commission: 1.5% or 2% from 320,000

Here 320,000 nets less than 319,000 does, so the lower price may be worth accepting when the higher
one isn't. In a week where that happens, the threshold has a gap, and gives the prices on each side:

    KEEP WAITING: today's offer is 320,000.00, and the lowest worth accepting is 319,000.00.
    Prices from 320,000.00 to 320,627.54 aren't worth accepting, as they pay the higher commission.
    ...
     Week                               Accept at least
    today  319,000.00 to 319,999.99, or from 320,627.55
        1                                    300,000.00

## Exit codes and speed
It exits with 1 for a mistake in the description, 2 for a wrong option or an unreadable file, and 3
if the report couldn't be written. A closed pipe, as with `| head`, ends it quietly with 141.

With 20 prices, a deadline of two years takes under a second. The longest, 520 weeks, takes about a
second, or three if offers can return. Three buyers take two or three times as long as one, and a
commission's target adds up to half. A sale of many years, with chances of many digits, may take
minutes.

There's no limit on the number of prices. Over two years in which offers can return, 1,000 of them
take a second or less, and about 100 MB. Ten times as many take about ten times the time and memory.

## What's proved
Most proofs start from a sale that's been read, and end at the report's figures, before they're
turned into text (src/figures.stet). They rest on two definitions. src/definitions/worth.stet says what
accepting and waiting are worth, counting commission, costs, collapses and lost weeks, and which of
two offers stays. src/definitions/following.stet says what the odds are of following a list of thresholds.

The advice:
- Today's offer is recommended exactly when accepting it is worth at least as much as waiting,
  whichever of today's offers is kept open.
- For each buyer and week, every price at or above the threshold is worth accepting, and none below
  it is, except that no price in a gap is. Where there's no threshold, no price that can be entered
  is worth accepting. Today, that allows for keeping another buyer's offer open.
- A threshold has a gap only where no single price would do. The gap starts at the commission's
  target, and each price in it nets less than the lowest that's worth accepting.
- With only one buyer, every week that leaves time to close has a threshold. In those weeks, a price
  is worth accepting if no new offer or fallback is higher after commission.
- The recommended choice is never worth less than sitting still until the fallback.
- The advice is to accept exactly when an offer in hand meets its buyer's threshold for today, and
  then today's offer does. The advice never has the lower of the two rounded averages.

Today's offers:
- They're all listed, in the order given above. Each has the average of accepting it, to the nearest
  cent, unless it's too late to close.
- The Accept column is the best that accepting one of them can do, and the Wait column is the best
  that refusing them all can do.
- The one to keep open is the first that makes waiting worth most. Neither it nor today's offer is
  too late. The two only differ if they're from different buyers, and an offer can return in week 1.
- The verdict is the one that would be given if they met as offers do in a later week.
- The advice is worth at least as much as accepting any one that's in time, or refusing them all.
- Another offer in hand never makes the advice worth less. This is proved for an offer from a buyer
  who's already described, but not for one that needs a new `buyer:` line.
- Their order changes neither their listing nor which prices are worth accepting.

The odds:
- Each final outcome has the chance that comes of making today's choice, and then following the
  thresholds in the report. These chances total exactly one, and each is above zero.
- Every sale among those outcomes nets what a new offer would, or the one that's accepted or kept
  open today, closing on its own buyer's terms by the deadline.
- The chances of selling in time, of ending worse, the same or better, and of each amount of net
  proceeds are the exact sums of those outcomes' chances.
- Each average is that of the same outcomes, to the nearest cent. Before it's rounded, it's exactly
  what that choice is worth.
- A chance is written as 0.00% exactly when it's zero, and as 100.00% exactly when it's one.

Commission:
- It's the price times the rate for its side of the target, to the nearest cent with a half going
  up. It's never negative, and never more than the price.
- Every outcome pays it exactly once. The owner nets one offer's price or the fallback, less the
  commission on that price and the costs until that sale closes.
- A sale with no commission has nothing taken off its prices, and no gap in its thresholds.

Refused offers:
- A refused offer changes neither the worth of waiting nor any outcome's chance, unless it's given a
  chance of returning in the next week.
- If no offer can return, every sale that can come of waiting today is of a new offer, which reached
  the threshold of its own week and closes by the deadline.

The description:
- No sale is read whose deadline is more than 520 weeks away.

The proofs are about runs that finish. They don't rule out a crash, or running out of time or
memory.

## What's checked as it runs
Reducing a fraction, and putting a week's chances or the buyers' chances of a collapse over one
denominator, use a library's greatest common divisor, which isn't proved. Each division by it is
checked to leave no remainder. Given that, none of these steps changes a chance's value.

## What's only tested
- That the two definitions are what the spec means. Sales with up to three buyers and four weeks of
  offers are compared with a separate model that plays out every future, and others are worked out
  by hand.
- Reading the description, which includes finding the commission's rates and target, each price's
  buyer and each week's lines, adding up the costs, and refusing chances that total more than one.
  Generated lines are compared with a plain sum, and generated amounts, percentages, times and line
  breaks with what was written.
- That the report doesn't mention commission if the description doesn't.
- That the order of the `offer` lines changes nothing else in the report.
- Turning the figures into text: the words, which figure goes in which row, the digits of amounts
  and percentages, the prices on each side of a gap, fractions being in their lowest terms, and the
  rows of the charts. Whole `--exact` reports are compared with the model's, and some whole
  reports with those in src/golden.
- The options, the exit codes and the speed.
