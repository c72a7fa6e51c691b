# Accept or Keep Waiting

This command is for an estate agent whose client has an offer on their house, and wonders whether a
better one will come. You describe the offers that may come, what waiting costs, and when the house
has to be sold. It tells you whether to accept today, the lowest offer worth accepting in each later
week, and the exact odds of each choice.

## An example
Describe the sale in a text file. This one is examples/elm-street.txt:

    # 12 Elm Street
    offer: 300,000
    deadline: 12 weeks
    fallback: 270,000

    chance: 15% of 320,000 in weeks 1-4   # while the listing is new
    chance: 20% of 310,000
    chance: 25% of 295,000

    cost: 450
    cost: 1,200 in week 9                 # property tax

    closing: 4 weeks
    collapse: 15%
    lost: 2 weeks

The owner has an offer of 300,000, and needs a sale to close within 12 weeks. If none does, they can
count on selling for 270,000 at the deadline, which is called the *fallback*. Each `chance` line
gives the chance that a week brings an offer at that price. The house costs 450 a week to keep. A
deal takes four weeks to close, and 15% of deals collapse, which loses two weeks on the market.

Build the command and run it, from the top of this project:

    stet build -o tmp/keep-waiting
    tmp/keep-waiting examples/elm-street.txt

The report begins like this:

    KEEP WAITING: today's offer is 300,000.00, and the lowest worth accepting is 307,848.56.

    If today's offer closes, it nets 298,200.00. The fallback nets 263,400.00.

                                       Accept        Wait
    Average net proceeds           298,423.46  305,094.73
    Sells by week 12                   98.63%      94.82%
    Ends worse than today's offer       5.77%      21.29%
    Ends the same                      85.00%       0.00%
    Ends better                         9.23%      78.71%

    Exact odds
    Accepting sells by week 12  6312038749/6400000000
    Refusing sells by week 12   60686789771/64000000000
    Refusing ends worse         3405670581/16000000000

     Week  Accept at least
    today       307,848.56
        1       306,202.88
        2       304,200.44
        3       300,317.87
        4       294,278.85
        5       293,427.00
        6       291,390.00
        7       283,800.00
        8       270,000.00
    A later offer can't close by week 12.

*Net proceeds* are what the owner keeps after costs and any commission, and a choice is *worth* its
average net proceeds. Here waiting is worth about 6,700 more than accepting, so that's the advice,
though it has a 21.29% chance of ending worse than today's offer.

The last table gives each week's *threshold*, which is the lowest offer worth accepting then. An
offer of 295,000 should be refused in week 3, but accepted in week 4. The Wait column supposes that
the owner follows the thresholds from week 1 on, and so does the Accept column if the deal
collapses.

The report ends with a chart of the net proceeds for each choice. `--exact` lists every amount
instead, with its chance as a fraction. If no file is named, the command reads standard input:

    tmp/keep-waiting --exact < examples/elm-street.txt

## Describing a sale
A description is plain text in ASCII or UTF-8. Today is week 0. The first three lines below are
required, and `#` begins a comment.

| Line | Meaning | If it's left out |
|-|-|-|
| `offer: 300,000` | One of today's offers | |
| `deadline: 12 weeks` | When a sale has to have closed, at most 520 weeks away | |
| `fallback: 270,000` | A certain sale at the deadline, if there's been no other | |
| `chance: 10% of 310,000` | The chance that this is a week's best new offer | No offers come |
| `cost: 450` | Paid each week from week 1 to the week that a sale closes | Nothing |
| `closing: 4 weeks` | The time from accepting to closing | No time |
| `collapse: 15%` | The chance that an accepted deal collapses | None do |
| `lost: 2 weeks` | How many weeks after accepting bring no offers, if the deal collapses | As `closing` |
| `returns: 1/4` | The chance that the offer refused the week before is there again | None return |
| `commission: 1.5%` | The share of the price that the agent is paid | Nothing |
| `buyer: cash, closing 2 weeks, collapse 3%, lost 1 week` | A buyer, or a kind of buyer, with other terms | There's only `usual` |

`chance`, `cost` and `returns` can be repeated, and apply to every week unless they end with
`in week 3` or `in weeks 1-4`. Chances and costs add up where they overlap, and `returns` lines
can't overlap. So `returns: 100% in weeks 1-2` keeps the best offer open for two more weeks.

`returns` covers every refused offer, so it can't stand for one buyer's promise to wait. The advice
would suppose that any new buyer will wait too.

## Several offers and buyers
`offer` and `buyer` can be repeated too, anywhere in the file. The `closing`, `collapse` and `lost`
lines describe the buyer `usual`, and a price is from `usual` unless it names another:

    offer: 397,000
    offer: 392,000 from cash
    chance: 5% of 380,000 from cash in weeks 1-4
    buyer: cash, closing 2 weeks, collapse 3%

A name is one word of the letters a to z, in either case. A buyer's terms come in the order shown.
Only `lost` may be left out, and is then that buyer's closing time. A week's chances, over all
buyers, total at most 100%. At least one of today's offers has to be able to close by the deadline.

Today's offers are listed by what they're worth to accept, with those that are too late last. Ties
go to the less likely to collapse, then the higher price, then the buyer listed first, starting with
`usual`. The first is "today's offer", which the verdict, the Accept column and its chart, and
"ends worse", "the same" and "better" all speak of. For examples/cash-offer.txt the report says:

    ACCEPT: today's offer is 392,000.00 from cash, and the lowest worth accepting is 391,228.90.

         Offer  From   Average if accepted
    392,000.00  cash            390,672.16
    397,000.00  usual           389,534.28
    ...
    Accept at least
     Week       usual        cash
    today  397,519.89  391,228.90
        1  396,715.23  390,190.22
    ...
       14  350,000.00  347,600.00
       15           -  348,200.00

Waiting keeps open the one of today's offers that makes waiting worth most, whatever the verdict. A
tie goes to the one that's listed first. If that isn't today's offer, a line below the verdict says:

    If you wait, the offer to keep open is 280,000.00 from cash.

Today's threshold for a buyer supposes that the price replaces that buyer's own offers, and that any
other buyer's could be kept open instead. A later week's is for an offer alone on the table. A
threshold may be above every price in the description. It's `-` where no price is worth accepting,
as when it's too late.

In a later week, a returned offer may meet a new one. Each is worth the greater of accepting it, if
it can close in time, and of waiting after refusing it. The one worth most stays, whatever its
price, and a tie is broken as today's offers are listed. In any week, an offer that's neither
accepted nor kept open is gone for good, and is no backup after a collapse.

## Commission
Every price, thresholds included, is what the buyer pays. Net proceeds are after commission, which
is paid on the sale that closes or on the fallback, and never on a deal that collapses. It's rounded
to the nearest cent, a half going up. A rate is written as a chance is, and is below 100%. With a
`commission:` line, which may be given once, the report says how much it is. Adding
`commission: 1.5%` to examples/elm-street.txt gives:

    If today's offer closes, it nets 293,700.00, after commission of 4,500.00.

A contract may have a target. A price at or above it pays the second rate on the whole price, and a
lower one pays the first. Either rate may be the greater.

    offer: 320,000
    deadline: 1 week
    fallback: 300,000
    chance: 100% of 319,000
    commission: 1.5% or 2% from 320,000

Here 320,000 nets less than 319,000 does, so the lower price may be worth accepting when the higher
one isn't. In a week where that happens, the threshold has a gap, and gives the prices on each side:

    KEEP WAITING: today's offer is 320,000.00, and the lowest worth accepting is 319,000.00.
    Prices from 320,000.00 to 320,627.54 aren't worth accepting, as they pay the higher commission.
    ...
     Week                               Accept at least
    today  319,000.00 to 319,999.99, or from 320,627.55
        1                                    300,000.00

## Exit codes and speed
The command exits with 1 for a mistake in the description, 2 for a wrong option or an unreadable
file, and 3 if the report couldn't be written. A closed pipe, as with `| head`, ends it quietly with
code 141.

With 20 prices, a deadline of two years takes under a second. The longest, 520 weeks, takes about a
second, or three if offers can return. Three buyers take two or three times as long as one, and a
commission's target adds up to half. A sale of many years, with chances of many digits, may take
minutes.

There's no limit on the number of prices. Over two years in which offers can return, 1,000 of them
take a second or less, and about 100 MB. Ten times as many take about ten times the time and memory.
A long deadline costs more too: 1,000 prices from three buyers over 260 weeks, with returns, took
626 MB.

## What's proved
These promises are proved for every sale, from the point where its description has been read to the
point where the report's figures are turned into text.

1. **The advice is the best choice.** You're told to accept exactly when that's worth at least as
   much as waiting. Accepting another of today's offers is never worth more than the advice, and nor
   is keeping another open, or sitting still until the fallback.
2. **The thresholds are right to the cent.** Every price from a threshold up is worth accepting,
   unless it's in a gap, and no other price is. The advice is to accept exactly when an offer in
   hand meets its buyer's threshold for today.
3. **The odds are exact, and total exactly one.** They're the odds of making today's choice and then
   following the thresholds. They count no sale that closes after the deadline, and each average
   agrees with them to the nearest cent.
4. **A refused offer never comes back,** unless the description gives it a chance of returning.
5. **Commission is paid exactly once,** however many deals collapse on the way. It's the contract's
   share of the final price, to the nearest cent.

Some smaller things are proved too:
- Today's offers are listed in the order given above, and the one to keep open is chosen as
  described. Neither that one nor today's offer is too late to close. The two only differ if they're
  from different buyers, and an offer can return in week 1.
- Today's verdict is the one that would be given if the offers met as they do in a later week.
- Another offer in hand never makes the advice worth less. This is proved for an offer from a buyer
  who's already described, but not for one that needs a new `buyer:` line.
- The order of the `offer:` lines changes neither that list nor which prices are worth accepting.
- A gap always starts at the commission's target, and each price in it nets less than the lowest
  that's worth accepting. A sale with no commission has no gaps, and nothing taken off its prices.
- With only one buyer, every week that leaves time to close has a threshold. In those weeks, a price
  is worth accepting if no new offer or fallback is higher after commission.
- A chance is written as 0.00% exactly when it's zero, and as 100.00% exactly when it's one.

The proofs are about runs that finish. They don't rule out a crash, or running out of time or
memory. One step is checked on every call instead of being proved: fractions are reduced, or put
over one denominator, with a library's greatest common divisor, and the command stops if dividing by
it leaves a remainder.

## What's only tested
- The proofs rest on definitions of what a choice is worth and what its odds are, and only tests
  show that those are what SPEC.md means. Sales with up to three buyers and four weeks of offers are
  compared with a separate model that plays out every future, and others are worked out by hand.
- Reading the description is only tested, apart from the limit of 520 weeks, which is proved. That
  includes finding each price's buyer, each week's lines and the commission's terms, adding up the
  costs, and refusing chances that total more than 100%.
- Turning the figures into text is only tested. That includes the words and digits, which figure
  goes in which row, fractions being in their lowest terms, and the charts. Whole reports are
  compared with the model's, and with those in src/golden.
- Only tests show that the order of the `offer:` lines changes nothing else in the report, and that
  the report doesn't mention commission if the description doesn't.
- The options, the exit codes and the speed are only tested.

## Working on the code
A change has to pass `stet prove --thorough`, and then `stet test --thorough --scripts`. SPEC.md is
the owner's brief, and NOTES.md has the rules that must always hold.

| Where, in src | What it does |
|-|-|
| input.stet, sale.stet | Read the description into a sale |
| plan.stet | Works backward from the deadline, to find what accepting and waiting are worth |
| threshold_search.stet | Finds each week's thresholds |
| todays_offers.stet, standing.stet | List today's offers, and choose the one to keep open |
| meeting.stet | Ranks the offers that meet in a later week, to decide which stays |
| forecast.stet | Works forward from today, to find the odds |
| figures.stet, report.stet | Gather the report's figures, and lay them out |
| definitions/ | Defines worth and odds for the claims. It never runs, and is kept apart from the code that it checks |
| proofs/ | Holds the proofs, which never run either. Each file is named for what it proves |
| golden/ | Holds the whole reports that main.tests expects |

To follow a promise to its proof, start from the claims on `Figures.new` in src/figures.stet.
