KEEP WAITING: today's offer is 300,000.00, and the lowest worth accepting is 306,000.00.

     Offer  From   Average if accepted
300,000.00  usual           299,200.00
290,000.00  usual           291,200.00
290,000.00  usual           291,200.00

If today's offer closes, it nets 300,000.00. The fallback nets 280,000.00.

                                   Accept        Wait
Average net proceeds           299,200.00  304,000.00
Sells by week 2                    88.00%      60.00%
Ends worse than today's offer      12.00%      40.00%
Ends the same                      80.00%       0.00%
Ends better                         8.00%      60.00%

Exact odds
Accepting sells by week 2  22/25
Refusing sells by week 2   3/5
Refusing ends worse        2/5

 Week  Accept at least
today       306,000.00
    1       300,000.00
    2       280,000.00

Net proceeds if you accept
320,000.00   8.00%  2/25
300,000.00  80.00%  4/5
280,000.00  12.00%  3/25

Net proceeds if you wait
320,000.00  60.00%  3/5
280,000.00  40.00%  2/5
