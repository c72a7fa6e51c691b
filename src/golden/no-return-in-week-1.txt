ACCEPT: today's offer is 300,000.00 from usual, and the lowest worth accepting is 278,800.00.

     Offer  From   Average if accepted
300,000.00  usual           300,000.00
280,000.00  cash            280,000.00
340,000.00  chain             too late

If today's offer closes, it nets 300,000.00. The fallback nets 250,000.00.

                                   Accept        Wait
Average net proceeds           300,000.00  278,800.00
Sells by week 2                   100.00%      36.00%
Ends worse than today's offer       0.00%      64.00%
Ends the same                     100.00%       0.00%
Ends better                         0.00%      36.00%

Exact odds
Accepting sells by week 2  1
Refusing sells by week 2   9/25
Refusing ends worse        16/25

Accept at least
 Week       usual        cash  chain
today  278,800.00  278,800.00      -
    1           -  330,000.00      -
    2           -  250,000.00      -

Net proceeds if you accept
300,000.00  100.00%  1

Net proceeds if you wait
330,000.00  36.00%  9/25
250,000.00  64.00%  16/25
