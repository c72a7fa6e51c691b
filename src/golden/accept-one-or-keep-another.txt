ACCEPT: today's offer is 300,000.00 from usual, and the lowest worth accepting is 290,000.00.
If you wait, the offer to keep open is 280,000.00 from cash.

     Offer  From   Average if accepted
300,000.00  usual           300,000.00
280,000.00  cash            280,000.00

If today's offer closes, it nets 300,000.00. The fallback nets 250,000.00.

                                   Accept        Wait
Average net proceeds           300,000.00  290,000.00
Sells by week 1                   100.00%     100.00%
Ends worse than today's offer       0.00%      80.00%
Ends the same                     100.00%       0.00%
Ends better                         0.00%      20.00%

Exact odds
Accepting sells by week 1  1
Refusing sells by week 1   1
Refusing ends worse        4/5

Accept at least
 Week       usual        cash
today  290,000.00  330,000.00
    1           -  250,000.00

Net proceeds if you accept
300,000.00  100.00%  1

Net proceeds if you wait
330,000.00  20.00%  1/5
280,000.00  80.00%  4/5
