KEEP WAITING: today's offer is 300,000.00 from cash, and the lowest worth accepting is 315,000.00.

     Offer  From   Average if accepted
300,000.00  cash            300,000.00
310,000.00  usual           253,500.00

If today's offer closes, it nets 300,000.00. The fallback nets 198,000.00.

                                   Accept        Wait
Average net proceeds           300,000.00  303,750.00
Sells by week 2                   100.00%      87.50%
Ends worse than today's offer       0.00%      87.50%
Ends the same                     100.00%       0.00%
Ends better                         0.00%      12.50%

Exact odds
Accepting sells by week 2  1
Refusing sells by week 2   7/8
Refusing ends worse        7/8

Accept at least
 Week       usual        cash
today  436,000.00  315,000.00
    1  200,000.00  199,000.00
    2           -  200,000.00

Net proceeds if you accept
300,000.00  100.00%  1

Net proceeds if you wait
438,000.00  12.50%  1/8
299,000.00  75.00%  3/4
198,000.00  12.50%  1/8
