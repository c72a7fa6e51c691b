ACCEPT: today's offer is 1,000.00, and the lowest worth accepting is 0.00.

If today's offer closes, it nets 1,000.00. The fallback nets -4,000.00.

                                 Accept       Wait
Average net proceeds           1,000.00  -4,000.00
Sells by week 2                 100.00%     50.00%
Ends worse than today's offer     0.00%    100.00%
Ends the same                   100.00%      0.00%
Ends better                       0.00%      0.00%

Exact odds
Accepting sells by week 2  1
Refusing sells by week 2   1/2
Refusing ends worse        1

 Week  Accept at least
today             0.00
    1             0.00
    2         2,000.00

Net proceeds if you accept
1,000.00  100.00%  1

Net proceeds if you wait
-3,999.99  50.00%  1/2
-4,000.00  50.00%  1/2
