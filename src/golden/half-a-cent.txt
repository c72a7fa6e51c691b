ACCEPT: today's offer is 300,001.00, and the lowest worth accepting is 300,000.00.

If today's offer closes, it nets 295,500.98, after commission of 4,500.02. The fallback nets 285,650.00.

                                   Accept        Wait
Average net proceeds           295,500.98  295,500.00
Sells by week 1                   100.00%      50.00%
Ends worse than today's offer       0.00%      50.00%
Ends the same                     100.00%       0.00%
Ends better                         0.00%      50.00%

Exact odds
Accepting sells by week 1  1
Refusing sells by week 1   1/2
Refusing ends worse        1/2

 Week  Accept at least
today       300,000.00
    1       290,000.00

Net proceeds if you accept
295,500.98  100.00%  1

Net proceeds if you wait
305,350.00  50.00%  1/2
285,650.00  50.00%  1/2
