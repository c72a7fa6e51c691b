KEEP WAITING: today's offer is 310,000.00, and the lowest worth accepting is 340,000.00.

If today's offer closes, it nets 305,350.00, after commission of 4,650.00. The fallback nets 285,650.00.

                                   Accept        Wait
Average net proceeds           305,350.00  316,580.58
Sells by week 4                   100.00%      96.76%
Ends worse than today's offer       0.00%       3.24%
Ends the same                     100.00%       0.00%
Ends better                         0.00%      96.76%

Exact odds
Accepting sells by week 4  1
Refusing sells by week 4   2419/2500
Refusing ends worse        81/2500

 Week                               Accept at least
today                                    340,000.00
    1                                    340,000.00
    2  317,320.46 to 319,999.99, or from 322,227.47
    3                                    314,724.40
    4                                    290,000.00

Net proceeds if you accept
305,350.00  100.00%  1

Net proceeds if you wait
329,800.00  23.68%  148/625
314,215.00  59.04%  369/625
311,370.00  14.04%  351/2500
285,650.00   3.24%  81/2500
