KEEP WAITING: today's offer is 320,000.00, and the lowest worth accepting is 319,000.00.
Prices from 320,000.00 to 320,627.54 aren't worth accepting, as they pay the higher commission.

If today's offer closes, it nets 313,600.00, after commission of 6,400.00. The fallback nets 295,500.00.

                                   Accept        Wait
Average net proceeds           313,600.00  314,215.00
Sells by week 1                   100.00%     100.00%
Ends worse than today's offer       0.00%       0.00%
Ends the same                     100.00%       0.00%
Ends better                         0.00%     100.00%

Exact odds
Accepting sells by week 1  1
Refusing sells by week 1   1
Refusing ends worse        0

 Week                               Accept at least
today  319,000.00 to 319,999.99, or from 320,627.55
    1                                    300,000.00

Net proceeds if you accept
313,600.00  100.00%  1

Net proceeds if you wait
314,215.00  100.00%  1
