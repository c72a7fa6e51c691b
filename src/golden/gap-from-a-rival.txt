KEEP WAITING: today's offer is 320,000.00 from usual, and the lowest worth accepting is 318,464.97.
Prices from 320,000.00 to 320,089.79 aren't worth accepting, as they pay the higher commission.
If you wait, the offer to keep open is 316,000.00 from cash.

     Offer  From   Average if accepted
320,000.00  usual           313,600.00
316,000.00  cash            311,260.00

If today's offer closes, it nets 313,600.00, after commission of 6,400.00. The fallback nets 246,250.00.

                                   Accept        Wait
Average net proceeds           313,600.00  313,688.00
Sells by week 1                   100.00%     100.00%
Ends worse than today's offer       0.00%      80.00%
Ends the same                     100.00%       0.00%
Ends better                         0.00%      20.00%

Exact odds
Accepting sells by week 1  1
Refusing sells by week 1   1
Refusing ends worse        4/5

Accept at least
 Week                                         usual        cash
today  318,464.97 to 319,999.99, or from 320,089.80  330,000.00
    1                                             -  250,000.00

Net proceeds if you accept
313,600.00  100.00%  1

Net proceeds if you wait
323,400.00  20.00%  1/5
311,260.00  80.00%  4/5
