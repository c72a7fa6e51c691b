KEEP WAITING: today's offer is 499,000.00, and the lowest worth accepting is 500,000.00.

If today's offer closes, it nets 484,030.00, after commission of 14,970.00. The fallback nets 465,600.00.

                                   Accept        Wait
Average net proceeds           484,030.00  488,080.00
Sells by week 1                   100.00%      60.00%
Ends worse than today's offer       0.00%      40.00%
Ends the same                     100.00%       0.00%
Ends better                         0.00%      60.00%

Exact odds
Accepting sells by week 1  1
Refusing sells by week 1   3/5
Refusing ends worse        2/5

 Week  Accept at least
today       500,000.00
    1       480,000.00

Net proceeds if you accept
484,030.00  100.00%  1

Net proceeds if you wait
505,680.00  50.00%  1/2
490,000.00  10.00%  1/10
465,600.00  40.00%  2/5
