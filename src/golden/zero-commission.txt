ACCEPT: today's offer is 300,000.00, and the lowest worth accepting is 270,000.00.

If today's offer closes, it nets 300,000.00, after commission of 0.00. The fallback nets 270,000.00.

                                   Accept        Wait
Average net proceeds           300,000.00  270,000.00
Sells by week 0                   100.00%       0.00%
Ends worse than today's offer       0.00%     100.00%
Ends the same                     100.00%       0.00%
Ends better                         0.00%       0.00%

Exact odds
Accepting sells by week 0  1
Refusing sells by week 0   0
Refusing ends worse        1

 Week  Accept at least
today       270,000.00

Net proceeds if you accept
300,000.00  100.00%  ########################################

Net proceeds if you wait
270,000.00  100.00%  ########################################
