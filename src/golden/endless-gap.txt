KEEP WAITING: today's offer is 320,000.00, and the lowest worth accepting is 300,000.00.
Prices from 320,000.00 to 92,233,720,368,547,758.07 aren't worth accepting, as they pay the higher commission.

If today's offer closes, it nets 0.00, after commission of 320,000.00. The fallback nets 300,000.00.

                                Accept        Wait
Average net proceeds              0.00  300,000.00
Sells by week 0                100.00%       0.00%
Ends worse than today's offer    0.00%       0.00%
Ends the same                  100.00%       0.00%
Ends better                      0.00%     100.00%

Exact odds
Accepting sells by week 0  1
Refusing sells by week 0   0
Refusing ends worse        0

 Week           Accept at least
today  300,000.00 to 319,999.99

Net proceeds if you accept
0.00  100.00%  ########################################

Net proceeds if you wait
300,000.00  100.00%  ########################################
