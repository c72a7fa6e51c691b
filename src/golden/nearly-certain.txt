ACCEPT: today's offer is 300,000.00, and the lowest worth accepting is 270,000.80.

If today's offer closes, it nets 300,000.00. The fallback nets 270,000.00.

                                   Accept        Wait
Average net proceeds           299,999.70  270,000.80
Sells by week 1                   >99.99%      <0.01%
Ends worse than today's offer      <0.01%     >99.99%
Ends the same                     >99.99%       0.00%
Ends better                        <0.01%      <0.01%

Exact odds
Accepting sells by week 1  999990000099999/1000000000000000
Refusing sells by week 1   99999/10000000000
Refusing ends worse        9999900001/10000000000

 Week  Accept at least
today       270,000.80
    1       270,000.00

Net proceeds if you accept
350,000.00   <0.01%
300,000.00  >99.99%  ########################################
270,000.00   <0.01%

Net proceeds if you wait
350,000.00   <0.01%
270,000.00  >99.99%  ########################################
