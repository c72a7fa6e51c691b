ACCEPT: today's offer is 300,000.00 from usual, and the lowest worth accepting is 200,000.00.

     Offer  From   Average if accepted
300,000.00  usual           300,000.00
400,000.00  smith           300,000.00
400,000.00  jones           300,000.00

If today's offer closes, it nets 300,000.00. The fallback nets 200,000.00.

                                   Accept        Wait
Average net proceeds           300,000.00  200,000.00
Sells by week 1                   100.00%       0.00%
Ends worse than today's offer       0.00%     100.00%
Ends the same                     100.00%       0.00%
Ends better                         0.00%       0.00%

Exact odds
Accepting sells by week 1  1
Refusing sells by week 1   0
Refusing ends worse        1

Accept at least
 Week       usual       smith       jones
today  200,000.00  200,000.00  200,000.00
    1  200,000.00           -           -

Net proceeds if you accept
300,000.00  100.00%  ########################################

Net proceeds if you wait
200,000.00  100.00%  ########################################
