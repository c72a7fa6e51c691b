KEEP WAITING: today's offer is 330,000.00 from dreamer, and no price is worth accepting.

     Offer  From     Average if accepted
330,000.00  dreamer           240,000.00
350,000.00  usual               too late

If today's offer closes, it nets 330,000.00. The fallback nets 200,000.00.

                                   Accept        Wait
Average net proceeds           240,000.00  260,000.00
Sells by week 2                    40.00%      60.00%
Ends worse than today's offer     100.00%     100.00%
Ends the same                       0.00%       0.00%
Ends better                         0.00%       0.00%

Exact odds
Accepting sells by week 2  2/5
Refusing sells by week 2   3/5
Refusing ends worse        1

Accept at least
 Week  usual  dreamer        cash
today      -        -  265,000.00
    1      -        -  250,000.00
    2      -        -  200,000.00

Net proceeds if you accept
300,000.00  40.00%  2/5
200,000.00  60.00%  3/5

Net proceeds if you wait
300,000.00  60.00%  3/5
200,000.00  40.00%  2/5
