KEEP WAITING: today's offer is 305,000.00 from usual, and the lowest worth accepting is 350,000.00.

If today's offer closes, it nets 302,000.00. The fallback nets 196,000.00.

                                   Accept        Wait
Average net proceeds           249,000.00  271,500.00
Sells by week 4                    50.00%      75.00%
Ends worse than today's offer      50.00%     100.00%
Ends the same                      50.00%       0.00%
Ends better                         0.00%       0.00%

Exact odds
Accepting sells by week 4  1/2
Refusing sells by week 4   3/4
Refusing ends worse        1

Accept at least
 Week       usual        cash
today  350,000.00  272,500.00
    1  351,000.00  273,500.00
    2           -  249,000.00
    3           -  200,000.00
A later offer can't close by week 4.

Net proceeds if you accept
302,000.00  50.00%  1/2
196,000.00  50.00%  1/2

Net proceeds if you wait
297,000.00  50.00%  1/2
296,000.00  25.00%  1/4
196,000.00  25.00%  1/4
