ACCEPT: today's offer is 100.00, and the lowest worth accepting is 70.00.

If today's offer closes, it nets 90.00. The fallback nets 20.00.

                               Accept    Wait
Average net proceeds            72.50   50.00
Sells by week 2                75.00%  37.50%
Ends worse than today's offer  25.00%  62.50%
Ends the same                  75.00%   0.00%
Ends better                     0.00%  37.50%

Exact odds
Accepting sells by week 2  3/4
Refusing sells by week 2   3/8
Refusing ends worse        5/8

 Week  Accept at least
today            70.00
    1            40.00
A later offer can't close by week 2.

Net proceeds if you accept
90.00  75.00%  ##############################
20.00  25.00%  ##########

Net proceeds if you wait
100.00  37.50%  ###############
 20.00  62.50%  #########################
