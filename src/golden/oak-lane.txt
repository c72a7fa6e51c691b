ACCEPT: today's offer is 300,000.00, and the lowest worth accepting is 289,736.95.

If today's offer closes, it nets 299,550.00. The fallback nets 267,450.50.

                                   Accept        Wait
Average net proceeds           297,907.33  288,927.16
Sells by week 3                    92.24%      42.88%
Ends worse than today's offer       7.76%      57.13%
Ends the same                      87.50%       0.00%
Ends better                         4.74%      42.88%

Exact odds
Accepting sells by week 3  1771/1920
Refusing sells by week 3   343/800
Refusing ends worse        457/800

 Week  Accept at least
today       289,736.95
    1       291,216.95
    2       270,000.50
A later offer can't close by week 3.

Net proceeds if you accept
317,450.00   4.74%  ##
299,550.00  87.50%  ###################################
267,450.50   7.76%  ###

Net proceeds if you wait
317,900.00   8.75%  ####
317,450.00  34.13%  ##############
267,450.50  57.13%  #######################
