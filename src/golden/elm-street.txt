KEEP WAITING: today's offer is 300,000.00, and the lowest worth accepting is 307,848.56.

If today's offer closes, it nets 298,200.00. The fallback nets 263,400.00.

                                   Accept        Wait
Average net proceeds           298,423.46  305,094.73
Sells by week 12                   98.63%      94.82%
Ends worse than today's offer       5.77%      21.29%
Ends the same                      85.00%       0.00%
Ends better                         9.23%      78.71%

Exact odds
Accepting sells by week 12  6312038749/6400000000
Refusing sells by week 12   60686789771/64000000000
Refusing ends worse         3405670581/16000000000

 Week  Accept at least
today       307,848.56
    1       306,202.88
    2       304,200.44
    3       300,317.87
    4       294,278.85
    5       293,427.00
    6       291,390.00
    7       283,800.00
    8       270,000.00
A later offer can't close by week 12.

Net proceeds if you accept
316,850.00   1.91%  #
316,400.00   1.24%
306,850.00   2.55%  #
306,400.00   1.66%  #
304,750.00   0.66%
304,300.00   0.50%
303,850.00   0.42%
303,400.00   0.28%
298,200.00  85.00%  ##################################
291,400.00   2.07%  #
289,750.00   0.83%
289,300.00   0.62%
288,850.00   0.53%
288,400.00   0.35%
263,400.00   1.37%  #

Net proceeds if you wait
317,750.00  12.75%  #####
317,300.00   8.29%  ###
316,850.00   5.39%  ##
316,400.00   4.17%  ##
307,750.00  17.00%  #######
307,300.00  11.05%  ####
306,850.00   7.18%  ###
306,400.00   5.56%  ##
304,750.00   2.80%  #
304,300.00   1.92%  #
303,850.00   1.56%  #
303,400.00   1.05%
291,400.00   6.95%  ###
289,750.00   3.51%  #
289,300.00   2.40%  #
288,850.00   1.95%  #
288,400.00   1.31%  #
263,400.00   5.18%  ##
