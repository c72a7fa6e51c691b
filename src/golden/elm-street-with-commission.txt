KEEP WAITING: today's offer is 300,000.00, and the lowest worth accepting is 307,825.36.

If today's offer closes, it nets 293,700.00, after commission of 4,500.00. The fallback nets 259,350.00.

                                   Accept        Wait
Average net proceeds           293,914.37  300,466.15
Sells by week 12                   98.63%      94.82%
Ends worse than today's offer       5.77%      21.29%
Ends the same                      85.00%       0.00%
Ends better                         9.23%      78.71%

Exact odds
Accepting sells by week 12  6312038749/6400000000
Refusing sells by week 12   60686789771/64000000000
Refusing ends worse         3405670581/16000000000

 Week  Accept at least
today       307,825.36
    1       306,179.39
    2       304,179.34
    3       300,297.27
    4       294,246.28
    5       293,414.31
    6       291,379.38
    7       283,793.15
    8       270,000.00
A later offer can't close by week 12.

Net proceeds if you accept
312,050.00   1.91%  #
311,600.00   1.24%
302,200.00   2.55%  #
301,750.00   1.66%  #
300,100.00   0.66%
299,650.00   0.50%
299,200.00   0.42%
298,750.00   0.28%
293,700.00  85.00%  ##################################
286,975.00   2.07%  #
285,325.00   0.83%
284,875.00   0.62%
284,425.00   0.53%
283,975.00   0.35%
259,350.00   1.37%  #

Net proceeds if you wait
312,950.00  12.75%  #####
312,500.00   8.29%  ###
312,050.00   5.39%  ##
311,600.00   4.17%  ##
303,100.00  17.00%  #######
302,650.00  11.05%  ####
302,200.00   7.18%  ###
301,750.00   5.56%  ##
300,100.00   2.80%  #
299,650.00   1.92%  #
299,200.00   1.56%  #
298,750.00   1.05%
286,975.00   6.95%  ###
285,325.00   3.51%  #
284,875.00   2.40%  #
284,425.00   1.95%  #
283,975.00   1.31%  #
259,350.00   5.18%  ##
