ACCEPT: today's offer is 392,000.00 from cash, and the lowest worth accepting is 391,228.90.

     Offer  From   Average if accepted
392,000.00  cash            390,672.16
397,000.00  usual           389,534.28

If today's offer closes, it nets 390,800.00. The fallback nets 338,000.00.

                                   Accept        Wait
Average net proceeds           390,672.16  389,924.19
Sells by week 20                   99.49%      85.02%
Ends worse than today's offer       1.81%      50.53%
Ends the same                      97.00%       0.00%
Ends better                         1.19%      49.47%

Exact odds
Accepting sells by week 20  379533250428838880011/381469726562500000000
Refusing sells by week 20   4054095309800967028341/4768371582031250000000
Refusing ends worse         1204777959175867325881/2384185791015625000000

Accept at least
 Week       usual        cash
today  397,519.89  391,228.90
    1  396,715.23  390,190.22
    2  395,667.00  389,060.44
    3  394,609.86  387,802.37
    4  393,504.12  386,343.30
    5  392,424.52  384,682.95
    6  391,675.47  382,872.69
    7  391,841.41  381,108.50
    8  393,804.49  379,728.71
    9  391,058.53  377,865.82
   10  387,445.44  375,379.81
   11  382,691.36  372,092.81
   12  375,896.00  367,350.52
   13  365,600.00  359,525.78
   14  350,000.00  347,600.00
   15           -  348,200.00
   16           -  348,800.00
   17           -  349,400.00
   18           -  350,000.00
A later offer can't close by week 20.

Net proceeds if you accept
418,400.00 to 419,600.00   0.21%
416,000.00 to 417,800.00   0.11%
414,200.00 to 415,400.00   0.05%
413,000.00 to 413,600.00   0.02%
404,000.00 to 404,600.00   0.32%
402,200.00 to 403,400.00   0.24%
400,400.00 to 401,600.00   0.12%
398,000.00 to 399,800.00   0.12%
              390,800.00  97.00%  #######################################
388,400.00 to 389,600.00   0.63%
386,000.00 to 387,800.00   0.33%
384,200.00 to 385,400.00   0.16%
383,000.00 to 383,600.00   0.07%
368,000.00 to 369,200.00   0.10%
              338,000.00   0.51%

Net proceeds if you wait
420,200.00 to 420,800.00   5.64%  ##
418,400.00 to 419,600.00   5.43%  ##
416,000.00 to 417,800.00   3.07%  #
414,200.00 to 415,400.00   1.65%  #
413,000.00 to 413,600.00   0.70%
404,000.00 to 405,800.00  19.46%  ########
402,200.00 to 403,400.00   6.27%  ###
400,400.00 to 401,600.00   3.73%  #
398,000.00 to 399,800.00   3.52%  #
388,400.00 to 389,600.00  16.29%  #######
386,000.00 to 387,800.00   9.21%  ####
384,200.00 to 385,400.00   4.95%  ##
383,000.00 to 383,600.00   2.10%  #
368,000.00 to 369,200.00   3.00%  #
              338,000.00  14.98%  ######
