KEEP WAITING: today's offer is 389,000.00 from usual, and the lowest worth accepting is 401,484.12.
If you wait, the offer to keep open is 377,000.00 from cash.

     Offer  From   Average if accepted
389,000.00  usual           385,635.68
377,000.00  cash            376,293.94

If today's offer closes, it nets 385,400.00. The fallback nets 334,400.00.

                                   Accept        Wait
Average net proceeds           385,635.68  394,880.41
Sells by week 26                   96.35%      90.50%
Ends worse than today's offer       9.37%      24.51%
Ends the same                      76.27%       2.92%
Ends better                        14.36%      72.57%

Exact odds
Accepting sells by week 26  39463313675221846656060815473161/40960000000000000000000000000000
Refusing sells by week 26   94899012052108732411605082681233494191140703/104857600000000000000000000000000000000000000
Refusing ends worse         12851559338783013873464890236972827492634023/52428800000000000000000000000000000000000000

Accept at least
 Week       usual        cash
today  401,484.12  396,352.42
    1  400,935.39  395,689.99
    2  400,347.55  394,974.80
    3  399,718.36  394,203.03
    4  399,079.79  393,373.86
    5  398,432.26  392,486.62
    6  397,764.38  391,540.12
    7  397,026.60  390,527.33
    8  395,955.18  389,416.03
    9  394,870.61  388,181.90
   10  393,751.89  386,746.79
   11  392,620.53  385,122.47
   12  391,709.72  383,306.08
   13  391,909.18  381,488.86
   14  394,494.38  380,199.14
   15  391,964.05  378,493.80
   16  388,623.29  376,199.32
   17  384,158.67  373,107.26
   18  377,930.54  368,896.73
   19  368,682.64  361,882.37
   20  350,000.00  347,600.00
   21           -  348,200.00
   22           -  348,800.00
   23           -  349,400.00
   24           -  350,000.00
A later offer can't close by week 26.

Net proceeds if you accept
416,000.00 to 417,200.00   1.99%  #
414,200.00 to 415,400.00   0.99%
412,400.00 to 413,600.00   0.49%
410,000.00 to 411,800.00   0.51%
              409,400.00   0.07%
              402,200.00   1.50%  #
400,400.00 to 401,600.00   3.33%  #
398,000.00 to 399,800.00   1.83%  #
396,200.00 to 397,400.00   0.86%
394,400.00 to 395,600.00   0.58%
              386,000.00   2.20%  #
384,200.00 to 385,400.00  77.97%  ###############################
382,400.00 to 383,600.00   1.48%  #
380,000.00 to 381,800.00   1.52%  #
              379,400.00   0.22%
364,400.00 to 365,600.00   0.80%
              334,400.00   3.65%  #

Net proceeds if you wait
420,200.00 to 420,800.00   5.64%  ##
415,400.00 to 419,600.00  12.67%  #####
410,000.00 to 414,800.00   4.14%  ##
405,200.00 to 409,400.00  11.47%  #####
400,400.00 to 404,600.00  25.34%  ##########
395,000.00 to 399,800.00   8.28%  ###
              394,400.00   0.38%
385,400.00 to 386,000.00   7.57%  ###
380,000.00 to 384,800.00  12.42%  #####
              379,400.00   0.57%
365,000.00 to 366,200.00   1.55%  #
              364,400.00   0.48%
              334,400.00   9.50%  ####
