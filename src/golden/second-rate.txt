ACCEPT: today's offer is 300,000.00 from usual, and the lowest worth accepting is 297,402.81.
If you wait, the offer to keep open is 296,000.00 from cash.

     Offer  From   Average if accepted
300,000.00  usual           291,977.31
296,000.00  cash            290,784.80

If today's offer closes, it nets 294,500.00, after commission of 4,500.00. The fallback nets 263,950.00.

                                   Accept        Wait
Average net proceeds           291,977.31  289,930.72
Sells by week 4                    91.93%      81.13%
Ends worse than today's offer      16.80%      78.00%
Ends the same                      80.00%       0.00%
Ends better                         3.20%      22.00%

Exact odds
Accepting sells by week 4  9193/10000
Refusing sells by week 4   3245151/4000000
Refusing ends worse        39/50

Accept at least
 Week       usual        cash
today  297,402.81  294,939.25
    1  292,731.58  289,304.12
    2  277,275.01  276,657.44
    3           -  270,000.00
A later offer can't close by week 4.

Net proceeds if you accept
321,400.00   3.20%  #
294,500.00  80.00%  ################################
284,150.00   5.82%  ##
283,650.00   2.91%  #
263,950.00   8.07%  ###

Net proceeds if you wait
321,900.00  16.00%  ######
321,400.00   6.00%  ##
290,560.00  19.40%  ########
284,650.00  21.83%  #########
284,150.00  10.91%  ####
283,650.00   6.99%  ###
263,950.00  18.87%  ########
