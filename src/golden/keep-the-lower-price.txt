ACCEPT: today's offer is 330,000.00 from chain, and the lowest worth accepting is 329,755.06.
If you wait, the offer to keep open is 319,000.00 from cash.

     Offer  From   Average if accepted
330,000.00  chain           318,600.00
319,000.00  cash            314,215.00
326,000.00  usual           312,599.25
321,000.00  cash            311,370.00

If today's offer closes, it nets 318,600.00, after commission of 9,900.00. The fallback nets 274,300.00.

                                   Accept        Wait
Average net proceeds           318,600.00  318,362.40
Sells by week 3                   100.00%      85.20%
Ends worse than today's offer       0.00%      35.90%
Ends the same                     100.00%       0.00%
Ends better                         0.00%      64.10%

Exact odds
Accepting sells by week 3  1
Refusing sells by week 3   2181/2560
Refusing ends worse        919/2560

Accept at least
 Week       usual                                          cash       chain
today  334,426.55                                    331,513.81  329,755.06
    1  309,184.29  319,164.25 to 319,999.99, or from 324,099.78           -
    2           -                                    312,980.43           -
    3           -                                    280,000.00           -

Net proceeds if you accept
318,600.00  100.00%  1

Net proceeds if you wait
334,150.00  25.00%  1/4
333,650.00  12.50%  1/8
333,150.00   4.10%  21/512
323,450.00  22.50%  9/40
313,215.00  21.09%  27/128
274,300.00  14.80%  379/2560
