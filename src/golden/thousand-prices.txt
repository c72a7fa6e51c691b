KEEP WAITING: today's offer is 300,000.00, and the lowest worth accepting is 339,083.51.

If today's offer closes, it nets 295,500.00, after commission of 4,500.00. The fallback nets 246,250.00.

                                   Accept        Wait
Average net proceeds           295,500.00  333,939.10
Sells by week 52                  100.00%      99.00%
Ends worse than today's offer       0.00%       1.94%
Ends the same                     100.00%       0.01%
Ends better                         0.00%      98.06%

Exact odds
Accepting sells by week 52  1
Refusing sells by week 52   12549253102429337187516262070865267716141621850613546004659008237848607034308168678849403567873889694244423785800406222263718526962788086179768881555894622183601690289020885249630349040479861869095600523485924004449755219332367786386609/12676506002282294014967032053760000000000000000000000000000000000000000000000000000000000000000000000000000000000000000000000000000000000000000000000000000000000000000000000000000000000000000000000000000000000000000000000000000000000000
Refusing ends worse         15345913068409819316752123663199868797448019925310487578939806048738498684469337023758103230565753271695117955923790881868545313055236169051648160969711882964540062778755458677882901235231292405151796836605110702913281538604418852339/792281625142643375935439503360000000000000000000000000000000000000000000000000000000000000000000000000000000000000000000000000000000000000000000000000000000000000000000000000000000000000000000000000000000000000000000000000000000000000

 Week  Accept at least
today       339,083.51
    1       338,900.32
    2       338,710.80
    3       338,514.60
    4       338,311.36
    5       338,100.69
    6       337,882.18
    7       337,655.37
    8       337,419.79
    9       337,174.90
   10       336,920.15
   11       336,654.91
   12       336,378.54
   13       336,090.28
   14       335,789.38
   15       335,474.95
   16       335,146.08
   17       334,801.72
   18       334,440.73
   19       334,061.88
   20       333,663.81
   21       333,244.97
   22       332,803.73
   23       332,338.16
   24       331,846.20
   25       331,325.52
   26       330,773.50
   27       330,187.18
   28       329,563.21
   29       328,897.81
   30       328,186.64
   31       327,424.76
   32       326,606.46
   33       325,725.11
   34       324,773.03
   35       323,741.20
   36       322,618.95
   37       321,393.65
   38       320,050.12
   39       318,569.98
   40       316,930.78
   41       315,104.78
   42       313,057.20
   43       310,743.87
   44       308,107.72
   45       305,073.55
   46       301,540.07
   47       297,367.02
   48       292,353.73
   49       286,201.47
   50       278,443.89
   51       268,316.98
   52       250,000.00

Net proceeds if you accept
295,500.00  100.00%  ########################################

Net proceeds if you wait
340,022.00 to 344,651.50  29.03%  ############
335,097.00 to 339,923.50  30.24%  ############
330,073.50 to 334,998.50  22.41%  #########
325,050.00 to 329,975.00   8.07%  ###
320,026.50 to 324,951.50   3.67%  #
315,003.00 to 319,928.00   1.95%  #
310,078.00 to 314,904.50   1.14%
305,054.50 to 309,979.50   0.74%
300,031.00 to 304,956.00   0.50%
295,007.50 to 299,932.50   0.34%
290,082.50 to 294,909.00   0.24%
285,059.00 to 289,984.00   0.18%
280,035.50 to 284,960.50   0.13%
275,012.00 to 279,937.00   0.10%
270,087.00 to 274,913.50   0.07%
265,063.50 to 269,988.50   0.06%
260,040.00 to 264,965.00   0.03%
255,016.50 to 259,941.50   0.03%
250,091.50 to 254,918.00   0.03%
246,250.00 to 249,993.00   1.03%
