# A quick, safe offer against a higher one
offer: 397,000
offer: 392,000 from cash
deadline: 20 weeks
fallback: 350,000
cost: 600

closing: 6 weeks                      # the usual buyer needs a mortgage
collapse: 25%
buyer: cash, closing 2 weeks, collapse 3%

chance: 4% of 425,000
chance: 8% of 410,000
chance: 12% of 395,000
chance: 10% of 380,000
