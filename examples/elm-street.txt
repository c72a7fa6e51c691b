# 12 Elm Street
offer: 300,000
deadline: 12 weeks
fallback: 270,000

chance: 15% of 320,000 in weeks 1-4   # while the listing is new
chance: 20% of 310,000
chance: 25% of 295,000

cost: 450
cost: 1,200 in week 9                 # property tax

closing: 4 weeks
collapse: 15%
lost: 2 weeks
