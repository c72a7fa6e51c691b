# Notes

## Rules that must always hold
1. The advice is worth at least as much as accepting any one of today's offers, refusing them all,
   or sitting still until the fallback sale. The Accept column is the best that accepting one can
   do, and the Wait column is the best that refusing them all can do. I'm told to accept exactly
   when an offer can close by the deadline, and accepting it is worth at least as much as waiting,
   counting its own buyer's collapses and lost weeks.
2. For each buyer and week, every price from the threshold up is worth accepting, and none below it
   is. Where there's no threshold, no price is worth accepting. Where a commission's target leaves
   no one price of which that's true, I'm shown a threshold for each side of the target. Today, the
   price replaces that buyer's own offers, and any other buyer's could be kept open instead. In a
   later week, it's alone on the table. The advice is to accept exactly when an offer in hand meets
   its buyer's threshold for today, and then today's offer does.
3. The odds that I'm shown are those of following the advice and the thresholds that I'm shown. They
   count no sale that closes after the deadline. The chances of all final outcomes total exactly
   one, and none is negative.
4. An offer that I refuse never comes back, unless my agent says that it can.
5. Another offer in hand never makes the advice worth less, and the order of the `offer:` lines
   changes nothing.
6. Every outcome pays commission exactly once, however many deals collapsed on the way.
7. Nothing but commission is rounded until it's printed, and nothing uncertain is printed as 0% or
   100%.

## Other rules that a user would notice
- What a choice is worth makes no allowance for interest, tax on the sale or dislike of risk.
- A commission's target may be 0, and every price then pays the second rate.
- A tie that goes to "the higher price" goes by what the buyer pays, even if that nets less.
- If two of today's offers are worth the same to accept, which is better to keep open doesn't count
  toward their order.
- A choice "ends worse" when it nets strictly less than today's offer would if it closed.
- An offer can be refused and return many times. It's gone for good once it fails to return, meets
  an offer that outranks it, or becomes a deal that collapses.
- The fallback doesn't count as "selling by the deadline".
- A threshold of 0.00 means that any offer is worth accepting.
- Amounts stop at 92,233,720,368,547,758.07. A threshold that would be more is shown as `-`, and a
  gap that runs that far is shown with no "or from".
- `usual` is always a listed buyer, even with no offer and no `closing:` line. So it has a column of
  thresholds, and counts toward the week that they run to. An offer may say `from usual`.
- Any word may be a buyer's name, even `in` or `from`.
- Printed averages and percentages are rounded to the nearest, with a half going away from zero. So
  a column of percentages may not total exactly 100%. The fractions do.
- A chart has at most 20 rows. If there are more amounts, those that are close share a row.
- A collapse may lose more weeks than closing takes, to allow for relisting.
- A line, and so a comment, ends at any of Unicode's line breaks, even a lone carriage return.
- A comma in an amount can only separate thousands, so `450,50` and `0,500` are refused.
