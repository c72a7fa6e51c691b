# Notes

## Open questions about the spec
- **Worse than what?** Accepting is a gamble too, since the deal may collapse. Refusing "ends worse"
  here when it nets strictly less than today's offer would if it closed. The report gives the same
  chance for accepting, so that the two can be compared.
- **How does a refused offer return?** The agent gives the chance that the offer refused in one week
  is there again in the next. It can be refused and return many times. It's gone for good once it
  fails to return, is outbid, or becomes a deal that collapses.
- **Is the deadline for agreeing a sale, or for closing it?** For closing it. An offer that can't
  close in time can't be accepted, and the fallback doesn't count as "selling by the deadline".
- **Can several offers come in one week?** A week's chances are those of its best new offer, so they
  can't total more than one.
- **Do net proceeds allow for commission or tax?** No, since the spec names only carrying costs.
- **How far off can the deadline be?** At most 520 weeks. The spec gives no limit, but without one a
  year or a price that's typed in its place uses up the machine's time or memory. `max_deadline` in
  src/input.stet sets it. If offers can return, 520 weeks take about six times as long as 260.

## Rules that must always hold
1. I'm told to accept an offer exactly when accepting is worth at least as much as waiting, counting
   collapses and lost weeks.
2. A week's threshold is the lowest offer worth accepting: every offer from there up is worth
   accepting, and none below it is.
3. The chances of all final outcomes total exactly one, and none is negative.
4. An offer that I refuse never comes back, unless my agent says that it can.
5. Following the advice is never worth less than sitting still until the fallback sale.
6. The odds that I'm shown are those of following the thresholds that I'm shown.
7. Nothing is rounded until it's printed, and nothing uncertain is printed as 0% or 100%.

## Other rules that a user would notice
- "Worth" is the average of the net proceeds, with no interest and no allowance for dislike of risk.
- A threshold is a whole number of cents, and 0.00 means that any offer is worth accepting.
- Printed averages and percentages are rounded to the nearest, with a half going away from zero. So
  a column of percentages may not total exactly 100%. The fractions do.
- A chart has at most 20 rows. If there are more amounts, those that are close share a row.
- A collapse may lose more weeks than closing takes, to allow for relisting.
- A line, and so a comment, ends at any of Unicode's line breaks, even a lone carriage return.
- A comma in an amount can only separate thousands, so `450,50` and `0,500` are refused.
- A sale is refused as a mistake if not even today's offer could close by the deadline.
