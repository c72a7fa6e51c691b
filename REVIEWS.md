# Reviews

## 2027-01-08, at 2579848
No bug was found.

### What was tried
- 6,000 random descriptions, against a separate model in exact fractions. They had up to four buyers
  and 14 weeks, returning offers, ties, certain collapses, both kinds of commission, prices at the
  target and a cent below it, and amounts from 0 to the largest. Every verdict, table, fraction and
  chart agreed, as did each threshold and gap to the cent. The 1,036 with a mistake were refused.
- 2,000 descriptions with no `commission:` line got the same report as at 99257f2, byte for byte.
  Adding `commission: 0%` changed just the one sentence. In 2,000 pairs, adding a new buyer and an
  offer from them never lowered the advice's average.
- About 90 odd descriptions: malformed rates, amounts and weeks, Latin-1, UTF-16, control
  characters, the same description twice, and the report piped back in. None was misread or
  panicked.
- A link, a pipe, a folder, a missing file and a full disk, and the 16 given cases.
- Speed, with 20 prices, three buyers, returning offers and a target. Two years took under 2 s, even
  with new prices every week, and 17 s with 27 buyers. 520 weeks took 43 s and 71 MB with `--exact`.

### For the owner to decide
None of these breaks a rule in README.md or NOTES.md, but each could hurt a user.
1. **An offer above "the lowest worth accepting" can be refused.** This is the open question in
   NOTES.md. With `offer: 320,000`, `deadline: 0 weeks`, `fallback: 319,000` and
   `commission: 1.5% or 2% from 320,000`, the verdict is "KEEP WAITING: today's offer is 320,000.00,
   and the lowest worth accepting is 319,000.00." That's right, and the next line says why. But the
   verdict misleads if it's quoted alone, and the ticket asked for no other change to the layout.
2. **The report doesn't repeat what was read, so a slip can turn the advice with no warning.** Take
   `offer: 300,000` and `deadline: 1 week`.
   - With `fallback: 270,000` and `chance: 40% of 320,000`, it's ACCEPT. If the `chance` line is
     pasted twice, the two add up to 80%, and it's KEEP WAITING.
   - With `fallback: 310,000` as the last line, it's KEEP WAITING. If the file is cut short at
     `fallback: 310`, it's ACCEPT.
3. **The longest sale can take minutes.** The 520 weeks above took 148 s when each chance had 14
   decimal places, as if from a spreadsheet, and nothing is printed meanwhile. Two years took 1 s.

## 2027-01-08, a second review, at cb1f444
One bug was found, and it's of speed. No answer was wrong.

### The bug: a long list of prices takes minutes if offers can return
    { printf 'offer: 300,000\ndeadline: 104 weeks\nfallback: 250,000\n'
      printf 'returns: 25%%\ncommission: 1.5%%\n'
      seq -f 'chance: 0.03%% of %.0f' 250000 100 349900; } | tmp/main

That's 1,000 prices, one for every 100. Nobody would type them, but an agent could paste them from a
spreadsheet, and README.md sets no limit on prices.
- **The right answer** is the report within seconds. A 20-line Python script got the same 105
  thresholds, and the same exact chance of selling, in 0.7 s.
- **The program** printed nothing for 328 s, and for 376 s on a second run, and then gave its
  report. With a deadline of 52 weeks it took 38 s, and with 26 weeks, 19 s. The two years took 2 s
  with 100 prices, and 0.2 s with `returns: 0%`.

### What else was tried
- 400 random sales of 15 to 130 weeks, or of 520, against a new model in exact fractions that
  follows the printed thresholds. They had denominators around 2^32 and 2^64, lost weeks past the
  deadline and fractions of up to 2,447 digits, and 305 could net less than zero. Every verdict,
  average of accepting and waiting, exact chance and chart row agreed, as did the thresholds of up
  to four weeks in each, to the cent.
- 13 large sales, with and without `--exact`: 20 to 1,000 prices, prices that drift each week, and
  chances such as `1/137`. The slowest took 85 s, and the largest 283 MB. 100,000 offers took 0.2 s.
- `closing` and `lost` of up to 2^64 weeks, 46 odd chances, amounts and ranges, and 15 buyers with
  names such as `in`, `of` and `week`. None was misread or panicked.
- Odd options and file names, a closed input or output, a slow pipe at either end, and a file that
  was replaced during a run.

### For the owner to decide
These follow the rules in README.md, but each could hurt a user.
1. **One buyer's promise to wait can't be entered, since `returns` covers every offer.** Take
   `offer: 300,000`, `deadline: 2 weeks`, `fallback: 250,000`, `chance: 50% of 320,000 in week 1`
   and `chance: 50% of 330,000 in week 2`. Today's buyer will hold for two weeks, so the agent adds
   `returns: 100% in weeks 1-2`. Week 1's threshold becomes 330,000, so a new buyer's 320,000 is
   refused, as if they'd promised too. If they haven't, refusing averages just 315,000.
2. **The verdict can be KEEP WAITING while an offer in hand is above its own threshold.** Take
   `offer: 280,000`, `offer: 280,000 from cash`, `buyer: cash, closing 0 weeks, collapse 0%`,
   `deadline: 1 week`, `fallback: 250,000`, `closing: 1 week`, `returns: 100%` and
   `chance: 20% of 330,000 from cash`. Waiting is right, and averages 290,000. But today's row says
   to accept at least 266,000 from `usual`. The report doesn't say that this is for an offer alone
   on the table, or which offer to keep when two meet in a later week.
3. **A backup offer counts for nothing, even at `returns: 100%`.** Take that line, `offer: 300,000`,
   `offer: 290,000 from cash`, `buyer: cash, closing 1 week, collapse 0%`, `deadline: 6 weeks`,
   `fallback: 200,000`, `closing: 4 weeks`, `collapse: 20%` and `lost: 1 week`. The advice is to
   take the cash, as the ticket on buyers asked. If that buyer would stand by through a collapse,
   accepting the other offer would average 8,000 more.
