# Reviews

## 2027-01-08, at 2579848
No bug was found.

### What was tried
- 6,000 random descriptions, against a separate model in exact fractions. They had up to four buyers
  and 14 weeks, returning offers, ties, certain collapses, both kinds of commission, prices at the
  target and a cent below it, and amounts from 0 to the largest. Every verdict, table, fraction and
  chart agreed, as did each threshold and gap to the cent. The 1,036 with a mistake were refused.
- 2,000 descriptions with no `commission:` line got the same report as at 99257f2, byte for byte.
  Adding `commission: 0%` changed just the one sentence. In 2,000 pairs, adding a new buyer and an
  offer from them never lowered the advice's average.
- About 90 odd descriptions: malformed rates, amounts and weeks, Latin-1, UTF-16, control
  characters, the same description twice, and the report piped back in. None was misread or
  panicked.
- A link, a pipe, a folder, a missing file and a full disk, and the 16 given cases.
- Speed, with 20 prices, three buyers, returning offers and a target. Two years took under 2 s, even
  with new prices every week, and 17 s with 27 buyers. 520 weeks took 43 s and 71 MB with `--exact`.

### For the owner to decide
None of these breaks a rule in README.md or NOTES.md, but each could hurt a user.
1. **An offer above "the lowest worth accepting" can be refused.** This is the open question in
   NOTES.md. With `offer: 320,000`, `deadline: 0 weeks`, `fallback: 319,000` and
   `commission: 1.5% or 2% from 320,000`, the verdict is "KEEP WAITING: today's offer is 320,000.00,
   and the lowest worth accepting is 319,000.00." That's right, and the next line says why. But the
   verdict misleads if it's quoted alone, and the ticket asked for no other change to the layout.
2. **The report doesn't repeat what was read, so a slip can turn the advice with no warning.** Take
   `offer: 300,000` and `deadline: 1 week`.
   - With `fallback: 270,000` and `chance: 40% of 320,000`, it's ACCEPT. If the `chance` line is
     pasted twice, the two add up to 80%, and it's KEEP WAITING.
   - With `fallback: 310,000` as the last line, it's KEEP WAITING. If the file is cut short at
     `fallback: 310`, it's ACCEPT.
3. **The longest sale can take minutes.** The 520 weeks above took 148 s when each chance had 14
   decimal places, as if from a spreadsheet, and nothing is printed meanwhile. Two years took 1 s.
