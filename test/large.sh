#!/bin/sh
# Runs sales that are far longer than real ones, whose fractions have hundreds of digits.
set -eu

# Takes the number of weeks, the chance that a refused offer returns, and perhaps another line.
check() {
  printf 'offer: 300,000\nfallback: 250,000\ndeadline: %s weeks\nreturns: %s\n' "$1" "$2" > in
  printf 'cost: 437.19\nclosing: 6 weeks\ncollapse: 17%%\nlost: 3 weeks\n' >> in
  for step in $(seq 20); do echo "chance: 1.3% of $((280000 + step * 2500))" >> in; done
  echo "${3:-}" >> in

  "$PROGRAM" in > out
  grep -Eq "^ +$(($1 - 6)) +250,000.00$" out
  [ "$(sed '1,/if you wait/d' out | wc -l)" -le 20 ]

  # The fallback is the lowest amount, and is all but impossible.
  "$PROGRAM" --exact in > out
  tail -n 1 out | grep -Eq '<0.01% +[0-9]{100,}/[0-9]{100,}$'
}

check 520 0%
check 156 33%

# An offer that stays open until the longest deadline makes the deepest recursion.
printf 'offer: 5\nfallback: 1\ndeadline: 520 weeks\nreturns: 100%%\n' > in
echo 'chance: 1/2 of 9 in week 520' >> in
"$PROGRAM" in > out
grep -Eq '^Average net proceeds +5.00 +7.00$' out

# Three buyers' offers meet in every week of four years. Only the quickest has the last weeks.
cat > in <<'END'
offer: 300,000
offer: 295,000 from cash
fallback: 250,000
deadline: 208 weeks
returns: 33%
cost: 437.19
closing: 6 weeks
collapse: 17%
buyer: cash, closing 2 weeks, collapse 3%
buyer: chain, closing 12 weeks, collapse 1/3
END
for step in $(seq 7); do
  for buyer in usual cash chain; do
    echo "chance: 1.3% of $((280000 + step * 7000)) from $buyer"
  done
done >> in
"$PROGRAM" in > out
grep -Eq '^ +206 +- +250,000.00 +-$' out

# A target among the prices gives most of the longest sale's thresholds a gap.
check 520 0% 'commission: 1.5% or 3% from 315,000'
grep -q ' to 314,999.99, or from ' out
