#!/bin/sh
# Runs sales with as many prices as a spreadsheet holds, whose offers can return.
set -eu

# Each sale has ten seconds.
run() {
  timeout 10 "$PROGRAM" "$1" || {
    echo "exit code $? for: $(grep -v '^chance' "$1")" >&2
    exit 1
  }
}

printf 'offer: 300,000\ndeadline: 104 weeks\nfallback: 250,000\n' > in
printf 'returns: 25%%\ncommission: 1.5%%\n' >> in
seq -f 'chance: 0.03%% of %.0f' 250000 100 349900 >> in
run in > out
grep -Eq '^today +344,101.03$' out

# With 10,000 prices, any work that's done for each pair of them takes far too long. This takes some
# more lines, and an ending for each half of the prices. Their order mustn't matter either.
check() {
  {
    printf 'offer: 300,000\ndeadline: 8 weeks\nfallback: 250,000\n%s\n' "$1" | tr ';' '\n'
    seq -f "chance: 0.003%% of %.0f ${2:-}" 250000 20 349980
    seq -f "chance: 1/30000 of %.0f ${3:-}" 250010 20 349990
  } > in
  tac in > reversed
  run in > out
  run reversed > again
  grep -q 'Net proceeds if you wait' out
  cmp out again
}

check 'returns: 100%'
check 'returns: 1/3; cost: 437.19; closing: 2 weeks; collapse: 17%'
check 'returns: 25%; commission: 1.5% or 3% from 315,000'
check 'returns: 25%; collapse: 100%'
check 'returns: 25%; collapse: 17%; buyer: cash, closing 1 week, collapse 3%' 'from cash'
check 'returns: 90% in weeks 2-7' 'in weeks 1-4' 'in weeks 5-8'
