#!/bin/sh
# Runs sales with as many prices as a spreadsheet holds, whose offers can return.
set -eu

# Each sale has ten seconds.
run() {
  timeout 10 "$PROGRAM" "$1" || {
    echo "exit code $? for: $(grep -v '^chance' "$1")" >&2
    exit 1
  }
}

printf 'offer: 300,000\ndeadline: 104 weeks\nfallback: 250,000\n' > in
printf 'returns: 25%%\ncommission: 1.5%%\n' >> in
seq -f 'chance: 0.03%% of %.0f' 250000 100 349900 >> in
run in > out
grep -Eq '^today +344,101.03$' out
