#!/bin/sh
set -e
# Runs the demo at the size that SPEC.md speaks of, which should take seconds.
mkdir -p tmp
stet build demo/main.stet -o tmp/yard
for seed in 1 2 3; do
  report=$(timeout 30 tmp/yard --moves 500000 --seed "$seed")
  echo "$report"
  echo "$report" | grep -q '^500000 moves and [1-9][0-9]* power cuts'
  echo "$report" | grep -qx 'every record matches the yard'
done

# In the default run, more containers pass through than the flash has pages.
report=$(timeout 30 tmp/yard)
echo "$report"
[ "$(echo "$report" | sed -n 's/ different containers passed through.*//p')" -gt 32768 ]
echo "$report" | grep -qx '1612492 pages programmed, 25224 blocks erased'
echo "$report" | grep -qx 'every record matches the yard'

# With no moves, only the label is written.
report=$(timeout 30 tmp/yard --moves 0)
echo "$report"
echo "$report" | grep -q '^0 moves and 0 power cuts'
echo "$report" | grep -qx '1 pages programmed, 1 blocks erased'
echo "$report" | grep -qx 'every record matches the yard'
