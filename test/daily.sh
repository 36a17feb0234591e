#!/bin/sh
# Deploys daily for two months, under faults, while 100,000 workflows each sleep for three weeks.
set -e

{
  echo "routers 5"
  echo "machines 60"
  echo "build v0"
  echo "workflow invoice: work, sleep 2d"
  echo "workflow renewal: work, sleep 3w, child invoice"
  echo "at 0d faults delay 20s, lose 5%, repeat 2%, stall 1% for 6h, crash every 2h for 20m"
  echo "at 0d start 100000 renewal over 60d"
  for day in $(seq 1 60); do
    if [ $((day % 3)) = 0 ]; then
      echo "at ${day}d deploy v$day"
    else
      echo "at ${day}d deploy v$day continues v$((day - 1))"
    fi
  done
  echo "at 60d report"
  echo "end 90d"
} > in

"$PROGRAM" in > out

# In the first report, the table's columns add up to the census.
found=$(sed -n 's/^Report at 60d.* found \([0-9,]*\) workflows\.$/\1/p' out | tr -d ,)
counted=$(awk '/^Removable/ { exit } /^v[0-9]+  +[a-z]/ { n += $4 + $5 + $6 } END { print n }' out)
[ "$found" -gt 30000 ]
[ "$counted" = "$found" ]

# Nothing continues v2, so it has to outlast the three weeks' sleep of its workflows.
grep -q '^2[5-7]d .* v2 is removable$' out

[ "$(grep -c ' is removable$' out)" = 60 ]
grep -q '^workflows finished  *200,000$' out
grep -q '^workflows live  *0$' out
