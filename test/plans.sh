#!/bin/sh
# Plans for 100,000 sleepers. Each has 20,000 steps and trillions of descendants to come, and there
# are 700 newer builds that it might move to.
set -e

{
  echo "machines 200"
  echo "build v0"
  echo "workflow k0: sleep 1d"
  for kind in $(seq 1 40); do
    echo "workflow k$kind: child k$((kind - 1)), sleep 1h, child k$((kind - 1))"
  done
  echo "workflow root: sleep 1w$(seq 1 10000 | sed 's/.*/, sleep 1d, child k40/' | tr -d '\n')"
  echo "at 0h start 100000 root"
  echo "at 20h start 1 root"
  for build in $(seq 1 700); do
    echo "at 1d deploy v$build"
  done
  for _ in $(seq 1 19); do
    echo "at 1d report"
  done
  echo "end 1d"
} > in

# This takes a few seconds, or minutes if each workflow goes through all of its steps or the builds.
timeout 60 "$PROGRAM" in --plan > out

[ "$(grep -c '^v0 is needed until at least 10010d 12:01, by root 100001$' out)" = 20 ]
[ "$(grep -c '^  100,001 workflows: declare v700 continues v0$' out)" = 20 ]

# Rule 11
"$PROGRAM" in > plain
sed '/^Plan:$/,/^For all of them: /d' out | diff - plain
