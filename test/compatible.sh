#!/bin/sh
# Deploys daily for two years. Declarations don't chain, so each build names all those before it.
set -e

{
  echo "build v0"
  echo "workflow renewal: work, sleep 3w, work"
  echo "at 0d start 1000 renewal over 730d"
  earlier=v0
  for day in $(seq 1 730); do
    echo "at ${day}d deploy v$day continues $earlier"
    earlier="$earlier, v$day"
  done
  echo "end 755d"
} > in

# This takes a few seconds, or minutes if the declarations are copied for each edition.
timeout 60 "$PROGRAM" in > out

[ "$(grep -c ' is removable$' out)" = 730 ]
grep -q '^workflows finished  *1,000$' out
