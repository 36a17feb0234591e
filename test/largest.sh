#!/bin/sh
# Deploys to the largest cluster that's allowed. Every machine moves, and tells every router.
set -e

cat > in <<END
routers 1000
machines 10000
build v1
workflow nap: sleep 4w
at 10m deploy v2
at 11m start 5000 nap
end 30m
END

"$PROGRAM" in > out

grep -q '^v2  *current  *10000 ' out
grep -q '^Removable: v1$' out
grep -q '^workflows live  *5,000$' out
