#!/bin/sh
# Starts as many workflows at once as one line may ask for.
set -e

cat > in <<END
build v1
workflow nap: sleep 4w
at 0m start 1000000 nap
at 10m deploy v2
end 30m
END

"$PROGRAM" in > out

grep -q '^v1 is kept by 1,000,000 workflows:$' out
grep -q '^workflows live  *1,000,000$' out
