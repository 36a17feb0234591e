#!/bin/sh
# 100,000 requests name a build that has just closed, on the largest number of routers.
set -e

cat > in <<END
routers 1000
build v1
workflow nap: sleep 4w
at 10m deploy v2
at 10m5s start 1 nap on v1
at 16m start 100000 nap on v1 over 1h
at 30m deploy v3
end 3h
END

"$PROGRAM" in --verbose > out

grep -q '^ 0d 00:10  v1 looks unused, and is closed' out
grep -q '^v1 is kept by 100,001 workflows:$' out
grep -q '^requests unanswered  *0$' out
