#!/bin/sh
# 100,000 requests name a build just after its removal, an hour before any router hears of that.
set -e

cat > in <<END
build v1
workflow trial: sleep 1d
at 1d deploy v2
at 1d10m start 100000 trial on v1
end 30d
END

# This takes a second or two, or minutes if they're repeated for good.
timeout 60 "$PROGRAM" in > out

grep -q '^ 1d 01:..  requests for v1 are refused$' out
grep -q '^requests refused  *100,000$' out
grep -q '^workflows live  *0$' out
