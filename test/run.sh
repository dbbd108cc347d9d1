#!/bin/sh
# Runs the built program on a small story.
set -e

cat > story <<'END'
scene gate
  frames 1-100 12000
  choice at 80 for 500 ms
  on left hall
  then gate
scene hall
  frames 1-50 12000
END

"$PROGRAM" plan story > out
grep -Eq '^hall +1-50 +600-899 +18-28 +0$' out

code=0
"$PROGRAM" plan missing 2> err || code=$?
test "$code" = 2
grep -q 'no such file or folder' err
