#!/bin/sh
# Runs the built program on the example story, as README.md does.
set -e

story=$(dirname "$0")/../examples/teapot.story

"$PROGRAM" plan "$story" --keep-order > out
grep -Eq '^great_hall +1-300 +1620-3944 +50-123 +0$' out
grep -Eq '^drawbridge +jump +great_hall +84-875$' out

"$PROGRAM" plan "$story" > out
grep -q 'stalls add up to 0 ms' out

# On the arranged disc, the only pause in a game is for its first picture.
"$PROGRAM" play "$story" jump@400 left@700 wait left@100 jump@700 left@2000 duck@300 > out
test "$(grep -Ec 'pause|stall' out)" = 1
grep -q 'teapot 1-360' out

# The first choice lasts 1,000 ms, though a tick isn't a whole number of them.
"$PROGRAM" play "$story" jump@990 > out
grep -q 'jump is taken' out
"$PROGRAM" play "$story" jump@1000 > out
grep -q 'the time runs out' out

# fit tries no more than a billion sectors. With no stall, all of this scene has to be in the buffer.
huge() {
  printf '%s\n' 'sector_bytes 1' 'sectors_per_tick 1000' 'buffer_sectors 600000000' \
    'max_stall_ms 0' 'scene a' "frames 1-2 500000000 $1"
}

huge 500000000 | "$PROGRAM" fit - > out
grep -q '^A buffer of 1000000000 sectors is enough' out
code=0
huge 500000001 | "$PROGRAM" fit - > out || code=$?
test "$code" = 4

code=0
"$PROGRAM" plan missing 2> err || code=$?
test "$code" = 2
grep -q 'no such file or folder' err

if [ -w /dev/full ]; then
  code=0
  "$PROGRAM" plan "$story" > /dev/full 2> err || code=$?
  test "$code" = 3
  grep -q 'output was lost' err
fi
