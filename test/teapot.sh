#!/bin/sh
# Plans and plays examples/teapot.story with the built program.
set -e

story=$(dirname "$0")/../examples/teapot.story

"$PROGRAM" plan "$story" --keep-order > out
grep -Eq '^great_hall +1-300 +1620-3944 +50-123 +0$' out
grep -Eq '^drawbridge +jump +great_hall +84-875$' out

"$PROGRAM" plan "$story" > out
grep -q 'stalls add up to 0 ms' out

# On the arranged disc, the only pause in a game is for its first picture.
"$PROGRAM" play "$story" jump@400 left@700 wait left@100 jump@700 left@2000 duck@300 > out
test "$(grep -Ec 'pause|stall' out)" = 1
grep -q 'teapot 1-360' out

# The first choice lasts 1,000 ms, though a tick isn't a whole number of them.
"$PROGRAM" play "$story" jump@990 > out
grep -q 'jump is taken' out
"$PROGRAM" play "$story" jump@1000 > out
grep -q 'the time runs out' out
