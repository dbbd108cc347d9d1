#!/bin/sh
# Plans a story of 2,000 scenes and 210,000 frames, whose mishaps are all written at the end.
set -e

awk -f "$(dirname "$0")/rooms.awk" > story

"$PROGRAM" plan story > plan

# The layout has every scene, each beginning where the one before it ends.
awk 'NR == 1 { next }
  NF == 0 { exit }
  { split($3, sectors, "-"); if (sectors[1] != next_sector + 0 || seen[$1]++) bad = 1 }
  { next_sector = sectors[2] + 1; count++ }
  END { exit bad || count != 2000 }' plan

grep -q '^The longest pauses and stalls add up to 0 ms' plan
grep -q "^In the story's own order, they add up to [1-9]" plan

# The search runs on several cores, but its answer mustn't depend on how they're scheduled.
(echo 'buffer_sectors 64'; cat story) > cramped
"$PROGRAM" plan cramped > first
"$PROGRAM" plan cramped > second
cmp first second

# A story of this size has time for few moves, but the search still has to work on a limit.
(echo 'buffer_sectors 128'; echo 'track_us 1500'; cat story) > slow
"$PROGRAM" plan slow > plan
set -- $(awk 'NF == 4 && $2 == "right" { n = split($4, ms, "-"); print ms[n], $3 }' plan | sort -n | tail -1)
test "$1" -gt 500
sed "s/^on right $2\$/& within 125 ms/" slow > limited
"$PROGRAM" plan limited > plan
test "$(tail -1 plan)" = 'Every limit is met.'

# The search works around pins, and brings the scenes that lead to one close enough to meet a limit.
sed -e 's/^scene room0$/& place 1/' -e 's/^scene room500$/& place 800/' \
  -e 's/^on [a-z]* room500$/& within 125 ms/' story > pinned
"$PROGRAM" plan pinned > plan
test "$(sed -n '2p; 801p' plan | awk '{ printf "%s ", $1 }')" = 'room0 room500 '
test "$(tail -1 plan)" = 'Every limit is met.'
