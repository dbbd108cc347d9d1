#!/bin/sh
# Plans large stories whose good layouts are nothing like the order that they play in.
set -e

# Plans the story on standard input, which has to bring no warning, and add up to at most $1 ms.
plan_within() {
  "$PROGRAM" plan - > plan 2> warnings
  total=$(sed -n 's/^The longest pauses and stalls add up to \(.*\) ms\.$/\1/p' plan)
  echo "$total ms, where $1 is allowed"
  test ! -s warnings
  test "$total" -le "$1"
}

awk -f "$(dirname "$0")/rooms.awk" > rooms
awk 'BEGIN {
  for (i = 0; i < 1000; i++) {
    print "scene room" i "\nframes 1-120 24000 9000 9000\nchoice at 97 for 1000 ms"
    print "on go room" (i + 1) % 1000 "\nthen mishap" i
    print "scene mishap" i "\nframes 1-60 10000\nthen room" i
  }
}' > ring

# The last room leads back to the first.
plan_within 0 < ring
awk '/^then mishap999$/ { print "on again room0" } { print }' rooms | plan_within 3000

# The opening is pinned last.
sed 's/^scene room0$/& place 2000/' ring | plan_within 0
sed 's/^scene room0$/& place 2000/' rooms | plan_within 3000

# Two pins pull the ring out of shape.
sed -e 's/^scene room0$/& place 2000/' -e 's/^scene room300$/& place 1/' ring | plan_within 0
