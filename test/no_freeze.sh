#!/bin/sh
# A story that has no freeze as it's written is planned about as quickly as with --keep-order.
set -e

# Plans a story, and prints the processor time in milliseconds, which a busy machine hardly changes.
timed_plan() {
  ("$PROGRAM" plan "$@" > plan; times > spent)
  awk -F '[ms ]' 'NR == 2 { printf "%d", ($1 * 60 + $2) * 1000 }' spent
}

check() {
  kept=$(timed_plan "$1" --keep-order)
  mv plan as_written
  arranged=$(timed_plan "$1")
  cmp plan as_written
  echo "$1 took $arranged ms, and $kept with --keep-order"
  test "$arranged" -le $((2 * kept + 500))
}

cat > limited <<END
buffer_sectors 16384
max_pause_ms 100
scene menu
frames 1-2880 12000
choice at 1 for 120000 ms
on b0 s0
on b1 s1
on b2 s2
on b3 s3
then menu
scene s0
frames 1-2880 12000
then menu
scene s1
frames 1-2887 12000
then menu
scene s2
frames 1-2894 12000
then menu
scene s3
frames 1-2901 12000
then menu
END

cat > expected <<END
scene  frames      sectors     tracks  stall ms
menu   1-2880      0-17279      0-539         0
s0     1-2880  17280-34559   540-1079         0
s1     1-2887  34560-51881  1080-1621         0
s2     1-2894  51882-69245  1621-2163         0
s3     1-2901  69246-86651  2163-2707         0

from  on         to    pause ms
menu  b0         s0           0
menu  b1         s1           0
menu  b2         s2           0
menu  b3         s3           0
menu  (timeout)  menu         0
s0    (always)   menu         0
s1    (always)   menu         0
s2    (always)   menu         0
s3    (always)   menu         0

The first picture takes 42 ms.
The longest pauses and stalls add up to 0 ms.
In the story's own order, they add up to 0 ms.
Every limit is met.
END

check limited
cmp plan expected

sed -e '/^max_pause_ms/d' -e 's/^scene menu$/& place 1/' limited > pinned
check pinned

# This has too many scenes to try every order, and it's drafting that would take the time.
awk 'BEGIN {
  for (i = 0; i < 100000; i++) print "scene s" i "\nframes 1-24 9000\nthen s" i + 1
  print "scene s" i "\nframes 1 9000"
}' > chain
check chain
