#!/bin/sh
# fit tries a buffer of a billion sectors, and no more.
set -e

# With no stall, all of this scene has to be in the buffer.
huge() {
  printf '%s\n' 'sector_bytes 1' 'sectors_per_tick 1000' 'buffer_sectors 600000000' \
    'max_stall_ms 0' 'scene a' "frames 1-2 500000000 $1"
}

huge 500000000 | "$PROGRAM" fit - > out
grep -q '^A buffer of 1000000000 sectors is enough' out
code=0
huge 500000001 | "$PROGRAM" fit - > out || code=$?
test "$code" = 4
