#!/bin/sh
# A missing story and a full disk each have their message and exit code.
set -e

story=$(dirname "$0")/../examples/teapot.story

code=0
"$PROGRAM" plan missing 2> err || code=$?
test "$code" = 2
grep -q 'no such file or folder' err

if [ -w /dev/full ]; then
  code=0
  "$PROGRAM" plan "$story" > /dev/full 2> err || code=$?
  test "$code" = 3
  grep -q 'output was lost' err
fi
