#!/bin/sh
# Each command in README.md's console blocks prints just what's shown there.
set -e

top=$(dirname "$0")/..
mkdir examples
cp "$top"/examples/*.story examples

awk '/^```/ { inside = ($0 == "```console"); next } inside' "$top/README.md" > shown
test -s shown

sed -n 's/^\$ //p' shown | while read -r command; do
  printf '$ %s\n' "$command"
  sh -c "$(echo "$command" | sed 's|tmp/main|"$PROGRAM"|')" < /dev/null 2>&1
done > printed

diff shown printed
