#!/bin/sh
# Checks that README.md's examples run as shown. Each of their lines has to be part of a command, be
# printed by one of those commands, or be in a sheet in example/.
set -e

project=$(dirname "$0")/..
mkdir example tmp
cp "$project"/example/*.csv example
ln -s "$PROGRAM" tmp/main

sed -n 's/^    //p' "$project/README.md" > shown
grep -E '^(tmp/main|  --)' shown > commands
sh -e commands > printed
[ -f tmp/chart/page-001.svg ]

cat commands printed example/*.csv > real
if grep -vxFf real shown; then
  echo "README.md shows the lines above, but the example doesn't have them."
  exit 1
fi
