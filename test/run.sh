#!/bin/sh
# Runs the built program, $PROGRAM, on the examples.
set -eu
examples=$(dirname "$0")/../examples

"$PROGRAM" "$examples/hive.txt" hive > summary
grep -q '^19 answers' summary
grep -q 'Yard full of hives' hive/puzzle.svg
grep -q APIARY hive/key.svg

"$PROGRAM" "$examples/bank.txt" hexagon --rows 3,4,5,4,3 --title 'Bees & Quiz' > summary
grep -q '^19 answers' summary
grep -q 'Bees &amp; Quiz' hexagon/puzzle.svg

# An editor can make an old puzzle again, so only a change that's meant to redraw it may alter these.
test "$(cat hive/puzzle.svg hive/key.svg | cksum)" = '510020407 51341'
test "$(cat hexagon/puzzle.svg hexagon/key.svg | cksum)" = '186262641 44015'
