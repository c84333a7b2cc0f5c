#!/bin/sh
# Runs the built program, $PROGRAM, on the examples.
set -eu
examples=$(dirname "$0")/../examples

"$PROGRAM" "$examples/hive.txt" hive > summary
grep -q '^19 answers' summary
grep -q 'Yard full of hives' hive/puzzle.svg
grep -q APIARY hive/key.svg

"$PROGRAM" "$examples/bank.txt" hexagon --rows 3,4,5,4,3 --title 'Bees & Quiz' > summary
grep -q '^19 answers' summary
grep -q 'Bees &amp; Quiz' hexagon/puzzle.svg
