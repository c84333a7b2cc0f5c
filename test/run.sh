#!/bin/sh
# Runs the built program, $PROGRAM, on the examples.
set -eu
examples=$(dirname "$0")/../examples

"$PROGRAM" "$examples/hive.txt" hive > summary
grep -q '^19 answers' summary
grep -q 'Yard full of hives' hive/puzzle.svg
grep -q APIARY hive/key.svg
