#!/bin/sh
# Runs the built program, $PROGRAM, on the examples.
set -eu
examples=$(dirname "$0")/../examples

test "$("$PROGRAM" "$examples/hive.txt")" = "19 words"
