#!/bin/sh
# Makes a comb of 20,000 words, which takes minutes in the build that `stet test` gives its scripts.
# Run it in an empty folder, with the path of a program from `stet build` in $PROGRAM.
exec sh "$(dirname "$0")/../test/large.sh" 20000
