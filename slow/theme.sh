#!/bin/sh
# Takes 12 of June's answers as the theme, so that a whole search has to give up before the comb is
# found. Run it in an empty folder, with the path of a program from `stet build` in $PROGRAM.
set -eu
bank=$(dirname "$0")/../examples/bank.txt

"$PROGRAM" "$bank" june --rows 3,4,5,4,3
theme=$(head -n 12 june/answers.txt | cut -c 1-6 | paste -s -d ,)
"$PROGRAM" "$bank" themed --rows 3,4,5,4,3 --theme "$theme"
cmp themed/key.svg june/key.svg
